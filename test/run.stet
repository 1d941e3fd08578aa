// Runs the built server at the largest sizes that it allows, and kills it to see what it kept.
//
// It starts in an empty folder, with the program's path in PROGRAM and its address in URL.
import exec
import json
import settings
import time
import web

const password = "a long password"
const team_size = 200
const max_trips = 500
const contract_days = 3_660

// Starts the server, and waits until it says that it's ready.
fn start() -> exec.Child {
  program = settings.program("PROGRAM") else panic("PROGRAM isn't set")
  options = exec.Start {
    output: :pipe,
    error: :inherit,
    settings: [
      exec.EnvVar { name: "ADMIN_NAME", value: "olga" },
      exec.EnvVar { name: "ADMIN_PASSWORD", value: password },
    ],
    overrides: exec.any_environment(),
  }

  :started(server) = exec.start(program, options) else panic("the server didn't start")
  if Exec.stream(server, :output)?.next() is none { panic("the server didn't start") }
  server
}

// Fails unless the status is 2xx.
fn send(api: web.Client, method: Str, path: Url, body: Str) -> json.Doc {
  api.request(path, web.Request { method, body: :bytes("application/json", body) }).json()
}

// Sends a change that affects other trips, and then agrees to its offer.
fn put_and_agree(api: web.Client, path: Url, body: Str) -> json.Doc {
  request = web.Request { method: "PUT", body: :bytes("application/json", body) }
  :response(refused) = api.send(path, request) else panic("the server didn't reply")
  offer = refused.json().at("offer").text()
  send(api, "PUT", "{path}?agree={offer}", body)
}

fn must(holds: Bool, what: Str) {
  if not holds { panic("expected that {what}") }
}

// A scene gives each date as a number of days from its `day_zero`.
data Scene { api: read web.Client, day_zero: time.Date }

fn Scene.day(self, offset: Int) -> time.Date {
  @day_zero.plus_days(offset) else panic("it's in range")
}

fn Scene.date(self, offset: Int) -> Text { "{@day(offset)}" }

const daily: List<Text> = ["mon", "tue", "wed", "thu", "fri", "sat", "sun"]

// A station without an interval has no breaks.
fn station(interval_weeks: Int?, min_days_left: Int = 0, flights_back: List<Text> = daily) -> Text {
  flights = json.object().put("flights_out", daily).put("flights_back", flights_back)
  weeks = interval_weeks else return flights.finish()
  rest = json.object()
    .put("interval_weeks", weeks)
    .put("break_days", 1)
    .put("min_days_left", min_days_left)
  flights.object("rest", rest).finish()
}

data Transfer is json.Json { leaves: Text, to: Text, count: Text }

// `transfers` has the days on which the person leaves, each time for the same station.
fn Scene.contract(self, at: Str, start: Int, end: Int, transfers: [Int] = []) -> Text {
  json.object()
    .put("start", @date(start))
    .put("end", @date(end))
    .put("station", at)
    .put("transfers", transfers.map(day => Transfer {
      leaves: @date(day),
      to: at,
      count: "pauses",
    }))
    .finish()
}

fn Scene.hire(self, name: Str, at: Str, transfers: [Int] = []) {
  account = json.object().put("name", name).put("password", password).finish()
  _ = send(@api, "POST", "/accounts", account)
  _ = send(@api, "PUT", "/people/{name}/contract", @contract(at, 0, contract_days - 1, transfers))
}

// Returns the trip's id.
fn Scene.book(self, name: Str, kind: Str, leaves: Int, flies_back: Int) -> Text {
  trip = json.object()
    .put("kind", kind)
    .put("leaves", @date(leaves))
    .put("flies_back", @date(flies_back))
  send(@api, "POST", "/people/{name}/trips", trip.finish()).at("trip").at("id").text()
}

fn size_of(reply: json.Doc, list: Str) -> Int { reply.at(list).items().count() }

// One person, the lead, is the deputy of all the others, who each earn a break every week for ten
// years. This leaves them all at `weekly`, with one break booked for the lead.
fn try_largest_team(scene: Scene) {
  api = scene.api
  scene.hire("lead", "weekly")
  transfers = List.filled_by(50, i => 70 * (i + 1))
  for i in 1..=team_size { scene.hire("p{i}", "weekly", transfers) }
  for i in 1..team_size {
    _ = send(api, "PUT", "/people/p{i}/deputy", `{"deputy":"lead"}`)
  }

  one_more = web.Request { method: "PUT", body: :bytes("application/json", `{"deputy":"lead"}`) }
  refused = api.send("/people/p{team_size}/deputy", one_more)
  must(refused is :response(reply) and reply.status == 409, "a full team takes nobody else")

  id = scene.book("lead", "rest", 7, 9)
  must(size_of(api.get("/people/lead/cycle").json(), "projected") > 200, "the lead gets breaks")
  impact = api.get("/people/lead/trips/{id}/impact?leaves={scene.date(20)}").json()
  must(size_of(impact, "projected_after") > 200, "the lead still gets breaks")
  must(
    size_of(api.get("/people/lead/eligible-dates").json(), "dates") > 3_000,
    "most days are open",
  )
  must(size_of(api.get("/people?limit=200").json(), "people") == 200, "a page is full")
}

// Nothing restarts the count, so each date's count goes back through all the trips before it.
fn try_most_pauses(scene: Scene) {
  api = scene.api
  scene.hire("pia", "slow")
  for i in 0..max_trips { _ = scene.book("pia", "errand", 7 * i, 7 * i + 2) }
  must(size_of(api.get("/people/pia/eligible-dates").json(), "dates") > 500, "Pia earns a break")
  must(size_of(api.get("/people/pia/cycle").json(), "projected") == 2, "Pia has two breaks")
  must(
    size_of(api.get("/people/pia/calendar").json(), "stretches") == 4 * max_trips,
    "all days show",
  )
}

// Each break is on the first day that it's earned, so a delay to the first moves all the others.
// It follows `try_largest_team`, whose people and lead's break the new interval reaches too.
fn try_longest_cascade(scene: Scene) {
  api = scene.api
  scene.hire("cas", "weekly")
  ids = List.filled_by(contract_days / 10, i => scene.book("cas", "rest", 10 * i + 7, 10 * i + 9))
  later = json.object().put("leaves", scene.date(8)).finish()
  moved = put_and_agree(api, "/people/cas/trips/{ids[0]}", later)
  must(size_of(moved, "knock_ons") == ids.size - 1, "every later break is affected")

  changed = send(api, "PUT", "/stations/weekly?reschedule=true", station(104))
  must(size_of(changed, "knock_ons") == ids.size, "Cas's breaks and the lead's are affected")
}

// A full diary begins with an errand that turns out to restart the count, which delays every break.
fn try_change_of_kind(scene: Scene) {
  api = scene.api
  _ = send(api, "PUT", "/stations/clinic", station(1))
  _ = send(api, "PUT", "/absences/medical", `{"count":"restarts"}`)
  scene.hire("kim", "clinic")
  id = scene.book("kim", "errand", 1, 2)
  breaks = 330
  for i in 0..breaks { _ = scene.book("kim", "rest", 10 * i + 9, 10 * i + 11) }
  for i in breaks + 1..max_trips {
    _ = scene.book("kim", "errand", 2_650 + 2 * i, 2_651 + 2 * i)
  }

  changed = put_and_agree(api, "/people/kim/trips/{id}/kind", `{"kind":"medical"}`)
  must(size_of(changed, "knock_ons") == breaks, "a new kind affects every break")
}

// Each deputy's breaks are pushed onto dates that the other's are pushed off.
fn try_pushed_deputies(scene: Scene) {
  api = scene.api
  _ = send(api, "PUT", "/stations/shared", station(1))
  for (name, first) in [("dee", 7), ("eli", 10)] {
    scene.hire(name, "shared")
    for leaves in first..contract_days - 2 by 10 {
      _ = scene.book(name, "rest", leaves, leaves + 2)
    }
  }

  _ = send(api, "PUT", "/people/dee/deputy", `{"deputy":"eli"}`)
  _ = put_and_agree(api, "/stations/shared", station(2))
  for name in ["dee", "eli"] {
    must(size_of(api.get("/people/{name}/trips").json(), "trips") > 150, "both keep their breaks")
    must(size_of(api.get("/people/{name}/cycle").json(), "projected") == 0, "no room is left over")
  }
}

// Five years of breaks, and then hundreds of errands that any later count has to go back through.
fn hire_with_full_diary(scene: Scene, name: Str) {
  scene.hire(name, "remote")
  for i in 0..180 { _ = scene.book(name, "rest", 10 * i + 7, 10 * i + 9) }
  for leaves in 1_800..2_400 by 2 { _ = scene.book(name, "errand", leaves, leaves + 1) }
}

// The breaks are pushed past the errands, into years that each rule in turn keeps them out of.
fn try_nowhere_to_go(scene: Scene) {
  api = scene.api
  _ = send(api, "PUT", "/stations/remote", station(1))
  hire_with_full_diary(scene, "flo")
  scene.hire("gus", "remote")
  _ = send(api, "PUT", "/people/flo/deputy", `{"deputy":"gus"}`)
  _ = scene.book("gus", "errand", 2_400, contract_days - 1)

  absence = json.object()
    .put("kind", "errand")
    .put("leaves", scene.date(0))
    .put("flies_back", scene.date(1_799))
  booked = send(api, "POST", "/people/flo/trips?reschedule=true", absence.finish())
  must(size_of(booked, "knock_ons") == 180, "every break is affected")

  for (name, rules, end) in [
    ("unearned", station(104), 3_100),
    ("too-near-end", station(1, min_days_left: 366), 2_770),
    ("no-breaks-here", station(none), contract_days - 1),
  ] {
    hire_with_full_diary(scene, name)
    _ = send(api, "PUT", "/stations/{name}", rules)
    terms = scene.contract(name, 1_800, end)
    changed = send(api, "PUT", "/people/{name}/contract?reschedule=true", terms)
    must(size_of(changed, "knock_ons") == 180, "a new contract affects every break")
  }
}

// The team that `try_largest_team` hired and paired gets new contracts, and is stranded for a year,
// over its lead's errands. Day zero has to be today. The dates have days to spare, in case midnight
// passes.
fn try_longest_closure(scene: Scene) {
  api = scene.api
  _ = send(api, "PUT", "/stations/airstrip", station(1))
  (start, end) = (-10, contract_days - 20)
  leads = scene.contract("airstrip", start, end)
  _ = send(api, "PUT", "/people/lead/contract?reschedule=true", leads)
  for leaves in 10..360 by 10 { _ = scene.book("lead", "errand", leaves, leaves + 2) }
  others = scene.contract("airstrip", start, end, List.filled_by(50, i => 400 + 60 * i))
  for i in 1..team_size {
    _ = send(api, "PUT", "/people/p{i}/contract", others)
    _ = scene.book("p{i}", "rest", -1, 3)
  }

  rain = json.object()
    .put("from", scene.date(1))
    .put("to", scene.date(366))
    .put("out", "extra")
    .put("back", "canceled")
  closed = put_and_agree(api, "/stations/airstrip/flights", rain.finish())
  must(size_of(closed, "knock_ons") == team_size - 1 + 35, "every trip is affected")
  must(size_of(api.get("/stations/airstrip/flights").json(), "flights") == 734, "a year is listed")
  must(size_of(api.get("/people/lead/cycle").json(), "projected") > 100, "the lead gets breaks")
}

// After `try_longest_closure`, one flight back a week strands the team again, and stretches the
// lead's errands. Daily flights then shorten those, and bring nobody back early.
fn try_new_weekdays(scene: Scene) {
  api = scene.api
  weekday = daily[scene.day(370).weekday() - 1]
  changed = put_and_agree(api, "/stations/airstrip", station(1, flights_back: [weekday]))
  must(count_for_others(changed, "lead") == team_size - 1, "everyone who's away is stranded")
  restored = put_and_agree(api, "/stations/airstrip", station(1))
  must(count_for_others(restored, "lead") == 0, "nobody who's away comes back early")
  errands = api.get("/people/lead/trips").json()
  must(size_of(errands, "trips") == 35, "the lead keeps every errand")
  for trip in errands.at("trips").items() {
    must(trip.at("days_away").int() == 1, "no errand is left stretched")
  }
}

// Returns how many of a reply's knock-ons aren't this person's.
fn count_for_others(reply: json.Doc, name: Str) -> Int {
  reply.at("knock_ons").items().list().count(each => each.at("person").text() != name)
}

fn main() {
  url = settings.url("URL") else panic("URL isn't set")
  var api = web.Client { site: web.site(url) }, server = start()
  login = json.object().put("name", "olga").put("password", password).finish()
  api.auth = web.bearer_from_secret(send(api, "POST", "/login", login).at("token").text(), url)
  _ = send(api, "PUT", "/stations/weekly", station(1))
  _ = send(api, "PUT", "/stations/slow", station(104))
  _ = send(api, "PUT", "/absences/errand", `{"count":"pauses"}`)

  // These contracts are far enough ahead that no trip has begun.
  future = Scene { api, day_zero: time.Date { year: 2900, month: 1, day: 1 } }
  try_largest_team(future)
  try_most_pauses(future)
  try_longest_cascade(future)
  try_change_of_kind(future)
  try_pushed_deputies(future)
  try_nowhere_to_go(future)

  present = Scene { api, day_zero: time.date(Clock.now()) }
  try_longest_closure(present)
  try_new_weekdays(present)

  before = api.get("/people/cas/trips").body
  _ = exec.stop(server, :kill, 0s)
  server = start()
  must(api.get("/people/cas/trips").body == before, "the trips survive a kill")
  must(exec.stop(server, :term, 10s) is :exited(0), "the server stops cleanly")
}
