// Runs the built server at the largest sizes that it allows, and kills it to see what it kept.
//
// It starts in an empty folder, with the program's path in PROGRAM and its address in URL.
import exec
import json
import settings
import time
import web

const password = "a long password"
const team_size = 200
const max_trips = 500
const contract_days = 3_660

// Starts the server, and waits until it says that it's ready.
fn start() -> exec.Child {
  program = settings.program("PROGRAM") else panic("PROGRAM isn't set")
  options = exec.Start {
    output: :pipe,
    error: :inherit,
    settings: [
      exec.EnvVar { name: "ADMIN_NAME", value: "olga" },
      exec.EnvVar { name: "ADMIN_PASSWORD", value: password },
    ],
    overrides: exec.any_environment(),
  }

  :started(server) = exec.start(program, options) else panic("the server didn't start")
  if Exec.stream(server, :output)?.next() is none { panic("the server didn't start") }
  server
}

// Fails unless the status is 2xx.
fn send(api: web.Client, method: Str, path: Url, body: Str) -> json.Doc {
  api.request(path, web.Request { method, body: :bytes("application/json", body) }).json()
}

// Sends a change that affects other trips, and then agrees to its offer.
fn put_and_agree(api: web.Client, path: Url, body: Str) -> json.Doc {
  request = web.Request { method: "PUT", body: :bytes("application/json", body) }
  :response(refused) = api.send(path, request) else panic("the server didn't reply")
  offer = refused.json().at("offer").text()
  send(api, "PUT", "{path}?agree={offer}", body)
}

fn must(holds: Bool, what: Str) {
  if not holds { panic("expected that {what}") }
}

// The contracts are far enough ahead that no trip has begun.
fn date(offset: Int) -> Text {
  day = time.Date { year: 2900, month: 1, day: 1 }.plus_days(offset) else panic("it's in range")
  "{day}"
}

const daily: List<Text> = ["mon", "tue", "wed", "thu", "fri", "sat", "sun"]

fn station(interval_weeks: Int, flights_back: List<Text> = daily) -> Text {
  json
    .object()
    .object("rest", json.object().put("interval_weeks", interval_weeks).put("break_days", 1))
    .put("flights_out", daily)
    .put("flights_back", flights_back)
    .finish()
}

data Transfer is json.Json { leaves: Text, to: Text, count: Text }

fn hire(api: web.Client, name: Str, at: Str, transfer_count: Int) {
  _ = send(
    api,
    "POST",
    "/accounts",
    json.object().put("name", name).put("password", password).finish(),
  )
  transfers = List.filled_by(transfer_count, i => Transfer {
    leaves: date(70 * (i + 1)),
    to: at,
    count: "pauses",
  })

  terms = json.object()
    .put("start", date(0))
    .put("end", date(contract_days - 1))
    .put("station", at)
    .put("transfers", transfers)
  _ = send(api, "PUT", "/people/{name}/contract", terms.finish())
}

// Returns the trip's id.
fn book(api: web.Client, name: Str, kind: Str, leaves: Int, flies_back: Int) -> Text {
  trip =
    json.object().put("kind", kind).put("leaves", date(leaves)).put("flies_back", date(flies_back))
  send(api, "POST", "/people/{name}/trips", trip.finish()).at("trip").at("id").text()
}

fn size_of(reply: json.Doc, list: Str) -> Int { reply.at(list).items().count() }

// One person is the deputy of all the others, who each earn a break every week for ten years.
fn try_largest_team(api: web.Client) {
  hire(api, "lead", "weekly", 0)
  for i in 1..=team_size { hire(api, "p{i}", "weekly", 50) }
  for i in 1..team_size {
    _ = send(api, "PUT", "/people/p{i}/deputy", `{"deputy":"lead"}`)
  }

  one_more = web.Request { method: "PUT", body: :bytes("application/json", `{"deputy":"lead"}`) }
  refused = api.send("/people/p{team_size}/deputy", one_more)
  must(refused is :response(reply) and reply.status == 409, "a full team takes nobody else")

  id = book(api, "lead", "rest", 7, 9)
  must(size_of(api.get("/people/lead/cycle").json(), "projected") > 200, "the lead gets breaks")
  impact = api.get("/people/lead/trips/{id}/impact?leaves={date(20)}").json()
  must(size_of(impact, "projected_after") > 200, "the lead still gets breaks")
  must(
    size_of(api.get("/people/lead/eligible-dates").json(), "dates") > 3_000,
    "most days are open",
  )
  must(size_of(api.get("/people?limit=200").json(), "people") == 200, "a page is full")
}

// Nothing restarts the count, so each date's count goes back through all the trips before it.
fn try_most_pauses(api: web.Client) {
  hire(api, "pia", "slow", 0)
  for i in 0..max_trips { _ = book(api, "pia", "errand", 7 * i, 7 * i + 2) }
  must(size_of(api.get("/people/pia/eligible-dates").json(), "dates") > 500, "Pia earns a break")
  must(size_of(api.get("/people/pia/cycle").json(), "projected") == 2, "Pia has two breaks")
  must(
    size_of(api.get("/people/pia/calendar").json(), "stretches") == 4 * max_trips,
    "all days show",
  )
}

// Each break is on the first day that it's earned, so a delay to the first moves all the others.
fn try_longest_cascade(api: web.Client) {
  hire(api, "cas", "weekly", 0)
  ids = List.filled_by(contract_days / 10, i => book(api, "cas", "rest", 10 * i + 7, 10 * i + 9))
  later = json.object().put("leaves", date(8)).finish()
  moved = put_and_agree(api, "/people/cas/trips/{ids[0]}", later)
  must(size_of(moved, "knock_ons") == ids.size - 1, "every later break is affected")

  changed = send(api, "PUT", "/stations/weekly?reschedule=true", station(104))
  must(size_of(changed, "knock_ons") == ids.size, "Cas's breaks and the lead's are affected")
}

// A full diary begins with an errand that turns out to restart the count, which delays every break.
fn try_change_of_kind(api: web.Client) {
  _ = send(api, "PUT", "/stations/clinic", station(1))
  _ = send(api, "PUT", "/absences/medical", `{"count":"restarts"}`)
  hire(api, "kim", "clinic", 0)
  id = book(api, "kim", "errand", 1, 2)
  breaks = 330
  for i in 0..breaks { _ = book(api, "kim", "rest", 10 * i + 9, 10 * i + 11) }
  for i in breaks + 1..max_trips { _ = book(api, "kim", "errand", 2_650 + 2 * i, 2_651 + 2 * i) }
  changed = put_and_agree(api, "/people/kim/trips/{id}/kind", `{"kind":"medical"}`)
  must(size_of(changed, "knock_ons") == breaks, "a new kind affects every break")
}

// Each deputy's breaks are pushed onto dates that the other's are pushed off.
fn try_pushed_deputies(api: web.Client) {
  _ = send(api, "PUT", "/stations/shared", station(1))
  for (name, first) in [("dee", 7), ("eli", 10)] {
    hire(api, name, "shared", 0)
    for leaves in first..contract_days - 2 by 10 { _ = book(api, name, "rest", leaves, leaves + 2) }
  }

  _ = send(api, "PUT", "/people/dee/deputy", `{"deputy":"eli"}`)
  _ = put_and_agree(api, "/stations/shared", station(2))
  for name in ["dee", "eli"] {
    must(size_of(api.get("/people/{name}/trips").json(), "trips") > 150, "both keep their breaks")
    must(size_of(api.get("/people/{name}/cycle").json(), "projected") == 0, "no room is left over")
  }
}

// Five years of breaks, and then hundreds of errands that any later count has to go back through.
fn hire_with_full_diary(api: web.Client, name: Str) {
  hire(api, name, "remote", 0)
  for i in 0..180 { _ = book(api, name, "rest", 10 * i + 7, 10 * i + 9) }
  for leaves in 1_800..2_400 by 2 { _ = book(api, name, "errand", leaves, leaves + 1) }
}

// The breaks are pushed past the errands, into years that each rule in turn keeps them out of.
fn try_nowhere_to_go(api: web.Client) {
  _ = send(api, "PUT", "/stations/remote", station(1))
  hire_with_full_diary(api, "flo")
  hire(api, "gus", "remote", 0)
  _ = send(api, "PUT", "/people/flo/deputy", `{"deputy":"gus"}`)
  _ = book(api, "gus", "errand", 2_400, contract_days - 1)

  absence =
    json.object().put("kind", "errand").put("leaves", date(0)).put("flies_back", date(1_799))
  booked = send(api, "POST", "/people/flo/trips?reschedule=true", absence.finish())
  must(size_of(booked, "knock_ons") == 180, "every break is affected")

  for (name, rules, end) in [
    ("unearned", station(104), 3_100),
    ("too-near-end", station(1).replace(`"break_days"`, `"min_days_left":366,"break_days"`), 2_770),
    (
      "no-breaks-here",
      station(1).replace(`{"interval_weeks":1,"break_days":1}`, "null"),
      contract_days - 1,
    ),
  ] {
    hire_with_full_diary(api, name)
    _ = send(api, "PUT", "/stations/{name}", rules)
    terms = json.object().put("start", date(1_800)).put("end", date(end)).put("station", name)
    changed = send(api, "PUT", "/people/{name}/contract?reschedule=true", terms.finish())
    must(size_of(changed, "knock_ons") == 180, "a new contract affects every break")
  }
}

fn from_today(offset: Int) -> Text {
  day = time.date(Clock.now()).plus_days(offset) else panic("it's in range")
  "{day}"
}

fn book_from_today(api: web.Client, name: Str, kind: Str, leaves: Int, flies_back: Int) {
  trip = json.object()
    .put("kind", kind)
    .put("leaves", from_today(leaves))
    .put("flies_back", from_today(flies_back))
  _ = send(api, "POST", "/people/{name}/trips", trip.finish())
}

// The largest team is stranded for a year, over its lead's breaks. The dates have days to spare, in
// case midnight passes.
fn try_longest_closure(api: web.Client) {
  _ = send(api, "PUT", "/stations/airstrip", station(1))
  transfers = List.filled_by(50, i => Transfer {
    leaves: from_today(400 + 60 * i),
    to: "airstrip",
    count: "pauses",
  })

  terms = json.object()
    .put("start", from_today(-10))
    .put("end", from_today(contract_days - 20))
    .put("station", "airstrip")
  _ = send(api, "PUT", "/people/lead/contract?reschedule=true", (copy terms).finish())
  for leaves in 10..360 by 10 { book_from_today(api, "lead", "errand", leaves, leaves + 2) }
  with_transfers = terms.put("transfers", transfers).finish()
  for i in 1..team_size {
    _ = send(api, "PUT", "/people/p{i}/contract", with_transfers)
    book_from_today(api, "p{i}", "rest", -1, 3)
  }

  rain = json.object()
    .put("from", from_today(1))
    .put("to", from_today(366))
    .put("out", "extra")
    .put("back", "canceled")
  closed = put_and_agree(api, "/stations/airstrip/flights", rain.finish())
  must(size_of(closed, "knock_ons") == team_size - 1 + 35, "every trip is affected")
  must(size_of(api.get("/stations/airstrip/flights").json(), "flights") == 734, "a year is listed")
  must(size_of(api.get("/people/lead/cycle").json(), "projected") > 100, "the lead gets breaks")
}

// After that closure, one flight back a week strands the team again, and stretches the lead's
// errands. Daily flights then shorten those, and bring nobody back early.
fn try_new_weekdays(api: web.Client) {
  day = time.date(Clock.now()).plus_days(370) else panic("it's in range")
  weekday = daily[day.weekday() - 1]
  changed = put_and_agree(api, "/stations/airstrip", station(1, [weekday]))
  must(count_for_others(changed, "lead") == team_size - 1, "everyone who's away is stranded")
  restored = put_and_agree(api, "/stations/airstrip", station(1))
  must(count_for_others(restored, "lead") == 0, "nobody who's away comes back early")
  errands = api.get("/people/lead/trips").json()
  must(size_of(errands, "trips") == 35, "the lead keeps every errand")
  for trip in errands.at("trips").items() {
    must(trip.at("days_away").int() == 1, "no errand is left stretched")
  }
}

// Returns how many of a reply's knock-ons aren't this person's.
fn count_for_others(reply: json.Doc, name: Str) -> Int {
  reply.at("knock_ons").items().list().count(each => each.at("person").text() != name)
}

fn main() {
  url = settings.url("URL") else panic("URL isn't set")
  var api = web.Client { site: web.site(url) }, server = start()
  login = json.object().put("name", "olga").put("password", password).finish()
  api.auth = web.bearer_from_secret(send(api, "POST", "/login", login).at("token").text(), url)
  _ = send(api, "PUT", "/stations/weekly", station(1))
  _ = send(api, "PUT", "/stations/slow", station(104))
  _ = send(api, "PUT", "/absences/errand", `{"count":"pauses"}`)
  try_largest_team(api)
  try_most_pauses(api)
  try_longest_cascade(api)
  try_change_of_kind(api)
  try_pushed_deputies(api)
  try_nowhere_to_go(api)
  try_longest_closure(api)
  try_new_weekdays(api)

  before = api.get("/people/cas/trips").body
  _ = exec.stop(server, :kill, 0s)
  server = start()
  must(api.get("/people/cas/trips").body == before, "the trips survive a kill")
  must(exec.stop(server, :term, 10s) is :exited(0), "the server stops cleanly")
}
