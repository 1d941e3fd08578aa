// These tests run the real server on a simulated network, disk and clock, which starts on Monday
// 2027-03-01.
import json
import tasks
import server/access_test { Customer }
import server/request_search
import server/scenarios {
  Reply, TestClient, anonymous, as_user, day, kill, move_clock, power_loss, start, wait,
}
import ./replies { KnockOnReply, TripReply, offer_for }

with scenarios

fn with_server(scene: fn()) {
  scenarios.run(main, settings: ["ADMIN_NAME=olga", "ADMIN_PASSWORD=olga password"], scene)
}

fn log_in(name: Str) -> TestClient {
  as_user(name)
    .with_login(anonymous().post("/login", "name={name}&password={name}+password", :form))
}

// A break from here takes Monday to Sunday, after four weeks on site.
const camp =
  `{"rest":{"interval_weeks":4,"break_days":5},"flights_out":["mon"],"flights_back":["sun"]}`

test "an officer enters a station" {
  with_server(() => {
    olga = log_in("olga")
    expect olga.put("/stations/camp", camp).status() == 200
    expect olga.get("/policy").int_at("stations.camp.travel_days") == 1
    expect olga.put("/stations/camp", camp.replace(`["mon"]`, "[]")).status() == 400
    expect olga.put("/stations/camp", camp.replace("4", "0")).status() == 400
    expect anonymous().put("/stations/camp", camp).status() == 401
  })
}

fn add_account(officer: TestClient, name: Str) -> TestClient {
  body = json.object().put("name", name).put("password", "{name} password").finish()
  expect officer.post("/accounts", body).status() == 201
  log_in(name)
}

// Enters a policy, and returns the officer.
fn set_up_agency() -> TestClient {
  olga = log_in("olga")
  expect olga.put("/stations/camp", camp).status() == 200
  expect olga.put("/absences/leave", `{"count":"pauses","restarts_from_days":10}`).status() == 200
  olga
}

test "staff can read the policy, and only an officer can set it" {
  with_server(() => {
    olga = set_up_agency()
    ann = add_account(olga, "ann")
    policy = ann.get("/policy")
    expect policy.int_at("stations.camp.rest.interval_weeks") == 4
    expect policy.text_at("absences.leave.count") == "pauses"
    expect ann.put("/absences/leave", `{"count":"restarts"}`).status() == 403
    expect olga.put("/absences/rest", `{"count":"pauses"}`).text_at("error") == "reserved_kind"
  })
}

const half_year = `{"start":"2027-03-01","end":"2027-08-31","station":"camp"}`

// Adds someone who is at the camp for half a year, from today.
fn hire(officer: TestClient, name: Str) -> TestClient {
  client = add_account(officer, name)
  expect officer.put("/people/{name}/contract", half_year).status() == 200
  client
}

fn with_transfer(leaves: Str, to: Str) -> Text {
  transfer = json.object()
    .put("leaves", leaves)
    .put("to", to)
    .put("travel_days", 2)
    .put("count", "pauses")
    .finish()
  half_year.replace("}", `,"transfers":[` + transfer + "]}")
}

fn set_deputy(officer: TestClient, name: Str, deputy: Str) -> Reply {
  officer.put("/people/{name}/deputy", json.object().put("deputy", deputy).finish())
}

fn leaving(date: Str) -> Text { json.object().put("leaves", date).finish() }

fn book_rest(client: TestClient, name: Str, leaves: Str) -> Reply {
  client.post(
    "/people/{name}/trips",
    json.object().put("kind", "rest").put("leaves", leaves).finish(),
  )
}

fn leave_body(leaves: Str, flies_back: Str) -> Text {
  json.object().put("kind", "leave").put("leaves", leaves).put("flies_back", flies_back).finish()
}

fn leaving_dates(reply: Reply, list: Str) -> List<Text> {
  List.filled_by(reply.int_at("{list}.size"), i => reply.text_at("{list}.{i}.leaves"))
}

fn departures(client: TestClient, name: Str) -> List<Text> {
  leaving_dates(client.get("/people/{name}/trips"), "trips")
}

test "a change of policy lists everyone's affected trips, and saves nothing without consent" {
  with_server(() => {
    olga = set_up_agency()
    for name in ["ann", "bo"] {
      expect book_rest(hire(olga, name), name, "2027-03-29").status() == 201
    }

    five_weeks = camp.replace("4", "5")
    refused = olga.put("/stations/camp", five_weeks)
    expect refused.status() == 409 and refused.text_at("knock_ons.1.person") == "bo"
    expect olga.get("/policy").int_at("stations.camp.rest.interval_weeks") == 4
    expect departures(olga, "ann") == ["2027-03-29"]

    expect olga.put("/stations/camp?reschedule=true", five_weeks).int_at("knock_ons.size") == 2
    expect departures(olga, "ann") == ["2027-04-05"]
  })
}

test "a change of policy pushes a break into the week that a deputy's break is pushed out of" {
  with_server(() => {
    olga = set_up_agency()
    (ann, bo) = (hire(olga, "ann"), hire(olga, "bo"))
    expect olga.put("/people/ann/contract", half_year.replace("08-31", "04-11")).status() == 200
    expect olga.put("/people/bo/contract", half_year.replace("03-01", "03-08")).status() == 200
    expect set_deputy(olga, "ann", "bo").status() == 200
    expect book_rest(ann, "ann", "2027-03-29").status() == 201
    expect book_rest(bo, "bo", "2027-04-05").status() == 201

    changed = olga.put("/stations/camp?reschedule=true", camp.replace("4", "5"))
    expect departures(ann, "ann") == ["2027-04-05"] and departures(bo, "bo") == ["2027-04-12"]
    expect changed.text_at("knock_ons.0.now.leaves") == "2027-04-05"
  })
}

test "a change of policy doesn't push a break onto a deputy's that's still earned" {
  with_server(() => {
    olga = set_up_agency()
    (ann, bo) = (hire(olga, "ann"), hire(olga, "bo"))
    short = half_year.replace("03-01", "03-08").replace("08-31", "05-30")
    expect olga.put("/people/bo/contract", short).status() == 200
    expect set_deputy(olga, "ann", "bo").status() == 200
    expect ann.post("/people/ann/trips", leave_body("2027-04-26", "2027-05-02")).status() == 201
    for date in ["2027-03-29", "2027-05-10"] { expect book_rest(ann, "ann", date).status() == 201 }
    for date in ["2027-04-05", "2027-05-24"] { expect book_rest(bo, "bo", date).status() == 201 }

    changed = olga.put("/stations/camp?reschedule=true", camp.replace("4", "5"))
    expect departures(bo, "bo") == ["2027-04-12", "2027-05-24"]
    expect departures(ann, "ann") == ["2027-04-05", "2027-04-26", "2027-05-31"]
    expect changed.int_at("knock_ons.size") == 3
    expect changed.text_at("knock_ons.1.now.leaves") == "2027-05-31"
  })
}

test "a new rule for an absence applies only to trips that haven't begun" {
  with_server(() => {
    olga = set_up_agency()
    (ann, bo) = (hire(olga, "ann"), hire(olga, "bo"))
    expect olga.post("/people/ann/trips", leave_body("2027-03-01", "2027-03-07")).status() == 201
    expect bo.post("/people/bo/trips", leave_body("2027-03-08", "2027-03-14")).status() == 201
    expect book_rest(bo, "bo", "2027-04-05").status() == 201

    expect olga.put("/absences/leave", `{"count":"restarts"}`).status() == 409
    expect olga.put("/absences/leave?reschedule=true", `{"count":"restarts"}`).status() == 200
    expect departures(bo, "bo") == ["2027-03-08", "2027-04-12"]
    expect ann.get("/people/ann/trips").text_at("trips.0.count") == "pauses"
  })
}

// Enters two stations that are alike, and leave that restarts the count from a week away.
fn set_up_two_stations() -> TestClient {
  olga = log_in("olga")
  for id in ["camp", "town"] { expect olga.put("/stations/{id}", camp).status() == 200 }
  expect olga.put("/absences/leave", `{"count":"pauses","restarts_from_days":7}`).status() == 200
  olga
}

// The last break that fits this contract leaves on 10 May.
const spring = `{"start":"2027-03-01","end":"2027-05-22","station":"camp"}`

fn hire_until_may(officer: TestClient, name: Str, starts: Str = "2027-03-01") -> TestClient {
  client = add_account(officer, name)
  terms = spring.replace("2027-03-01", starts)
  expect officer.put("/people/{name}/contract", terms).status() == 200
  client
}

fn trips_of(client: TestClient, name: Str) -> List<TripReply> {
  json.decode<List<TripReply>>(client.get("/people/{name}/trips").json_at("trips"))
}

fn flying(leaves: Str, flies_back: Str) -> Text {
  json.object().put("leaves", leaves).put("flies_back", flies_back).finish()
}

fn rest_body(leaves: Str, flies_back: Str) -> Text {
  json.object().put("kind", "rest").put("leaves", leaves).put("flies_back", flies_back).finish()
}

// Books a trip, and returns its path.
fn book_trip(client: TestClient, name: Str, body: Str) -> Text {
  "/people/{name}/trips/" + client.post("/people/{name}/trips", body).text_at("trip.id")
}

// Describes the person's first trip.
fn first_trip(client: TestClient) -> Text {
  trip = trips_of(client, client.name)[0]
  "{trip.leaves} to {trip.flies_back}, {trip.days_away} away, {trip.count}"
}

const without_breaks = `{"flights_out":["mon"],"flights_back":["sun"]}`

fn camp_then_town(starts: Str, transfers: Str) -> Text {
  transfer =
    json.object().put("leaves", transfers).put("to", "town").put("count", "pauses").finish()
  spring.replace("2027-03-01", starts).replace("}", `,"transfers":[` + transfer + "]}")
}

fn cycle_of(client: TestClient) -> Reply { client.get("/people/{client.name}/cycle") }

test "ending a station's breaks keeps the days that were worked there before" {
  with_server(() => {
    olga = set_up_two_stations()
    (ann, bo) = (add_account(olga, "ann"), add_account(olga, "bo"))
    anns = camp_then_town("2027-01-30", "2027-02-24")
    bos = camp_then_town("2027-02-15", "2027-03-15")
    expect olga.put("/people/ann/contract", anns).status() == 200
    expect olga.put("/people/bo/contract", bos).status() == 200
    expect cycle_of(ann).int_at("days_on_site") == 29

    expect olga.put("/stations/camp", without_breaks).status() == 200
    expect cycle_of(ann).int_at("days_on_site") == 29
    expect cycle_of(ann).text_at("projected.0.leaves") == "2027-03-08"
    kill()
    start([])
    expect cycle_of(ann).int_at("days_on_site") == 29
    expect olga.put("/people/ann/contract", anns.replace("05-22", "06-30")).status() == 200
    expect cycle_of(ann).int_at("days_on_site") == 29

    cycle = cycle_of(bo)
    expect cycle.text_at("projected.0.earned_on") == "2027-03-30"
    expect cycle.text_at("projected.0.leaves") == "2027-04-05"
    wait(day * 7)
    expect olga.put("/stations/camp", without_breaks).status() == 200
    expect cycle_of(bo).int_at("days_on_site") == 14
    expect cycle_of(bo).json_at("projected") == cycle.json_at("projected")
  })
}

test "those days count in a later contract too, and all days do once the breaks are back" {
  with_server(() => {
    olga = set_up_two_stations()
    expect olga.put("/stations/camp", without_breaks).status() == 200
    wait(day * 7)
    ann = hire_until_may(olga, "ann", starts: "2027-02-15")
    expect cycle_of(ann).int_at("days_on_site") == 14
    expect ann.get("/people/ann/calendar").int_at("stretches.size") == 1

    for rules in [camp, without_breaks] {
      expect olga.put("/stations/camp", rules).status() == 200
      expect cycle_of(ann).int_at("days_on_site") == 21
    }
  })
}

test "no day counts at a station that never had breaks, and no request can say when they ended" {
  with_server(() => {
    olga = log_in("olga")
    for _ in 0..2 {
      expect olga.put("/stations/camp", without_breaks).status() == 200
    }

    expect cycle_of(hire_until_may(olga, "ann", starts: "2027-02-15")).int_at("days_on_site") == 0

    backdated = without_breaks.replace("}", `,"breaks_ended":20870}`)
    expect olga.put("/stations/camp", backdated).status() == 400
    policy = olga.get("/policy").body
    for rules in [camp, without_breaks] { expect olga.put("/stations/camp", rules).status() == 200 }
    expect olga.get("/policy").body == policy and not policy.contains("ended")
  })
}

test "not even a deputy can look at a person's trips, or at what moving one would do" {
  with_server(() => {
    olga = set_up_agency()
    (ann, bo) = (hire(olga, "ann"), hire(olga, "bo"))
    expect set_deputy(olga, "ann", "bo").status() == 200
    id = book_rest(ann, "ann", "2027-03-29").text_at("trip.id")
    for page in ["trips", "calendar", "cycle", "eligible-dates"] {
      expect bo.get("/people/ann/{page}").status() == 404
    }

    for name in ["ann", "bo"] {
      expect bo.get("/people/{name}/trips/{id}/impact?leaves=2027-04-05").status() == 404
    }
  })
}

// Ann reads every page and runs into the week of 5 April in each way that she can, while Bo takes
// it off as this `kind` of trip. Returns all her replies, and then undoes the bookings. The
// library's `two_worlds` would do this, but it tries more dates than a test run has room for.
fn seen_by_ann(ann: TestClient, bo: TestClient, kind: Str?) -> List<Text> {
  var bos_id = "none"
  if kind is some(name) {
    week = leave_body("2027-04-05", "2027-04-11").replace("leave\"", "{name}\"")
    bos_id = bo.post("/people/bo/trips", week).text_at("trip.id")
  }

  var replies: List<Reply> =
    ["/policy", "/people", "/stations/camp/flights"].map(path => ann.get(path))
  for name in ["ann", "bo"] {
    for page in ["", "/trips", "/calendar", "/cycle", "/eligible-dates"] {
      replies.push(ann.get("/people/{name}{page}"))
    }

    path = "/people/{name}/trips/{bos_id}"
    replies.push(ann.get("{path}/impact?leaves=2027-04-12"))
    replies.push(ann.put(path, leaving("2027-04-12")))
    for guess in ["rest", "leave", "medical"] { replies.push(send_kind(ann, path, guess)) }
    replies.push(ann.delete(path))
  }

  id = book_rest(ann, "ann", "2027-03-29").text_at("trip.id")
  for date in ["2027-04-05", "2027-04-12", "2027-03-29"] {
    replies.push(ann.get("/people/ann/trips/{id}/impact?leaves={date}"))
    replies.push(ann.put("/people/ann/trips/{id}", leaving(date)))
  }

  for query in ["", "?reschedule=true"] {
    replies.push(ann.post("/people/ann/trips{query}", leave_body("2027-03-08", "2027-03-14")))
  }

  replies.push(ann.post("/people/ann/trips", leave_body("2027-04-05", "2027-04-11")))
  for own in ["leave", "rest"] { replies.push(send_kind(ann, "/people/ann/trips/{id}", own)) }

  // Only the ids of her own trips may differ from one call to the next, and offers that hash them.
  var seen = replies.map(reply => "{reply.status()} {without_offer(reply)}")
  for own_id in cancel_all(ann) { seen = seen.map(text => text.replace(own_id, "ID")) }
  _ = cancel_all(bo)
  seen
}

// An offer is masked only if it can be worked out from the knock-ons that are left in the body.
fn without_offer(reply: Reply) -> Text {
  if not reply.body.contains(`"offer"`) { return reply.body }
  shown = json.decode<List<KnockOnReply>>(reply.json_at("knock_ons"))
  reply.body.replace(offer_for(shown), "OFFER")
}

// Returns the trips' ids.
fn cancel_all(client: TestClient) -> List<Text> {
  path = "/people/{client.name}/trips"
  listed = client.get(path)
  ids = List.filled_by(listed.int_at("trips.size"), i => listed.text_at("trips.{i}.id"))
  for id in ids { expect client.delete("{path}/{id}").status() == 204 }
  ids
}

test "no reply tells a deputy's absence from another kind that does the same to their count" {
  with_server(() => {
    olga = set_up_agency()
    (ann, bo) = (hire(olga, "ann"), hire(olga, "bo"))
    expect olga.put("/absences/medical", `{"count":"pauses"}`).status() == 200
    expect set_deputy(olga, "ann", "bo").status() == 200
    on_leave = seen_by_ann(ann, bo, "leave")
    expect seen_by_ann(ann, bo, "medical") == on_leave
    expect seen_by_ann(ann, bo, none) != on_leave
  })
}

test "no reply tells anything of why a deputy is away, if they have no break left to stagger" {
  with_server(() => {
    olga = set_up_agency()
    (ann, bo) = (hire(olga, "ann"), hire(olga, "bo"))
    expect olga.put("/absences/medical", `{"count":"restarts"}`).status() == 200
    short = half_year.replace("03-01", "03-08").replace("08-31", "04-15")
    expect olga.put("/people/bo/contract", short).status() == 200
    expect set_deputy(olga, "ann", "bo").status() == 200
    on_leave = seen_by_ann(ann, bo, "leave")
    for kind in ["rest", "medical"] { expect seen_by_ann(ann, bo, kind) == on_leave }
  })
}

// SPEC.md asks for the staggering, which can't hide this. NOTES.md allows this one hint.
test "a projection can show whether a deputy's trip restarted their count" {
  with_server(() => {
    olga = set_up_agency()
    (ann, bo) = (hire(olga, "ann"), hire(olga, "bo"))
    expect olga.put("/people/ann/contract", half_year.replace("03-01", "03-08")).status() == 200
    expect olga.put("/people/bo/contract", half_year.replace("03-01", "03-02")).status() == 200
    expect set_deputy(olga, "ann", "bo").status() == 200
    expect book_rest(bo, "bo", "2027-04-05").status() == 201
    expect ann.get("/people/ann/cycle").text_at("projected.0.leaves") == "2027-04-12"

    _ = cancel_all(bo)
    expect bo.post("/people/bo/trips", leave_body("2027-04-05", "2027-04-11")).status() == 201
    expect ann.get("/people/ann/cycle").text_at("projected.0.leaves") == "2027-04-19"
  })
}

test "no reply tells someone outside a person's team of their trip" {
  with_server(() => {
    olga = set_up_agency()
    (ann, bo) = (hire(olga, "ann"), hire(olga, "bo"))
    expect seen_by_ann(ann, bo, "rest") == seen_by_ann(ann, bo, none)
  })
}

// Adds people who are at the camp until the end of June.
fn set_up_airstrip() -> (TestClient, TestClient, TestClient) {
  olga = set_up_two_stations()
  (ann, bo) = (add_account(olga, "ann"), add_account(olga, "bo"))
  for name in ["ann", "bo"] {
    expect olga.put("/people/{name}/contract", to_july).status() == 200
  }

  (olga, ann, bo)
}

const to_july = `{"start":"2027-03-01","end":"2027-06-30","station":"camp"}`

fn flights(date: Str, way: Str, word: Str) -> Text {
  json.object().put("from", "2027-{date}").put(way, word).finish()
}

fn summary(trip: TripReply) -> Text { "{trip.leaves} to {trip.flies_back}".replace("2027-", "") }

fn summaries(client: TestClient) -> List<Text> {
  trips_of(client, client.name).map(trip => summary(trip))
}

fn change_flights(officer: TestClient, body: Str) -> List<Text> {
  put_and_agree(officer, "/stations/camp/flights", body)
}

// Sends a change, agrees to any offer, and describes the knock-ons.
fn put_and_agree(officer: TestClient, path: Str, body: Str) -> List<Text> {
  first = officer.put(path, body)
  knock_ons = json.decode<List<KnockOnReply>>(first.json_at("knock_ons"))
  expect first.status() == if knock_ons.is_empty() { 200 } else { 409 }
  if not knock_ons.is_empty() {
    agreed = officer.put("{path}?agree=" + first.text_at("offer"), body)
    expect agreed.status() == 200 and agreed.json_at("knock_ons") == first.json_at("knock_ons")
  }

  knock_ons.map(each => {
    "{each.person} {each.fate.name} " + summary(each.now else each.was)
  })
}

data ListedFlight is json.Json { date: Text, way: Text, status: Text, passengers: List<Text>? }

fn flight_list(client: TestClient, from: Str, to: Str) -> List<Text> {
  reply = client.get("/stations/camp/flights?from=2027-{from}&to=2027-{to}")
  json.decode_strict<List<ListedFlight>>(reply.json_at("flights")).map(each => {
    names = each.passengers.map(all => " [" + all.join(" ") + "]") else ""
    "{each.date} {each.way} {each.status}{names}".replace("2027-", "")
  })
}

fn first_eligible(client: TestClient) -> Text {
  client.get("/people/{client.name}/eligible-dates").text_at("dates.0.leaves")
}

test "a canceled flight moves its passengers, and stays canceled until it's restored" {
  with_server(() => {
    (olga, ann, bo) = set_up_airstrip()
    for date in ["2027-03-29", "2027-05-03"] { expect book_rest(ann, "ann", date).status() == 201 }
    (rain, policy) = (flights("03-29", "out", "canceled"), olga.get("/policy").body)
    expect olga.put("/stations/camp/flights", rain).text_at("error") == "affects_other_trips"
    expect departures(ann, "ann") == ["2027-03-29", "2027-05-03"]
    expect flight_list(olga, "03-29", "03-29") == ["03-29 out usual [ann]"]

    expect change_flights(olga, rain) == ["ann moved 04-05 to 04-11", "ann moved 05-10 to 05-16"]
    for step in 0..3 {
      if step == 1 {
        kill()
        start([])
      }

      if step == 2 { expect olga.put("/stations/camp", camp).status() == 200 }
      expect book_rest(bo, "bo", "2027-03-29").text_at("error") == "no_flight_out"
      expect first_eligible(bo) == "2027-04-05"
      expect cycle_of(bo).text_at("projected.0.leaves") == "2027-04-05"
      expect olga.get("/policy").body == policy
    }

    expect change_flights(olga, flights("03-29", "out", "usual")).is_empty()
    expect departures(ann, "ann") == ["2027-04-05", "2027-05-10"]
    expect first_eligible(bo) == "2027-03-29"
  })
}

test "a pushed break leaves on an extra flight, and comes back on one that makes it too long" {
  with_server(() => {
    (olga, ann, bo) = set_up_airstrip()
    expect book_rest(ann, "ann", "2027-03-29").status() == 201
    expect change_flights(olga, flights("03-30", "out", "extra")).is_empty()
    expect change_flights(olga, flights("03-29", "out", "canceled")) == ["ann moved 03-30 to 04-11"]
    expect trips_of(ann, "ann")[0].days_away == 11
    expect change_flights(olga, flights("04-05", "back", "extra")) == ["ann moved 03-30 to 04-05"]
    expect trips_of(ann, "ann")[0].days_away == 5

    listed: List<Text> = [
      "03-29 out canceled []",
      "03-30 out extra [ann]",
      "04-04 back usual []",
      "04-05 out usual []",
      "04-05 back extra [ann]",
    ]

    expect flight_list(olga, "03-29", "04-05") == listed
    expect flight_list(bo, "03-29", "04-05")
      == listed.map(line => line.replace(" [ann]", "").replace(" []", ""))
    expect not bo.get("/stations/camp/flights").contains("passengers")
  })
}

test "a flight's status goes by today's weekdays, and its passengers by their trips' station" {
  with_server(() => {
    (olga, _, _) = set_up_airstrip()
    _ = hire(olga, "abe")
    expect olga.put("/people/bo/contract", camp_then_town("2027-03-01", "2027-03-15")).status()
      == 200
    for name in ["bo", "ann", "abe"] {
      _ = book_trip(olga, name, leave_body("2027-03-08", "2027-03-14"))
    }

    _ = book_trip(olga, "bo", leave_body("2027-03-22", "2027-03-28"))
    expect change_flights(olga, flights("03-08", "out", "extra")).is_empty()
    expect change_flights(olga, flights("03-16", "out", "canceled")).is_empty()
    expect flight_list(olga, "03-08", "03-22") == [
      "03-08 out usual [abe ann bo]",
      "03-14 back usual [abe ann bo]",
      "03-15 out usual []",
      "03-21 back usual []",
      "03-22 out usual []",
    ]

    expect olga.put("/stations/camp", camp.replace("mon", "tue")).status() == 200
    expect flight_list(olga, "03-08", "03-16") == [
      "03-08 out extra [abe ann bo]",
      "03-09 out usual []",
      "03-14 back usual [abe ann bo]",
      "03-16 out canceled []",
    ]
  })
}

test "a coming break waits for the next flight back, unless a deputy has those days" {
  with_server(() => {
    (olga, ann, bo) = set_up_airstrip()
    expect set_deputy(olga, "ann", "bo").status() == 200
    expect book_rest(ann, "ann", "2027-03-29").status() == 201
    rain = flights("04-04", "back", "canceled")
    expect change_flights(olga, rain) == ["ann moved 03-29 to 04-11"]
    expect change_flights(olga, flights("04-04", "back", "usual")) == ["ann moved 03-29 to 04-04"]
    expect book_rest(bo, "bo", "2027-04-05").status() == 201
    expect change_flights(olga, rain) == ["ann moved 04-12 to 04-18"]
    expect summaries(bo) == ["04-05 to 04-11"]
  })
}

test "a trip whose flight out is canceled on the day never left, and goes around a deputy's" {
  with_server(() => {
    (olga, ann, bo) = set_up_airstrip()
    expect set_deputy(olga, "ann", "bo").status() == 200
    expect book_rest(ann, "ann", "2027-03-29").status() == 201
    expect book_rest(bo, "bo", "2027-04-05").status() == 201
    wait(day * 28)
    expect change_flights(olga, flights("03-29", "out", "canceled")) == ["ann moved 04-12 to 04-18"]
    expect summaries(bo) == ["04-05 to 04-11"]
    expect ann.get("/people/ann/calendar").json_at("stretches.0")
      == `{"first":"2027-03-01","last":"2027-04-11","place":"on_site","station":"camp"}`
  })
}

test "a trip that never left takes today's policy, and new weekdays don't keep one from leaving" {
  with_server(() => {
    (olga, ann, bo) = set_up_airstrip()
    _ = book_trip(ann, "ann", leave_body("2027-03-08", "2027-03-14"))
    expect olga.put("/people/bo/contract", to_july.replace("camp", "town")).status() == 200
    _ = book_trip(bo, "bo", leave_body("2027-03-08", "2027-03-14"))
    wait(day * 7)
    expect olga.put("/absences/leave", `{"count":"restarts"}`).status() == 200
    expect olga.put("/stations/camp", camp.replace("},", `},"travel_days":2,`)).status() == 200
    expect olga.put("/stations/town", camp.replace("mon", "tue")).status() == 200

    // Bo's flight has already stopped running, so this doesn't take it away.
    rain = `{"from":"2027-03-08","to":"2027-03-13","out":"canceled"}`
    expect olga.put("/stations/town/flights", rain).int_at("knock_ons.size") == 0
    changed = olga.put("/stations/camp/flights?reschedule=true", rain)
    expect changed.text_at("knock_ons.0.was.count") == "pauses"
    expect first_trip(ann) == "2027-03-15 to 2027-03-28, 11 away, restarts"
    expect first_trip(bo) == "2027-03-08 to 2027-03-14, 5 away, pauses"
  })
}

test "a stranded break waits for the next flight, and pushes later ones and a deputy's" {
  with_server(() => {
    (olga, ann, bo) = set_up_airstrip()
    expect olga.put("/people/bo/contract", to_july.replace("camp", "town")).status() == 200
    expect set_deputy(olga, "ann", "bo").status() == 200
    for date in ["2027-03-29", "2027-05-03"] { expect book_rest(ann, "ann", date).status() == 201 }
    expect book_rest(bo, "bo", "2027-04-05").status() == 201
    wait(day * 34)

    later = log_in("olga")
    rain = flights("04-04", "back", "canceled")
    expect change_flights(later, rain)
      == ["ann moved 03-29 to 04-11", "ann moved 05-10 to 05-16", "bo moved 04-12 to 04-18"]
    expect change_flights(later, rain).is_empty()
    expect change_flights(later, flights("04-04", "back", "usual")).is_empty()
    expect first_trip(log_in("ann")) == "2027-03-29 to 2027-04-11, 12 away, restarts"
  })
}

test "stranded leave can restart the count, and a return that isn't on a flight stays" {
  with_server(() => {
    (olga, ann, bo) = set_up_airstrip()
    anns = book_trip(ann, "ann", leave_body("2027-03-08", "2027-03-14"))
    bos = book_trip(bo, "bo", leave_body("2027-03-08", "2027-03-14"))
    expect book_rest(ann, "ann", "2027-04-05").status() == 201
    wait(day * 9)
    expect olga.put(bos, flying("2027-03-08", "2027-03-12")).status() == 200

    rain = `{"from":"2027-03-10","to":"2027-03-20","out":"canceled","back":"canceled"}`
    expect change_flights(olga, rain) == ["ann moved 03-08 to 03-21", "ann moved 04-19 to 04-25"]
    expect first_trip(ann) == "2027-03-08 to 2027-03-21, 12 away, restarts"
    expect summaries(bo) == ["03-08 to 03-12"]

    // It still remembers the five days that were asked for.
    expect olga.put(anns, leaving("2027-05-03")).text_at("trip.flies_back") == "2027-05-09"
  })
}

fn moving_to_town(date: Str) -> Text {
  camp_then_town("2027-03-01", "2027-{date}").replace("05-22", "06-30")
}

test "nobody is stranded past their contract's end, or into their own or a deputy's transfer" {
  (name, terms, code) = each(
    ("ann", to_july.replace("06-30", "04-07"), "outside_contract"),
    ("ann", moving_to_town("04-08"), "crosses_transfer"),
    ("bo", moving_to_town("04-08"), "deputy_away"),
  )

  with_server(() => {
    (olga, ann, _) = set_up_airstrip()
    expect set_deputy(olga, "ann", "bo").status() == 200
    expect book_rest(ann, "ann", "2027-03-29").status() == 201
    expect olga.put("/people/{name}/contract", terms).status() == 200
    wait(day * 31)

    later = log_in("olga")
    refused =
      later.put("/stations/camp/flights?reschedule=true", flights("04-04", "back", "canceled"))
    expect refused.status() == 409 and refused.text_at("error") == code
    expect refused.text_at("person") == "ann"
    if name == "bo" {
      expect refused.text_at("partner") == "bo" and refused.text_at("date") == "2027-04-08"
    }

    expect summaries(log_in("ann")) == ["03-29 to 04-04"]
    expect flight_list(later, "04-04", "04-04") == ["04-04 back usual [ann]"]
  })
}

test "if several people can't be stranded, the refusal is about the first by name" {
  with_server(() => {
    (olga, _, _) = set_up_airstrip()
    expect olga.put("/people/ann/contract", moving_to_town("03-16")).status() == 200
    expect olga.put("/people/bo/contract", to_july.replace("06-30", "03-16")).status() == 200
    for name in ["bo", "ann"] {
      _ = book_trip(olga, name, leave_body("2027-03-08", "2027-03-14"))
    }

    wait(day * 8)
    refused = olga.put("/stations/camp/flights", flights("03-14", "back", "canceled"))
    expect refused.text_at("error") == "crosses_transfer" and refused.text_at("person") == "ann"
  })
}

test "when stranding someone races with their deputy's booking, they're never away together" {
  with_server(() => {
    (olga, ann, bo) = set_up_airstrip()
    expect set_deputy(olga, "ann", "bo").status() == 200
    _ = book_trip(ann, "ann", leave_body("2027-03-08", "2027-03-14"))
    wait(day * 8)
    statuses = simulate(only: [], () => tasks.map_index(2, i => {
      reply = if i == 0 {
        olga.put("/stations/camp/flights?reschedule=true", flights("03-14", "back", "canceled"))
      } else {
        bo.post("/people/bo/trips", leave_body("2027-03-15", "2027-03-21"))
      }

      reply.status()
    }))

    expect summaries(ann) == ["03-08 to 03-21"]
    expect (statuses == [200, 409] and summaries(bo).is_empty())
      or (statuses == [200, 201] and summaries(bo) == ["03-22 to 03-28"])
  })
}

// Ann's leave is from 8 March, and her deputy's from the day after she's back.
fn set_up_leave_in_turn() -> (TestClient, TestClient, TestClient) {
  (olga, ann, bo) = set_up_airstrip()
  expect set_deputy(olga, "ann", "bo").status() == 200
  _ = book_trip(ann, "ann", leave_body("2027-03-08", "2027-03-14"))
  _ = book_trip(bo, "bo", leave_body("2027-03-15", "2027-03-21"))
  (olga, ann, bo)
}

const back_on_saturday = camp.replace("sun", "sat")

test "new weekdays strand someone who's away, and push their deputy's trip" {
  with_server(() => {
    (olga, ann, _) = set_up_leave_in_turn()
    wait(day * 8)
    expect put_and_agree(olga, "/stations/camp", back_on_saturday)
      == ["ann moved 03-08 to 03-20", "bo moved 03-22 to 04-03"]
    expect first_trip(ann) == "2027-03-08 to 2027-03-20, 11 away, restarts"
    expect flight_list(olga, "03-20", "03-20") == ["03-20 back usual [ann]"]
  })
}

test "new weekdays are refused if they'd strand someone past their contract's end" {
  with_server(() => {
    (olga, ann, bo) = set_up_leave_in_turn()
    expect olga.put("/people/ann/contract", to_july.replace("06-30", "03-17")).status() == 200
    wait(day * 8)
    policy = olga.get("/policy").body
    refused = olga.put("/stations/camp?reschedule=true", back_on_saturday)
    expect refused.status() == 409 and refused.text_at("error") == "outside_contract"
    expect refused.text_at("person") == "ann" and olga.get("/policy").body == policy
    expect summaries(ann) == ["03-08 to 03-14"] and summaries(bo) == ["03-15 to 03-21"]
  })
}

test "new weekdays don't take away today's flight back" {
  with_server(() => {
    (olga, ann, _) = set_up_leave_in_turn()
    wait(day * 13)
    expect put_and_agree(olga, "/stations/camp", back_on_saturday) == ["bo moved 03-15 to 03-27"]
    expect summaries(ann) == ["03-08 to 03-14"]
  })
}

const reopening = `{"from":"2027-03-01","to":"2027-04-30","back":"usual"}`

// A closure has turned Ann's 5 days of leave into 54.
fn set_up_stretched_leave() -> (TestClient, TestClient) {
  (olga, ann, _) = set_up_airstrip()
  _ = book_trip(ann, "ann", leave_body("2027-03-08", "2027-03-14"))
  _ = change_flights(olga, reopening.replace("usual", "canceled"))
  expect first_trip(ann) == "2027-03-08 to 2027-05-02, 54 away, restarts"
  (olga, ann)
}

test "restoring the flights gives stretched leave its own length again" {
  with_server(() => {
    (olga, ann) = set_up_stretched_leave()
    expect change_flights(olga, reopening) == ["ann moved 03-08 to 03-14"]
    expect first_trip(ann) == "2027-03-08 to 2027-03-14, 5 away, pauses"
  })
}

test "stretched leave comes back on an extra flight or a new weekday, once it has had its days" {
  with_server(() => {
    (olga, ann) = set_up_stretched_leave()
    expect put_and_agree(olga, "/stations/camp", camp.replace(`"sun"`, `"sat","sun"`))
      == ["ann moved 03-08 to 05-01"]
    expect change_flights(olga, flights("03-12", "back", "extra")).is_empty()
    expect change_flights(olga, flights("03-17", "back", "extra")) == ["ann moved 03-08 to 03-17"]
    expect trips_of(ann, "ann")[0].days_away == 8
  })
}

test "a pushed break takes the days that a deputy's shortened leave gives up" {
  with_server(() => {
    (olga, ann, bo) = set_up_airstrip()
    expect set_deputy(olga, "ann", "bo").status() == 200
    expect book_rest(ann, "ann", "2027-03-29").status() == 201
    _ = book_trip(bo, "bo", leave_body("2027-04-05", "2027-04-11"))
    for date in ["04-11", "04-18"] { _ = change_flights(olga, flights(date, "back", "canceled")) }
    changed = camp.replace("4", "5").replace(`"sun"`, `"sat","sun"`)
    expect put_and_agree(olga, "/stations/camp", changed)
      == ["ann moved 04-19 to 04-25", "bo moved 04-05 to 04-17"]
  })
}

test "restoring the flights doesn't bring back someone who's already away" {
  with_server(() => {
    (olga, ann) = set_up_stretched_leave()
    wait(day * 8)
    expect change_flights(olga, reopening.replace("03-01", "03-09")).is_empty()
    expect summaries(ann) == ["03-08 to 05-02"]
  })
}

const bad_periods: List<(Text, Text)> = [
  ("2027-02-28", "2027-03-01"),
  ("2027-03-09", "2027-03-08"),
  ("2027-03-01", "2028-03-02"),
  ("1969-12-31", "2027-03-01"),
  ("2027-03-01", "9999-12-31"),
]

test "anyone who's signed in can list the flights, from today to 366 days after it" {
  with_server(() => {
    (olga, ann, _) = set_up_airstrip()
    for query in bad_periods.map(((from, to)) => "from={from}&to={to}") + ["from=2027-02-28"] {
      refused = ann.get("/stations/camp/flights?{query}")
      expect refused.status() == 400 and refused.text_at("error") == "bad_dates"
    }

    expect ann.get("/stations/moon/flights").status() == 404
    expect anonymous().get("/stations/camp/flights").status() == 401
    expect change_flights(olga, `{"from":"2028-03-01","back":"extra"}`).is_empty()
    year = ann.get("/stations/camp/flights")
    expect year.int_at("flights.size") == 106
    expect year.json_at("flights.0") == `{"date":"2027-03-01","way":"out","status":"usual"}`
    expect year.json_at("flights.105") == `{"date":"2028-03-01","way":"back","status":"extra"}`
  })
}

fn closing(from: Str, to: Str, way: Str) -> Text {
  json.object().put("from", from).put("to", to).put(way, "canceled").finish()
}

test "only an officer changes flights, and only from today to 366 days after it" {
  with_server(() => {
    (olga, ann, _) = set_up_airstrip()
    bodies = bad_periods.map(((from, to)) => closing(from, to, "out"))
    for body in bodies + [flights("02-28", "out", "canceled")] {
      refused = olga.put("/stations/camp/flights", body)
      expect refused.status() == 400 and refused.text_at("error") == "bad_dates"
    }

    whole_year = closing("2027-03-01", "2028-03-01", "out")
    expect olga.put("/stations/moon/flights", whole_year).status() == 404
    expect olga.put("/stations/camp/flights", `{"from":"2027-03-29"}`).status() == 400
    expect olga.put("/stations/camp/flights", flights("03-29", "out", "late")).status() == 400
    expect ann.put("/stations/camp/flights", whole_year).status() == 403
    expect olga.put("/stations/camp", camp.replace("},", `},"dated_out":{},`)).status() == 400

    expect book_rest(ann, "ann", "2027-03-29").status() == 201
    expect change_flights(olga, whole_year) == ["ann canceled 03-29 to 04-04"]
    expect ann.get("/people/ann/eligible-dates").int_at("dates.size") == 0
    expect cycle_of(ann).int_at("projected.size") == 0
  })
}

// Adds medical leave, which restarts the count.
fn set_up_kinds() -> (TestClient, TestClient, TestClient) {
  (olga, ann, bo) = set_up_airstrip()
  expect olga.put("/absences/medical", `{"count":"restarts"}`).status() == 200
  (olga, ann, bo)
}

fn kind_body(kind: Str) -> Text { json.object().put("kind", kind).finish() }

fn send_kind(client: TestClient, path: Str, kind: Str) -> Reply {
  client.put("{path}/kind", kind_body(kind))
}

// Sends a kind that has no knock-ons, and returns the trip.
fn set_kind(client: TestClient, path: Str, kind: Str) -> TripReply {
  reply = send_kind(client, path, kind)
  expect reply.status() == 200 and reply.json_at("knock_ons") == "[]"
  json.decode<TripReply>(reply.json_at("trip"))
}

// It's 8 March. Bo's leave was booked for today, and Ann has just been recorded as evacuated.
fn set_up_evacuation() -> (TestClient, TestClient, Text) {
  (olga, ann, _) = set_up_kinds()
  week = leave_body("2027-03-08", "2027-03-14")
  bos = book_trip(olga, "bo", week)
  wait(day * 7)
  _ = book_trip(olga, "ann", week.replace("leave\"", "medical\""))
  kill()
  start([])
  (olga, ann, bos)
}

test "someone who was recorded as leaving today stays away if the flight is canceled" {
  with_server(() => {
    (olga, ann, _) = set_up_evacuation()
    expect change_flights(olga, flights("03-08", "out", "canceled")) == ["bo moved 03-15 to 03-21"]
    expect ann.get("/people/ann/calendar").json_at("stretches.1")
      == `{"first":"2027-03-08","last":"2027-03-08","place":"traveling","station":"camp"}`
    expect change_flights(olga, flights("03-14", "back", "canceled"))
      == ["ann moved 03-08 to 03-21"]
  })
}

test "a correction that gives the same dates says that today's trip has really left" {
  with_server(() => {
    (olga, _, bos) = set_up_evacuation()
    expect olga.put(bos, flying("2027-03-08", "2027-03-14")).status() == 200
    expect change_flights(olga, flights("03-08", "out", "canceled")).is_empty()
  })
}

// How Ann's trip first came to be, and what's then done to it on Monday 8 March.
type Origin = booked_for_today | booked_for_next_week | recorded_today | recorded_for_yesterday
type Entry = given_today | put_off | given_another_kind | stranded | saved_and_read_back
type Entries = List<Entry> where it.size <= 4

test "taking away today's flight out moves a trip unless an officer entered its departure today" (
  origin: Origin,
  entries: Entries,
  strands_too: Bool,
) {
  set_time_limit(5m)
  with_server(() => {
    (olga, ann, _) = set_up_kinds()
    is_booked = origin is :booked_for_today | :booked_for_next_week
    leaves = match origin {
      :booked_for_today | :recorded_today => "2027-03-08"
      :booked_for_next_week => "2027-03-15"
      :recorded_for_yesterday => "2027-03-07"
    }

    if is_booked { _ = book_trip(ann, "ann", leave_body(leaves, "2027-03-21")) }
    move_clock(day * 7)
    if not is_booked { _ = book_trip(olga, "ann", leave_body(leaves, "2027-03-21")) }

    var was_entered = not is_booked
    for entry in entries {
      trip = trips_of(ann, "ann")[0]
      path = "/people/ann/trips/{trip.id}"
      match entry {
        :given_today => {
          expect olga.put(path, flying("2027-03-08", "{trip.flies_back}")).status() == 200
          was_entered = true
        }
        :put_off => {
          expect olga.put(path, leaving("2027-03-15")).status() == 200
          was_entered = false
        }
        :given_another_kind => {
          _ = set_kind(olga, path, if trip.kind == "leave" { "medical" } else { "leave" })
        }
        :stranded => {
          _ = change_flights(olga, closing("{trip.flies_back}", "{trip.flies_back}", "back"))
        }
        :saved_and_read_back => start([])
      }
    }

    was = trips_of(ann, "ann")[0]
    var rain = json.object().put("from", "2027-03-08").put("out", "canceled")
    if strands_too {
      rain = rain.put("to", "{was.flies_back}").put("back", "canceled")
    }

    _ = change_flights(olga, rain.finish())

    now = trips_of(ann, "ann")[0]
    loses_flight = strands_too or "{was.leaves}" == "2027-03-08"
    expect (now.leaves == was.leaves) == (was_entered or not loses_flight)
    if was_entered { expect (now.flies_back > was.flies_back) == strands_too }
  })
}

const every_day = `["mon","tue","wed","thu","fri","sat","sun"]`
const hub = `{"flights_out":` + every_day + `,"flights_back":` + every_day + "}"

fn hub_with_breaks(interval_weeks: Int, break_days: Int) -> Text {
  rule = json.object().put("interval_weeks", interval_weeks).put("break_days", break_days)
  hub.replace("}", `,"rest":` + rule.finish() + "}")
}

fn set_contract(officer: TestClient, name: Str, starts: Str, ends: Str) {
  terms = json.object().put("start", starts).put("end", ends).put("station", "camp")
  expect officer.put("/people/{name}/contract", terms.finish()).status() == 200
}

test "much longer breaks don't leave a deputy's pushed one on the dates of one that still fits" {
  with_server(() => {
    (olga, ann, bo) = set_up_airstrip()
    expect olga.put("/stations/camp", hub_with_breaks(1, 2)).status() == 200
    set_contract(olga, "ann", "2030-02-04", "2030-05-07")
    set_contract(olga, "bo", "2030-01-26", "2030-05-07")
    expect set_deputy(olga, "ann", "bo").status() == 200
    for date in ["02-13", "03-05", "04-04"] {
      expect book_rest(ann, "ann", "2030-{date}").status() == 201
    }

    for date in ["02-04", "04-17"] { expect book_rest(bo, "bo", "2030-{date}").status() == 201 }

    _ = put_and_agree(olga, "/stations/camp", hub_with_breaks(2, 25))
    expect summaries(bo) == ["2030-04-08 to 2030-05-04"]  // His first takes his second's dates.
    expect summaries(ann) == ["2030-02-18 to 2030-03-16", "2030-04-04 to 2030-04-07"]
  })
}

test "a closure doesn't push leave onto a deputy's break that still fits" {
  with_server(() => {
    (olga, ann, bo) = set_up_kinds()
    weekends = hub_with_breaks(1, 1).replace(`out":` + every_day, `out":["fri","sat"]`)
    expect olga.put("/stations/camp", weekends).status() == 200
    expect olga.put("/absences/leave", `{"count":"pauses"}`).status() == 200
    for name in ["ann", "bo"] { set_contract(olga, name, "2027-05-15", "2027-07-31") }
    expect set_deputy(olga, "ann", "bo").status() == 200
    _ = book_trip(ann, "ann", leave_body("2027-06-04", "2027-06-11"))
    _ = book_trip(bo, "bo", leave_body("2027-06-12", "2027-06-14").replace("leave\"", "medical\""))
    expect book_rest(ann, "ann", "2027-06-18").status() == 201
    expect book_rest(bo, "bo", "2027-06-25").status() == 201

    // Bo's medical trip goes around Ann's break, and so takes the dates of his own.
    _ = put_and_agree(olga, "/stations/camp/flights", closing("2027-06-04", "2027-06-15", "out"))
    expect summaries(ann) == ["06-18 to 06-20", "07-16 to 07-23"]
    expect summaries(bo) == ["06-25 to 06-27", "07-09 to 07-11"]
  })
}

// To the next two tests, which find every route by themselves, each member of staff is a customer.
fn set_up_customer(name: Str) -> Customer {
  olga = set_up_agency()
  person = hire(olga, name)
  _ = hire(olga, "{name}-deputy")
  expect olga.put("/stations/hub?reschedule=true", hub).status() == 200
  expect olga.put("/people/{name}/contract", with_transfer("2027-07-01", "hub")).status() == 200
  expect set_deputy(olga, name, "{name}-deputy").status() == 200
  id = book_rest(person, name, "2027-03-29").text_at("trip.id")
  expect book_rest(person, name, "2027-05-03").status() == 201
  expect person.post("/people/{name}/trips", leave_body("2027-06-07", "2027-06-13")).status() == 201
  expect person.get("/people/{name}/trips/{id}/impact?leaves=2027-04-05").status() == 200
  expect person.put("/people/{name}/trips/{id}?reschedule=true", leaving("2027-04-05")).status()
    == 200
  for kind in ["leave", "rest"] {
    expect send_kind(person, "/people/{name}/trips/{id}", kind).status() == 200
  }

  expect change_flights(olga, closing("2027-08-02", "2027-08-03", "out")).is_empty()
  Customer {
    people: [person],
    staff: [olga],
    staff_only: [
      "/accounts/*", "PUT /stations/*", "/absences/*", "/people", "/people/:name/contract",
      "/people/:name/deputy",
    ],
  }
}

test "each route keeps staff out of each other's records" {
  set_time_limit(5m)
  access_test.run(with_server, set_up_customer, [:shared("/policy")])
}

test "no sequence of requests breaks a rule, or gets a 500" (seed: request_search.Seed) {
  set_time_limit(5m)
  request_search.run(with_server, seed, set_up_customer)
}
