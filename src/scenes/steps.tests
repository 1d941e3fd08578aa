// The steps that scenes share. A scene runs the real server on a simulated network, disk and clock,
// which starts on Monday 2027-03-01.
//
// A step whose name begins with `send_` returns the reply, whatever it is. The others expect their
// requests to succeed.
import json
import server/scenarios { Reply, TestClient, anonymous, as_user, kill, start }
import ../main
import ../replies { KnockOnReply, TripReply }
import ./bodies { absence, contract, new_kind, station }

pub fn with_server(scene: fn()) {
  scenarios.run(main.main, settings: ["ADMIN_NAME=olga", "ADMIN_PASSWORD=olga password"], scene)
}

pub fn kill_and_restart() {
  kill()
  start([])
}

pub fn log_in(name: Str) -> TestClient {
  as_user(name)
    .with_login(anonymous().post("/login", "name={name}&password={name}+password", :form))
}

pub fn add_account(officer: TestClient, name: Str) -> TestClient {
  body = json.object().put("name", name).put("password", "{name} password").finish()
  expect officer.post("/accounts", body).status() == 201
  log_in(name)
}

pub fn set_station(officer: TestClient, id: Str, rules: Str) {
  expect officer.put("/stations/{id}", rules).status() == 200
}

pub fn set_absence(officer: TestClient, kind: Str, rule: Str) {
  expect officer.put("/absences/{kind}", rule).status() == 200
}

pub fn set_contract(officer: TestClient, name: Str, terms: Str) {
  expect officer.put("/people/{name}/contract", terms).status() == 200
}

pub fn hire(officer: TestClient, name: Str, terms: Text = contract()) -> TestClient {
  client = add_account(officer, name)
  set_contract(officer, name, terms)
  client
}

// Enters two stations that are alike and two kinds of absence, and returns the officer, Olga.
pub fn set_up_agency() -> TestClient {
  olga = log_in("olga")
  for id in ["camp", "town"] { set_station(olga, id, station()) }
  set_absence(olga, "leave", absence("pauses", restarts_from_days: 7))
  set_absence(olga, "medical", absence("restarts"))
  olga
}

// Also hires two people on these terms. Returns Olga, Ann and Bo.
pub fn set_up_staff(terms: Text = contract()) -> (TestClient, TestClient, TestClient) {
  olga = set_up_agency()
  (olga, hire(olga, "ann", terms), hire(olga, "bo", terms))
}

// Also makes Bo Ann's deputy.
pub fn set_up_deputies(terms: Text = contract()) -> (TestClient, TestClient, TestClient) {
  (olga, ann, bo) = set_up_staff(terms)
  set_deputy(olga, "ann", "bo")
  (olga, ann, bo)
}

pub fn send_deputy(officer: TestClient, name: Str, deputy: Str) -> Reply {
  officer.put("/people/{name}/deputy", json.object().put("deputy", deputy).finish())
}

pub fn set_deputy(officer: TestClient, name: Str, deputy: Str) {
  expect send_deputy(officer, name, deputy).status() == 200
}

pub fn send_trip(client: TestClient, name: Str, body: Str) -> Reply {
  client.post("/people/{name}/trips", body)
}

// Returns the new trip's path.
pub fn book(client: TestClient, name: Str, body: Str) -> Text {
  reply = send_trip(client, name, body)
  expect reply.status() == 201
  "/people/{name}/trips/" + reply.text_at("trip.id")
}

pub fn send_kind(client: TestClient, path: Str, kind: Str) -> Reply {
  client.put("{path}/kind", new_kind(kind))
}

// Sends a kind that has no knock-ons, and returns the trip.
pub fn set_kind(client: TestClient, path: Str, kind: Str) -> TripReply {
  reply = send_kind(client, path, kind)
  expect reply.status() == 200 and reply.json_at("knock_ons") == "[]"
  json.decode<TripReply>(reply.json_at("trip"))
}

// Sends a change, agrees to any offer, and describes the knock-ons.
pub fn put_and_agree(officer: TestClient, path: Str, body: Str) -> List<Text> {
  first = officer.put(path, body)
  knock_ons = knock_ons_in(first)
  expect first.status() == if knock_ons.is_empty() { 200 } else { 409 }
  if not knock_ons.is_empty() {
    agreed = officer.put("{path}?agree=" + first.text_at("offer"), body)
    expect agreed.status() == 200 and agreed.json_at("knock_ons") == first.json_at("knock_ons")
  }

  knock_ons.map(each => "{each.person} {each.fate.name} " + summary(each.now else each.was))
}

pub fn change_flights(officer: TestClient, body: Str) -> List<Text> {
  put_and_agree(officer, "/stations/camp/flights", body)
}

pub fn knock_ons_in(reply: Reply) -> List<KnockOnReply> {
  json.decode<List<KnockOnReply>>(reply.json_at("knock_ons"))
}

pub fn trips_of(client: TestClient, name: Str) -> List<TripReply> {
  json.decode<List<TripReply>>(client.get("/people/{name}/trips").json_at("trips"))
}

pub fn summary(trip: TripReply) -> Text {
  "{trip.leaves} to {trip.flies_back}, {trip.days_away} away, {trip.count}"
}

pub fn summaries(client: TestClient, name: Str) -> List<Text> {
  trips_of(client, name).map(trip => summary(trip))
}

// Returns the `leaves` of each item in one of a reply's lists.
pub fn leaving_dates(reply: Reply, list: Str) -> List<Text> {
  List.filled_by(reply.int_at("{list}.size"), i => reply.text_at("{list}.{i}.leaves"))
}

pub fn departures(client: TestClient, name: Str) -> List<Text> {
  leaving_dates(client.get("/people/{name}/trips"), "trips")
}

pub fn cycle_of(client: TestClient, name: Str) -> Reply { client.get("/people/{name}/cycle") }

pub fn first_eligible(client: TestClient, name: Str) -> Text {
  client.get("/people/{name}/eligible-dates").text_at("dates.0.leaves")
}

data ListedFlight is json.Json { date: Text, way: Text, status: Text, passengers: List<Text>? }

// Describes the camp's flights, with their passengers if the client is shown those.
pub fn flight_list(client: TestClient, from: Str, to: Str) -> List<Text> {
  reply = client.get("/stations/camp/flights?from={from}&to={to}")
  json.decode_strict<List<ListedFlight>>(reply.json_at("flights")).map(each => {
    names = each.passengers.map(all => " [" + all.join(" ") + "]") else ""
    "{each.date} {each.way} {each.status}{names}"
  })
}
