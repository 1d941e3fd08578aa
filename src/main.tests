// These tests run the real server on a simulated network, disk and clock, which starts on Monday
// 2027-03-01.
import json
import server/scenarios { TestClient, anonymous, as_user }

with scenarios

fn with_server(scene: fn()) {
  scenarios.run(main, settings: ["ADMIN_NAME=olga", "ADMIN_PASSWORD=olga password"], scene)
}

fn log_in(name: Str) -> TestClient {
  as_user(name)
    .with_login(anonymous().post("/login", "name={name}&password={name}+password", :form))
}

// A break from here takes Monday to Sunday, after four weeks on site.
const camp =
  `{"rest":{"interval_weeks":4,"break_days":5},"flights_out":["mon"],"flights_back":["sun"]}`

test "an officer enters a station" {
  with_server(() => {
    olga = log_in("olga")
    expect olga.put("/stations/camp", camp).int_at("travel_days") == 1
    expect olga.put("/stations/camp", camp.replace(`["mon"]`, "[]")).status() == 400
    expect olga.put("/stations/camp", camp.replace("4", "0")).status() == 400
    expect anonymous().put("/stations/camp", camp).status() == 401
  })
}

fn add_account(officer: TestClient, name: Str) -> TestClient {
  body = json.object().put("name", name).put("password", "{name} password").finish()
  expect officer.post("/accounts", body).status() == 201
  log_in(name)
}

test "only an officer adds an account, and only the admin removes an officer" {
  with_server(() => {
    olga = log_in("olga")
    ann = add_account(olga, "ann")
    otto_account = `{"name":"otto","password":"otto password","is_officer":true}`
    expect ann.post("/accounts", otto_account).status() == 403
    expect ann.put("/stations/camp", camp).status() == 403
    expect olga.post("/accounts", otto_account).status() == 201
    expect olga.post("/accounts", otto_account).status() == 409

    otto = log_in("otto")
    expect otto.put("/stations/camp", camp).status() == 200
    expect otto.delete("/accounts/olga").status() == 403
    expect otto.delete("/accounts/ann").status() == 204
    expect ann.post("/logout", "").status() == 401
    expect olga.delete("/accounts/otto").status() == 204
  })
}

test "a password is changed by its owner, or reset by an officer" {
  with_server(() => {
    olga = log_in("olga")
    ann = add_account(olga, "ann")
    change = `{"old_password":"ann password","new_password":"a better secret"}`
    expect ann.post("/password", change).status() == 200
    expect anonymous().post("/login", "name=ann&password=ann+password", :form).status() == 401
    expect olga.put("/accounts/ann/password", `{"password":"ann password"}`).status() == 204
    expect log_in("ann").post("/logout", "").status() == 204
  })
}

// Enters a policy, and returns the officer.
fn set_up_agency() -> TestClient {
  olga = log_in("olga")
  expect olga.put("/stations/camp", camp).status() == 200
  expect olga.put("/absences/leave", `{"count":"pauses","restarts_from_days":10}`).status() == 200
  olga
}

test "staff can read the policy, and only an officer can set it" {
  with_server(() => {
    olga = set_up_agency()
    ann = add_account(olga, "ann")
    policy = ann.get("/policy")
    expect policy.int_at("stations.camp.rest.interval_weeks") == 4
    expect policy.text_at("absences.leave.count") == "pauses"
    expect ann.put("/absences/leave", `{"count":"restarts"}`).status() == 403
    expect olga.put("/absences/rest", `{"count":"pauses"}`).text_at("error") == "reserved_kind"
  })
}
