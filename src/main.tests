// These tests run the real server on a simulated network, disk and clock, which starts on Monday
// 2027-03-01.
import server/scenarios { TestClient, anonymous, as_user }

with scenarios

fn with_server(scene: fn()) {
  scenarios.run(main, settings: ["ADMIN_NAME=olga", "ADMIN_PASSWORD=olga password"], scene)
}

fn log_in(name: Str) -> TestClient {
  as_user(name)
    .with_login(anonymous().post("/login", "name={name}&password={name}+password", :form))
}

// A break from here takes Monday to Sunday, after four weeks on site.
const camp =
  `{"rest":{"interval_weeks":4,"break_days":5},"flights_out":["mon"],"flights_back":["sun"]}`

test "an officer enters a station" {
  with_server(() => {
    olga = log_in("olga")
    expect olga.put("/stations/camp", camp).int_at("travel_days") == 1
    expect olga.put("/stations/camp", camp.replace(`["mon"]`, "[]")).status() == 400
    expect olga.put("/stations/camp", camp.replace("4", "0")).status() == 400
    expect anonymous().put("/stations/camp", camp).status() == 401
  })
}
