// The tests that find every route by themselves. Those about one subject are in scenes/.
import server/access_test { Customer }
import server/request_search
import server/scenarios
import ./scenes/bodies {
  contract, every_day, flights, half_year, new_dates, station, transfer, trip,
}
import ./scenes/steps {
  book, change_flights, hire, send_kind, set_contract, set_deputy, set_up_agency, with_server,
}

with scenarios

// To these tests, each member of staff is a customer.
fn set_up_customer(name: Str) -> Customer {
  olga = set_up_agency()
  person = hire(olga, name, half_year)
  _ = hire(olga, "{name}-deputy", half_year)
  hub = station(has_breaks: false, flights_out: every_day, flights_back: every_day)
  expect olga.put("/stations/hub?reschedule=true", hub).status() == 200
  to_hub = transfer("2027-07-01", "hub", travel_days: 2)
  set_contract(olga, name, contract(end: "2027-08-31", transfers: [to_hub]))
  set_deputy(olga, name, "{name}-deputy")
  path = book(person, name, trip("rest", "2027-03-29"))
  _ = book(person, name, trip("rest", "2027-05-03"))
  _ = book(person, name, trip("leave", "2027-06-07", "2027-06-13"))
  expect person.get("{path}/impact?leaves=2027-04-05").status() == 200
  expect person.put("{path}?reschedule=true", new_dates("2027-04-05")).status() == 200
  for kind in ["leave", "rest"] { expect send_kind(person, path, kind).status() == 200 }

  expect change_flights(olga, flights("2027-08-02", to: "2027-08-03", out: "canceled")).is_empty()
  Customer {
    people: [person],
    staff: [olga],
    staff_only: [
      "/accounts/*", "PUT /stations/*", "/absences/*", "/people", "/people/:name/contract",
      "/people/:name/deputy",
    ],
  }
}

test "each route keeps staff out of each other's records" {
  set_time_limit(5m)
  access_test.run(with_server, set_up_customer, [:shared("/policy")])
}

test "no sequence of requests breaks a rule, or gets a 500" (seed: request_search.Seed) {
  set_time_limit(5m)
  request_search.run(with_server, seed, set_up_customer)
}
