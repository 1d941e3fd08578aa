// Entering stations and kinds of absence, and what a change to them does to booked trips.
import server/scenarios { anonymous }
import ./bodies { absence, contract, every_day, half_year, station, trip }
import ./steps {
  add_account, book, departures, hire, log_in, put_and_agree, set_contract, set_deputy, set_station,
  set_up_agency, set_up_staff, summaries, with_server,
}

with scenarios

test "an officer enters a station" {
  with_server(() => {
    olga = log_in("olga")
    set_station(olga, "camp", station())
    expect olga.get("/policy").int_at("stations.camp.travel_days") == 1
    expect olga.put("/stations/camp", station(flights_out: [])).status() == 400
    expect olga.put("/stations/camp", station(interval_weeks: 0)).status() == 400
    expect anonymous().put("/stations/camp", station()).status() == 401
  })
}

test "staff can read the policy, and only an officer can set it" {
  with_server(() => {
    olga = set_up_agency()
    ann = add_account(olga, "ann")
    policy = ann.get("/policy")
    expect policy.int_at("stations.camp.rest.interval_weeks") == 4
    expect policy.text_at("absences.leave.count") == "pauses"
    expect ann.put("/absences/leave", absence("restarts")).status() == 403
    expect olga.put("/absences/rest", absence("pauses")).text_at("error") == "reserved_kind"
  })
}

test "a change of policy lists everyone's affected trips, and saves nothing without consent" {
  with_server(() => {
    olga = set_up_agency()
    for name in ["ann", "bo"] {
      _ = book(hire(olga, name, half_year), name, trip("rest", "2027-03-29"))
    }

    five_weeks = station(interval_weeks: 5)
    refused = olga.put("/stations/camp", five_weeks)
    expect refused.status() == 409 and refused.text_at("knock_ons.1.person") == "bo"
    expect olga.get("/policy").int_at("stations.camp.rest.interval_weeks") == 4
    expect departures(olga, "ann") == ["2027-03-29"]

    expect olga.put("/stations/camp?reschedule=true", five_weeks).int_at("knock_ons.size") == 2
    expect departures(olga, "ann") == ["2027-04-05"]
  })
}

test "a change of policy pushes a break into the week that a deputy's break is pushed out of" {
  with_server(() => {
    (olga, ann, bo) = set_up_staff(half_year)
    set_contract(olga, "ann", contract(end: "2027-04-11"))
    set_contract(olga, "bo", contract(start: "2027-03-08", end: "2027-08-31"))
    set_deputy(olga, "ann", "bo")
    _ = book(ann, "ann", trip("rest", "2027-03-29"))
    _ = book(bo, "bo", trip("rest", "2027-04-05"))

    changed = olga.put("/stations/camp?reschedule=true", station(interval_weeks: 5))
    expect departures(ann, "ann") == ["2027-04-05"] and departures(bo, "bo") == ["2027-04-12"]
    expect changed.text_at("knock_ons.0.now.leaves") == "2027-04-05"
  })
}

test "a change of policy doesn't push a break onto a deputy's that's still earned" {
  with_server(() => {
    (olga, ann, bo) = set_up_staff(half_year)
    short = contract(start: "2027-03-08", end: "2027-05-30")
    set_contract(olga, "bo", short)
    set_deputy(olga, "ann", "bo")
    _ = book(ann, "ann", trip("leave", "2027-04-26", "2027-05-02"))
    for date in ["2027-03-29", "2027-05-10"] { _ = book(ann, "ann", trip("rest", date)) }
    for date in ["2027-04-05", "2027-05-24"] { _ = book(bo, "bo", trip("rest", date)) }

    changed = olga.put("/stations/camp?reschedule=true", station(interval_weeks: 5))
    expect departures(bo, "bo") == ["2027-04-12", "2027-05-24"]
    expect departures(ann, "ann") == ["2027-04-05", "2027-04-26", "2027-05-31"]
    expect changed.int_at("knock_ons.size") == 3
    expect changed.text_at("knock_ons.1.now.leaves") == "2027-05-31"
  })
}

test "a new rule for an absence applies only to trips that haven't begun" {
  with_server(() => {
    (olga, ann, bo) = set_up_staff(half_year)
    _ = book(olga, "ann", trip("leave", "2027-03-01", "2027-03-07"))
    _ = book(bo, "bo", trip("leave", "2027-03-08", "2027-03-14"))
    _ = book(bo, "bo", trip("rest", "2027-04-05"))

    expect olga.put("/absences/leave", absence("restarts")).status() == 409
    expect olga.put("/absences/leave?reschedule=true", absence("restarts")).status() == 200
    expect departures(bo, "bo") == ["2027-03-08", "2027-04-12"]
    expect ann.get("/people/ann/trips").text_at("trips.0.count") == "pauses"
  })
}

fn with_daily_flights(interval_weeks: Int, break_days: Int) -> Text {
  station(
    interval_weeks: interval_weeks,
    break_days: break_days,
    flights_out: every_day,
    flights_back: every_day,
  )
}

test "much longer breaks don't leave a deputy's pushed one on the dates of one that still fits" {
  with_server(() => {
    (olga, ann, bo) = set_up_staff()
    set_station(olga, "camp", with_daily_flights(interval_weeks: 1, break_days: 2))
    set_contract(olga, "ann", contract(start: "2030-02-04", end: "2030-05-07"))
    set_contract(olga, "bo", contract(start: "2030-01-26", end: "2030-05-07"))
    set_deputy(olga, "ann", "bo")
    for date in ["2030-02-13", "2030-03-05", "2030-04-04"] {
      _ = book(ann, "ann", trip("rest", date))
    }

    for date in ["2030-02-04", "2030-04-17"] { _ = book(bo, "bo", trip("rest", date)) }

    _ = put_and_agree(olga, "/stations/camp", with_daily_flights(interval_weeks: 2, break_days: 25))

    // Bo's first break takes his second's dates.
    expect summaries(bo, "bo") == ["2030-04-08 to 2030-05-04, 25 away, restarts"]
    expect summaries(ann, "ann") == [
      "2030-02-18 to 2030-03-16, 25 away, restarts",
      "2030-04-04 to 2030-04-07, 2 away, restarts",
    ]
  })
}
