// Canceled and extra flights, and what they do to coming trips.
import server/scenarios { TestClient, anonymous, day, wait }
import ./bodies { absence, contract, every_day, flights, half_year, station, transfer, trip }
import ./steps {
  book, change_flights, cycle_of, departures, first_eligible, flight_list, hire, kill_and_restart,
  put_and_agree, send_trip, set_absence, set_contract, set_deputy, set_station, set_up_deputies,
  set_up_staff, summaries, trips_of, with_server,
}

with scenarios

test "a canceled flight moves its passengers, and stays canceled until it's restored" {
  with_server(() => {
    (olga, ann, bo) = set_up_staff()
    for date in ["2027-03-29", "2027-05-03"] { _ = book(ann, "ann", trip("rest", date)) }
    (rain, policy) = (flights("2027-03-29", out: "canceled"), olga.get("/policy").body)
    expect olga.put("/stations/camp/flights", rain).text_at("error") == "affects_other_trips"
    expect departures(ann, "ann") == ["2027-03-29", "2027-05-03"]
    expect flight_list(olga, "2027-03-29", "2027-03-29") == ["2027-03-29 out usual [ann]"]

    expect change_flights(olga, rain) == [
      "ann moved 2027-04-05 to 2027-04-11, 5 away, restarts",
      "ann moved 2027-05-10 to 2027-05-16, 5 away, restarts",
    ]
    for step in 0..3 {
      if step == 1 { kill_and_restart() }
      if step == 2 { set_station(olga, "camp", station()) }
      expect send_trip(bo, "bo", trip("rest", "2027-03-29")).text_at("error") == "no_flight_out"
      expect first_eligible(bo, "bo") == "2027-04-05"
      expect cycle_of(bo, "bo").text_at("projected.0.leaves") == "2027-04-05"
      expect olga.get("/policy").body == policy
    }

    expect change_flights(olga, flights("2027-03-29", out: "usual")).is_empty()
    expect departures(ann, "ann") == ["2027-04-05", "2027-05-10"]
    expect first_eligible(bo, "bo") == "2027-03-29"
  })
}

test "a pushed break leaves on an extra flight, and comes back on one that makes it too long" {
  with_server(() => {
    (olga, ann, bo) = set_up_staff()
    _ = book(ann, "ann", trip("rest", "2027-03-29"))
    expect change_flights(olga, flights("2027-03-30", out: "extra")).is_empty()
    expect change_flights(olga, flights("2027-03-29", out: "canceled"))
      == ["ann moved 2027-03-30 to 2027-04-11, 11 away, restarts"]
    expect trips_of(ann, "ann")[0].days_away == 11
    expect change_flights(olga, flights("2027-04-05", back: "extra"))
      == ["ann moved 2027-03-30 to 2027-04-05, 5 away, restarts"]
    expect trips_of(ann, "ann")[0].days_away == 5

    listed: List<Text> = [
      "2027-03-29 out canceled []",
      "2027-03-30 out extra [ann]",
      "2027-04-04 back usual []",
      "2027-04-05 out usual []",
      "2027-04-05 back extra [ann]",
    ]

    expect flight_list(olga, "2027-03-29", "2027-04-05") == listed
    expect flight_list(bo, "2027-03-29", "2027-04-05")
      == listed.map(line => line.replace(" [ann]", "").replace(" []", ""))
    expect not bo.get("/stations/camp/flights").contains("passengers")
  })
}

test "a flight's status goes by today's weekdays, and its passengers by their trips' station" {
  with_server(() => {
    (olga, _, _) = set_up_staff()
    _ = hire(olga, "abe", half_year)
    set_contract(olga, "bo", contract(end: "2027-05-22", transfers: [
      transfer("2027-03-15", "town"),
    ]))
    for name in ["bo", "ann", "abe"] {
      _ = book(olga, name, trip("leave", "2027-03-08", "2027-03-14"))
    }

    _ = book(olga, "bo", trip("leave", "2027-03-22", "2027-03-28"))
    expect change_flights(olga, flights("2027-03-08", out: "extra")).is_empty()
    expect change_flights(olga, flights("2027-03-16", out: "canceled")).is_empty()
    expect flight_list(olga, "2027-03-08", "2027-03-22") == [
      "2027-03-08 out usual [abe ann bo]",
      "2027-03-14 back usual [abe ann bo]",
      "2027-03-15 out usual []",
      "2027-03-21 back usual []",
      "2027-03-22 out usual []",
    ]

    set_station(olga, "camp", station(flights_out: ["tue"]))
    expect flight_list(olga, "2027-03-08", "2027-03-16") == [
      "2027-03-08 out extra [abe ann bo]",
      "2027-03-09 out usual []",
      "2027-03-14 back usual [abe ann bo]",
      "2027-03-16 out canceled []",
    ]
  })
}

test "a coming break waits for the next flight back, unless a deputy has those days" {
  with_server(() => {
    (olga, ann, bo) = set_up_deputies()
    _ = book(ann, "ann", trip("rest", "2027-03-29"))
    rain = flights("2027-04-04", back: "canceled")
    expect change_flights(olga, rain) == ["ann moved 2027-03-29 to 2027-04-11, 12 away, restarts"]
    expect change_flights(olga, flights("2027-04-04", back: "usual"))
      == ["ann moved 2027-03-29 to 2027-04-04, 5 away, restarts"]
    _ = book(bo, "bo", trip("rest", "2027-04-05"))
    expect change_flights(olga, rain) == ["ann moved 2027-04-12 to 2027-04-18, 5 away, restarts"]
    expect summaries(bo, "bo") == ["2027-04-05 to 2027-04-11, 5 away, restarts"]
  })
}

test "a closure doesn't push leave onto a deputy's break that still fits" {
  with_server(() => {
    (olga, ann, bo) = set_up_staff()
    weekends = station(
      interval_weeks: 1,
      break_days: 1,
      flights_out: ["fri", "sat"],
      flights_back: every_day,
    )
    set_station(olga, "camp", weekends)
    set_absence(olga, "leave", absence("pauses"))
    for name in ["ann", "bo"] {
      set_contract(olga, name, contract(start: "2027-05-15", end: "2027-07-31"))
    }

    set_deputy(olga, "ann", "bo")
    _ = book(ann, "ann", trip("leave", "2027-06-04", "2027-06-11"))
    _ = book(bo, "bo", trip("medical", "2027-06-12", "2027-06-14"))
    _ = book(ann, "ann", trip("rest", "2027-06-18"))
    _ = book(bo, "bo", trip("rest", "2027-06-25"))

    // Bo's medical trip goes around Ann's break, and so takes the dates of his own.
    _ = change_flights(olga, flights("2027-06-04", to: "2027-06-15", out: "canceled"))
    expect summaries(ann, "ann")
      == ["2027-06-18 to 2027-06-20, 1 away, restarts", "2027-07-16 to 2027-07-23, 6 away, pauses"]
    expect summaries(bo, "bo") == [
      "2027-06-25 to 2027-06-27, 1 away, restarts",
      "2027-07-09 to 2027-07-11, 1 away, restarts",
    ]
  })
}

const reopening = flights("2027-03-01", to: "2027-04-30", back: "usual")

// A closure has turned Ann's 5 days of leave into 54.
fn set_up_stretched_leave() -> (TestClient, TestClient) {
  (olga, ann, _) = set_up_staff()
  _ = book(ann, "ann", trip("leave", "2027-03-08", "2027-03-14"))
  _ = change_flights(olga, flights("2027-03-01", to: "2027-04-30", back: "canceled"))
  expect summaries(ann, "ann")[0] == "2027-03-08 to 2027-05-02, 54 away, restarts"
  (olga, ann)
}

test "restoring the flights gives stretched leave its own length again" {
  with_server(() => {
    (olga, ann) = set_up_stretched_leave()
    expect change_flights(olga, reopening) == ["ann moved 2027-03-08 to 2027-03-14, 5 away, pauses"]
    expect summaries(ann, "ann")[0] == "2027-03-08 to 2027-03-14, 5 away, pauses"
  })
}

test "stretched leave comes back on an extra flight or a new weekday, once it has had its days" {
  with_server(() => {
    (olga, ann) = set_up_stretched_leave()
    expect put_and_agree(olga, "/stations/camp", station(flights_back: ["sat", "sun"]))
      == ["ann moved 2027-03-08 to 2027-05-01, 53 away, restarts"]
    expect change_flights(olga, flights("2027-03-12", back: "extra")).is_empty()
    expect change_flights(olga, flights("2027-03-17", back: "extra"))
      == ["ann moved 2027-03-08 to 2027-03-17, 8 away, restarts"]
    expect trips_of(ann, "ann")[0].days_away == 8
  })
}

test "a pushed break takes the days that a deputy's shortened leave gives up" {
  with_server(() => {
    (olga, ann, bo) = set_up_deputies()
    _ = book(ann, "ann", trip("rest", "2027-03-29"))
    _ = book(bo, "bo", trip("leave", "2027-04-05", "2027-04-11"))
    for date in ["2027-04-11", "2027-04-18"] {
      _ = change_flights(olga, flights(date, back: "canceled"))
    }

    changed = station(interval_weeks: 5, flights_back: ["sat", "sun"])
    expect put_and_agree(olga, "/stations/camp", changed) == [
      "ann moved 2027-04-19 to 2027-04-25, 5 away, restarts",
      "bo moved 2027-04-05 to 2027-04-17, 11 away, restarts",
    ]
  })
}

test "restoring the flights doesn't bring back someone who's already away" {
  with_server(() => {
    (olga, ann) = set_up_stretched_leave()
    wait(day * 8)
    expect change_flights(olga, flights("2027-03-09", to: "2027-04-30", back: "usual")).is_empty()
    expect summaries(ann, "ann") == ["2027-03-08 to 2027-05-02, 54 away, restarts"]
  })
}

const bad_periods: List<(Text, Text)> = [
  ("2027-02-28", "2027-03-01"),
  ("2027-03-09", "2027-03-08"),
  ("2027-03-01", "2028-03-02"),
  ("1969-12-31", "2027-03-01"),
  ("2027-03-01", "9999-12-31"),
]

test "anyone who's signed in can list the flights, from today to 366 days after it" {
  with_server(() => {
    (olga, ann, _) = set_up_staff()
    for query in bad_periods.map(((from, to)) => "from={from}&to={to}") + ["from=2027-02-28"] {
      refused = ann.get("/stations/camp/flights?{query}")
      expect refused.status() == 400 and refused.text_at("error") == "bad_dates"
    }

    expect ann.get("/stations/moon/flights").status() == 404
    expect anonymous().get("/stations/camp/flights").status() == 401
    expect change_flights(olga, flights("2028-03-01", back: "extra")).is_empty()
    year = ann.get("/stations/camp/flights")
    expect year.int_at("flights.size") == 106
    expect year.json_at("flights.0") == `{"date":"2027-03-01","way":"out","status":"usual"}`
    expect year.json_at("flights.105") == `{"date":"2028-03-01","way":"back","status":"extra"}`
  })
}

test "only an officer changes flights, and only from today to 366 days after it" {
  with_server(() => {
    (olga, ann, _) = set_up_staff()
    bodies = bad_periods.map(((from, to)) => flights(from, to: to, out: "canceled"))
    for body in bodies + [flights("2027-02-28", out: "canceled")] {
      refused = olga.put("/stations/camp/flights", body)
      expect refused.status() == 400 and refused.text_at("error") == "bad_dates"
    }

    whole_year = flights("2027-03-01", to: "2028-03-01", out: "canceled")
    expect olga.put("/stations/moon/flights", whole_year).status() == 404
    expect olga.put("/stations/camp/flights", flights("2027-03-29")).status() == 400
    expect olga.put("/stations/camp/flights", flights("2027-03-29", out: "late")).status() == 400
    expect ann.put("/stations/camp/flights", whole_year).status() == 403
    with_dates = `{"flights_out":["mon"],"flights_back":["sun"],"dated_out":{}}`
    expect olga.put("/stations/camp", with_dates).status() == 400

    _ = book(ann, "ann", trip("rest", "2027-03-29"))
    expect change_flights(olga, whole_year)
      == ["ann canceled 2027-03-29 to 2027-04-04, 5 away, restarts"]
    expect ann.get("/people/ann/eligible-dates").int_at("dates.size") == 0
    expect cycle_of(ann, "ann").int_at("projected.size") == 0
  })
}
