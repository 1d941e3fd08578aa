// An officer's records and corrections of trips that have begun.
import server/scenarios { day, wait }
import ./bodies { absence, contract, flights, half_year, new_dates, station, trip }
import ./steps {
  book, change_flights, departures, hire, log_in, send_trip, set_absence, set_deputy, set_station,
  set_up_agency, set_up_staff, trips_of, with_server,
}

with scenarios

test "once a trip has begun, only an officer can correct it" {
  with_server(() => {
    olga = set_up_agency()
    ann = hire(olga, "ann", half_year)
    path = book(ann, "ann", trip("rest", "2027-03-29"))
    wait(day * 28)
    expect ann.delete(path).status() == 403
    expect ann.put(path, new_dates("2027-04-05")).status() == 403

    late = new_dates("2027-03-29", "2027-04-07")
    expect olga.put(path, late).int_at("trip.days_away") == 8
  })
}

test "a correction has to say when the trip flew back" {
  with_server(() => {
    olga = set_up_agency()
    ann = hire(olga, "ann", contract(start: "2027-01-04", end: "2027-05-22"))
    path = book(olga, "ann", trip("rest", "2027-02-01", "2027-02-17"))
    recorded = trips_of(ann, "ann")
    for date in ["2027-02-02", "2027-02-01", "2027-03-01"] {
      for refused in [olga.put(path, new_dates(date)), olga.get("{path}/impact?leaves={date}")] {
        expect refused.status() == 400 and refused.text_at("error") == "no_return"
      }
    }

    expect ann.put(path, new_dates("2027-02-02")).status() == 403
    expect trips_of(ann, "ann") == recorded
    expect olga.put(path, new_dates("2027-02-02", "2027-02-17")).status() == 200

    // Neither of these is a correction, since one of its departures is still to come.
    expect olga.put(path, new_dates("2027-03-08")).text_at("trip.flies_back") == "2027-03-14"
    expect olga.put(path, new_dates("2027-02-08")).text_at("trip.flies_back") == "2027-02-14"
  })
}

test "a record that leaves a past break unearned needs consent, and the break stays" {
  with_server(() => {
    olga = set_up_agency()
    ann = hire(olga, "ann", half_year)
    path = book(ann, "ann", trip("rest", "2027-03-29"))
    wait(day * 28)
    forgotten = trip("leave", "2027-03-10", "2027-03-12")
    refused = send_trip(olga, "ann", forgotten)
    expect refused.status() == 409 and refused.text_at("knock_ons.0.fate") == "unearned"
    expect olga.post("/people/ann/trips?reschedule=true", forgotten).status() == 201
    expect departures(ann, "ann") == ["2027-03-10", "2027-03-29"]

    // Its return can still be corrected, but on a new date it would have to be earned.
    late = new_dates("2027-03-29", "2027-04-20")
    expect olga.put(path, late).status() == 200
    early = new_dates("2027-03-28", "2027-04-04")
    expect olga.put(path, early).text_at("error") == "unearned"
    expect olga.delete(path).status() == 204
  })
}

test "a record that takes days from a past break needs consent, even if the interval has grown" {
  with_server(() => {
    olga = set_up_agency()
    _ = book(hire(olga, "ann", half_year), "ann", trip("rest", "2027-03-29"))
    wait(day * 28)
    set_station(olga, "camp", station(interval_weeks: 5))
    refused = send_trip(olga, "ann", trip("leave", "2027-03-08", "2027-03-21"))
    expect refused.status() == 409 and refused.text_at("knock_ons.0.fate") == "unearned"
    _ = book(olga, "ann", trip("leave", "2027-04-12", "2027-04-18"))
  })
}

test "a trip that has begun keeps its travel time and its rule, even when it's corrected" {
  with_server(() => {
    olga = set_up_agency()
    set_absence(olga, "leave", absence("pauses", restarts_from_days: 10))
    ann = hire(olga, "ann", half_year)
    path = book(ann, "ann", trip("leave", "2027-03-08", "2027-03-14"))
    wait(day * 20)
    set_station(olga, "camp", station(travel_days: 3))
    set_absence(olga, "leave", absence("restarts"))

    late = olga.put(path, new_dates("2027-03-08", "2027-03-16"))
    expect late.text_at("trip.last_travel_day") == "2027-03-16"
    expect late.text_at("trip.count") == "pauses"

    // If it never happened after all, it's a coming trip again, under today's policy.
    put_off = olga.put(path, new_dates("2027-03-22", "2027-03-28"))
    expect put_off.text_at("trip.last_travel_day") == "2027-03-30"
    expect put_off.text_at("trip.count") == "restarts"
  })
}

test "only the days that a correction adds can clash with a deputy's" {
  with_server(() => {
    (olga, _, _) = set_up_staff(contract(start: "2027-01-04", end: "2027-05-22"))
    path = book(olga, "ann", trip("rest", "2027-02-22", "2027-02-28"))
    _ = book(olga, "bo", trip("leave", "2027-02-20", "2027-02-23"))
    set_deputy(olga, "ann", "bo")

    late = olga.put(path, new_dates("2027-02-22", "2027-03-02"))
    expect late.status() == 200 and late.int_at("trip.days_away") == 7
    early = olga.put(path, new_dates("2027-02-21", "2027-03-02"))
    expect early.status() == 409 and early.text_at("error") == "deputy_away"
    expect early.text_at("date") == "2027-02-21"

    _ = book(olga, "bo", trip("leave", "2027-03-08", "2027-03-14"))
    expect olga.put(path, new_dates("2027-02-22", "2027-03-09")).text_at("date") == "2027-03-08"
  })
}

test "a full break that's recorded later still waits out a flight that was canceled" {
  with_server(() => {
    (olga, _, _) = set_up_staff()
    expect change_flights(olga, flights("2027-04-04", back: "canceled")).is_empty()
    wait(day * 45)
    later = log_in("olga")  // A session lasts 30 days.
    expect change_flights(later, flights("2027-05-02", back: "canceled")).is_empty()
    expect send_trip(later, "ann", trip("rest", "2027-03-29")).text_at("trip.flies_back")
      == "2027-04-11"
  })
}
