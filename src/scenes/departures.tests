// Taking away the flight out of a trip that leaves today, which may or may not have left.
import server/scenarios { TestClient, day, move_clock, start, wait }
import ./bodies { absence, contract, flights, new_dates, station, trip }
import ./steps {
  book, change_flights, kill_and_restart, set_absence, set_contract, set_kind, set_station,
  set_up_deputies, set_up_staff, summaries, trips_of, with_server,
}

with scenarios

test "a trip whose flight out is canceled on the day never left, and goes around a deputy's" {
  with_server(() => {
    (olga, ann, bo) = set_up_deputies()
    _ = book(ann, "ann", trip("rest", "2027-03-29"))
    _ = book(bo, "bo", trip("rest", "2027-04-05"))
    wait(day * 28)
    expect change_flights(olga, flights("2027-03-29", out: "canceled"))
      == ["ann moved 2027-04-12 to 2027-04-18, 5 away, restarts"]
    expect summaries(bo, "bo") == ["2027-04-05 to 2027-04-11, 5 away, restarts"]
    expect ann.get("/people/ann/calendar").json_at("stretches.0")
      == `{"first":"2027-03-01","last":"2027-04-11","place":"on_site","station":"camp"}`
  })
}

test "a trip that never left takes today's policy, and new weekdays don't keep one from leaving" {
  with_server(() => {
    (olga, ann, bo) = set_up_staff()
    _ = book(ann, "ann", trip("leave", "2027-03-08", "2027-03-14"))
    set_contract(olga, "bo", contract(at: "town"))
    _ = book(bo, "bo", trip("leave", "2027-03-08", "2027-03-14"))
    wait(day * 7)
    set_absence(olga, "leave", absence("restarts"))
    set_station(olga, "camp", station(travel_days: 2))
    set_station(olga, "town", station(flights_out: ["tue"]))

    // Bo's flight has already stopped running, so this doesn't take it away.
    rain = flights("2027-03-08", to: "2027-03-13", out: "canceled")
    expect olga.put("/stations/town/flights", rain).int_at("knock_ons.size") == 0
    changed = olga.put("/stations/camp/flights?reschedule=true", rain)
    expect changed.text_at("knock_ons.0.was.count") == "pauses"
    expect summaries(ann, "ann")[0] == "2027-03-15 to 2027-03-28, 11 away, restarts"
    expect summaries(bo, "bo")[0] == "2027-03-08 to 2027-03-14, 5 away, pauses"
  })
}

// It's 8 March. Bo's leave was booked for today, and Ann has just been recorded as evacuated.
fn set_up_evacuation() -> (TestClient, TestClient, Text) {
  (olga, ann, _) = set_up_staff()
  bos = book(olga, "bo", trip("leave", "2027-03-08", "2027-03-14"))
  wait(day * 7)
  _ = book(olga, "ann", trip("medical", "2027-03-08", "2027-03-14"))
  kill_and_restart()
  (olga, ann, bos)
}

test "someone who was recorded as leaving today stays away if the flight is canceled" {
  with_server(() => {
    (olga, ann, _) = set_up_evacuation()
    expect change_flights(olga, flights("2027-03-08", out: "canceled"))
      == ["bo moved 2027-03-15 to 2027-03-21, 5 away, pauses"]
    expect ann.get("/people/ann/calendar").json_at("stretches.1")
      == `{"first":"2027-03-08","last":"2027-03-08","place":"traveling","station":"camp"}`
    expect change_flights(olga, flights("2027-03-14", back: "canceled"))
      == ["ann moved 2027-03-08 to 2027-03-21, 12 away, restarts"]
  })
}

test "a correction that gives the same dates says that today's trip has really left" {
  with_server(() => {
    (olga, _, bos) = set_up_evacuation()
    expect olga.put(bos, new_dates("2027-03-08", "2027-03-14")).status() == 200
    expect change_flights(olga, flights("2027-03-08", out: "canceled")).is_empty()
  })
}

// How Ann's trip first came to be, and what's then done to it on Monday 8 March.
type Origin = booked_for_today | booked_for_next_week | recorded_today | recorded_for_yesterday
type Entry = given_today | put_off | given_another_kind | stranded | saved_and_read_back
type Entries = List<Entry> where it.size <= 4

test "taking away today's flight out moves a trip unless an officer entered its departure today" (
  origin: Origin,
  entries: Entries,
  strands_too: Bool,
) {
  set_time_limit(5m)
  with_server(() => {
    (olga, ann, _) = set_up_staff()
    is_booked = origin is :booked_for_today | :booked_for_next_week
    leaves = match origin {
      :booked_for_today | :recorded_today => "2027-03-08"
      :booked_for_next_week => "2027-03-15"
      :recorded_for_yesterday => "2027-03-07"
    }

    if is_booked { _ = book(ann, "ann", trip("leave", leaves, "2027-03-21")) }
    move_clock(day * 7)
    if not is_booked { _ = book(olga, "ann", trip("leave", leaves, "2027-03-21")) }

    var was_entered = not is_booked
    for entry in entries {
      current = trips_of(ann, "ann")[0]
      path = "/people/ann/trips/{current.id}"
      match entry {
        :given_today => {
          expect olga.put(path, new_dates("2027-03-08", "{current.flies_back}")).status() == 200
          was_entered = true
        }
        :put_off => {
          expect olga.put(path, new_dates("2027-03-15")).status() == 200
          was_entered = false
        }
        :given_another_kind => {
          _ = set_kind(olga, path, if current.kind == "leave" { "medical" } else { "leave" })
        }
        :stranded => _ = change_flights(olga, flights("{current.flies_back}", back: "canceled"))
        :saved_and_read_back => start([])
      }
    }

    was = trips_of(ann, "ann")[0]
    rain = if strands_too {
      flights("2027-03-08", to: "{was.flies_back}", out: "canceled", back: "canceled")
    } else {
      flights("2027-03-08", out: "canceled")
    }

    _ = change_flights(olga, rain)

    now = trips_of(ann, "ann")[0]
    loses_flight = strands_too or "{was.leaves}" == "2027-03-08"
    expect (now.leaves == was.leaves) == (was_entered or not loses_flight)
    if was_entered { expect (now.flies_back > was.flies_back) == strands_too }
  })
}
