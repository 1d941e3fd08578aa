// Changing a trip's kind.
import tasks
import server/scenarios { day, wait }
import ../replies { TripReply }
import ./bodies { absence, contract, new_dates, new_kind, station, trip }
import ./steps {
  book, cycle_of, departures, first_eligible, kill_and_restart, send_kind, send_trip, set_absence,
  set_contract, set_kind, set_station, set_up_deputies, set_up_staff, summaries, summary, trips_of,
  with_server,
}

with scenarios

const full_break = trip("rest", "2027-03-29")

test "leave that turns out to be medical keeps its id and dates, and restarts the count" {
  with_server(() => {
    (_, ann, _) = set_up_staff()
    path = book(ann, "ann", trip("leave", "2027-03-08", "2027-03-14"))
    booked = trips_of(ann, "ann")[0]
    expect first_eligible(ann, "ann") == "2027-04-05"
    expect set_kind(ann, path, "medical")
      == TripReply { ..booked, kind: "medical", days_away: 5, count: :restarts }
    expect first_eligible(ann, "ann") == "2027-04-12"
    kill_and_restart()
    expect first_eligible(ann, "ann") == "2027-04-12"
    expect set_kind(ann, path, "leave") == booked
    expect first_eligible(ann, "ann") == "2027-04-05"
  })
}

test "a break can become leave, and a break again" {
  with_server(() => {
    (_, ann, _) = set_up_staff()
    path = book(ann, "ann", full_break)
    expect first_eligible(ann, "ann") == "2027-05-03"
    expect set_kind(ann, path, "leave").kind == "leave"
    expect summaries(ann, "ann")[0] == "2027-03-29 to 2027-04-04, 5 away, pauses"
    expect first_eligible(ann, "ann") == "2027-04-05"
    expect set_kind(ann, path, "rest").kind == "rest"
    expect first_eligible(ann, "ann") == "2027-05-03"
  })
}

test "only an officer changes the kind of a trip that has begun, and it keeps its travel time" {
  with_server(() => {
    (olga, ann, _) = set_up_staff()
    path = book(ann, "ann", trip("leave", "2027-03-08", "2027-03-14"))
    for days in [7, 9] {
      wait(day * days)
      for kind in ["medical", "leave", "holiday"] {
        refused = send_kind(ann, path, kind)
        expect refused.status() == 403 and refused.text_at("error") == "already_begun"
      }
    }

    expect cycle_of(ann, "ann").int_at("days_on_site") == 9
    set_station(olga, "camp", station(travel_days: 2))
    changed = set_kind(olga, path, "medical")
    expect summary(changed) == "2027-03-08 to 2027-03-14, 5 away, restarts"
    expect changed.last_travel_day == changed.flies_back
    expect cycle_of(ann, "ann").int_at("days_on_site") == 2
  })
}

test "a trip keeps its rule if it's sent its own kind, and takes today's if it's changed" {
  with_server(() => {
    (olga, ann, _) = set_up_staff()
    path = book(ann, "ann", trip("leave", "2027-03-08", "2027-03-14"))
    wait(day * 16)
    set_absence(olga, "leave", absence("restarts"))
    expect set_kind(olga, path, "leave").count == :pauses
    expect summaries(ann, "ann")[0] == "2027-03-08 to 2027-03-14, 5 away, pauses"
    _ = set_kind(olga, path, "medical")
    expect set_kind(olga, path, "leave").count == :restarts
  })
}

test "a trip remembers its days away once its kind has changed, and not if it's sent its own" {
  with_server(() => {
    (olga, ann, bo) = set_up_staff()
    (anns, bos) = (book(ann, "ann", full_break), book(bo, "bo", full_break))
    for kind in ["leave", "rest"] { _ = set_kind(ann, anns, kind) }
    _ = set_kind(bo, bos, "rest")
    set_station(olga, "camp", station(break_days: 12))
    expect ann.put(anns, new_dates("2027-04-05")).text_at("trip.flies_back") == "2027-04-11"
    expect bo.put(bos, new_dates("2027-04-05")).text_at("trip.flies_back") == "2027-04-18"
  })
}

test "a change of kind needs a kind that exists, and a trip that the caller may see" {
  with_server(() => {
    (olga, ann, bo) = set_up_deputies()
    path = book(ann, "ann", trip("leave", "2027-03-08", "2027-03-14"))
    booked = trips_of(ann, "ann")
    for kind in ["holiday", "Sick leave", "", "x".repeat(60_000)] {
      refused = send_kind(ann, path, kind)
      expect refused.status() == 400 and refused.text_at("error") == "unknown_kind"
      expect trips_of(ann, "ann") == booked
    }

    expect ann.put("{path}/kind", `{}`).status() == 400 and trips_of(ann, "ann") == booked
    for (client, wrong_path) in [
      (ann, "/people/ann/trips/nothing"),
      (bo, path),
      (bo, path.replace("/ann/", "/bo/")),
      (olga, path.replace("/ann/", "/nobody/")),
    ] {
      for kind in ["medical", "leave", "holiday"] {
        expect send_kind(client, wrong_path, kind).status() == 404
        expect trips_of(ann, "ann") == booked
      }
    }
  })
}

test "a trip can't become a break that its dates don't allow" {
  with_server(() => {
    (olga, _, _) = set_up_staff()
    set_station(olga, "camp", station(min_days_left: 10))
    set_station(olga, "town", station(has_breaks: false))
    set_contract(olga, "bo", contract(at: "town"))
    for (name, leaves, flies_back, code) in [
      ("ann", "2027-03-22", "2027-03-28", "unearned"),
      ("ann", "2027-04-05", "2027-04-18", "too_long"),
      ("ann", "2027-06-21", "2027-06-27", "too_near_end"),
      ("bo", "2027-04-05", "2027-04-11", "no_breaks_here"),
    ] {
      path = book(olga, name, trip("leave", leaves, flies_back))
      booked = trips_of(olga, name)
      refused = olga.put("{path}/kind?reschedule=true", new_kind("rest"))
      expect refused.status() == 409 and refused.text_at("error") == code
      expect trips_of(olga, name) == booked
    }
  })
}

test "a trip that has begun can become a break of any length, if it was earned" {
  with_server(() => {
    (olga, _, _) = set_up_staff()
    set_contract(olga, "ann", contract(start: "2027-01-04"))
    early = book(olga, "ann", trip("leave", "2027-01-12", "2027-01-14"))
    long = book(olga, "ann", trip("leave", "2027-02-10", "2027-02-26"))
    refused = send_kind(olga, early, "rest")
    expect refused.status() == 409 and refused.text_at("error") == "unearned"
    expect set_kind(olga, long, "rest").days_away == 15
  })
}

test "not even an officer can turn leave that's over into a break that wasn't earned" {
  with_server(() => {
    (olga, ann, _) = set_up_staff()
    path = book(ann, "ann", trip("leave", "2027-03-08", "2027-03-14"))
    wait(day * 16)
    booked = trips_of(ann, "ann")
    refused = send_kind(olga, path, "rest")
    expect refused.status() == 409 and refused.text_at("error") == "unearned"
    expect trips_of(ann, "ann") == booked
  })
}

test "a change of kind needs consent to push a coming break, or leave a past one unearned" {
  with_server(() => {
    (olga, ann, _) = set_up_staff()
    set_contract(olga, "ann", contract(start: "2027-01-04"))
    past = book(olga, "ann", trip("leave", "2027-01-11", "2027-01-17"))
    _ = book(olga, "ann", trip("rest", "2027-02-08"))
    coming = book(ann, "ann", trip("leave", "2027-03-08", "2027-03-14"))
    _ = book(ann, "ann", trip("rest", "2027-03-22"))

    for (client, path, fate) in [(ann, coming, "moved"), (olga, past, "unearned")] {
      booked = trips_of(ann, "ann")
      refused = send_kind(client, path, "medical")
      expect refused.status() == 409 and refused.text_at("error") == "affects_other_trips"
      expect refused.int_at("knock_ons.size") == 1 and refused.text_at("knock_ons.0.fate") == fate
      expect trips_of(ann, "ann") == booked

      agreed = client.put("{path}/kind?agree=" + refused.text_at("offer"), new_kind("medical"))
      expect agreed.status() == 200 and agreed.json_at("knock_ons") == refused.json_at("knock_ons")
      expect set_kind(client, path, "medical").kind == "medical"
    }

    expect departures(ann, "ann") == ["2027-01-11", "2027-02-08", "2027-03-08", "2027-04-12"]

    // The break that's now unearned can still be sent its own kind.
    expect set_kind(olga, "/people/ann/trips/" + trips_of(ann, "ann")[1].id, "rest").kind == "rest"
  })
}

test "when a change of kind races with bookings, its dates stay taken and no break is unearned" {
  with_server(() => {
    (olga, ann, bo) = set_up_deputies()
    path = book(ann, "ann", trip("leave", "2027-03-08", "2027-03-14"))
    statuses = simulate(only: [], () => tasks.map_index(3, i => {
      reply = match i {
        0 => send_kind(olga, path, "medical")
        1 => send_trip(ann, "ann", trip("rest", "2027-04-05"))
        else => send_trip(bo, "bo", trip("leave", "2027-03-08", "2027-03-14"))
      }

      reply.status()
    }))

    kinds = trips_of(ann, "ann").map(trip => trip.kind)
    expect (statuses == [200, 409, 409] and kinds == ["medical"])
      or (statuses == [409, 201, 409] and kinds == ["leave", "rest"])
  })
}
