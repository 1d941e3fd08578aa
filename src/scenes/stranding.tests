// Taking away the flight back of someone who's away.
import tasks
import server/scenarios { TestClient, day, wait }
import ./bodies { contract, flights, new_dates, station, transfer, trip }
import ./steps {
  book, change_flights, flight_list, log_in, put_and_agree, send_trip, set_contract, set_deputy,
  set_up_deputies, set_up_staff, summaries, with_server,
}

with scenarios

test "a stranded break waits for the next flight, and pushes later ones and a deputy's" {
  with_server(() => {
    (olga, ann, bo) = set_up_staff()
    set_contract(olga, "bo", contract(at: "town"))
    set_deputy(olga, "ann", "bo")
    for date in ["2027-03-29", "2027-05-03"] { _ = book(ann, "ann", trip("rest", date)) }
    _ = book(bo, "bo", trip("rest", "2027-04-05"))
    wait(day * 34)

    later = log_in("olga")
    rain = flights("2027-04-04", back: "canceled")
    expect change_flights(later, rain) == [
      "ann moved 2027-03-29 to 2027-04-11, 12 away, restarts",
      "ann moved 2027-05-10 to 2027-05-16, 5 away, restarts",
      "bo moved 2027-04-12 to 2027-04-18, 5 away, restarts",
    ]
    expect change_flights(later, rain).is_empty()
    expect change_flights(later, flights("2027-04-04", back: "usual")).is_empty()
    expect summaries(log_in("ann"), "ann")[0] == "2027-03-29 to 2027-04-11, 12 away, restarts"
  })
}

test "stranded leave can restart the count, and a return that isn't on a flight stays" {
  with_server(() => {
    (olga, ann, bo) = set_up_staff()
    anns = book(ann, "ann", trip("leave", "2027-03-08", "2027-03-14"))
    bos = book(bo, "bo", trip("leave", "2027-03-08", "2027-03-14"))
    _ = book(ann, "ann", trip("rest", "2027-04-05"))
    wait(day * 9)
    expect olga.put(bos, new_dates("2027-03-08", "2027-03-12")).status() == 200

    rain = flights("2027-03-10", to: "2027-03-20", out: "canceled", back: "canceled")
    expect change_flights(olga, rain) == [
      "ann moved 2027-03-08 to 2027-03-21, 12 away, restarts",
      "ann moved 2027-04-19 to 2027-04-25, 5 away, restarts",
    ]
    expect summaries(ann, "ann")[0] == "2027-03-08 to 2027-03-21, 12 away, restarts"
    expect summaries(bo, "bo") == ["2027-03-08 to 2027-03-12, 3 away, pauses"]

    // It still remembers the five days that were asked for.
    expect olga.put(anns, new_dates("2027-05-03")).text_at("trip.flies_back") == "2027-05-09"
  })
}

test "nobody is stranded past their contract's end, or into their own or a deputy's transfer" {
  (name, terms, code) = each(
    ("ann", contract(end: "2027-04-07"), "outside_contract"),
    ("ann", contract(transfers: [transfer("2027-04-08", "town")]), "crosses_transfer"),
    ("bo", contract(transfers: [transfer("2027-04-08", "town")]), "deputy_away"),
  )

  with_server(() => {
    (olga, ann, _) = set_up_deputies()
    _ = book(ann, "ann", trip("rest", "2027-03-29"))
    set_contract(olga, name, terms)
    wait(day * 31)

    later = log_in("olga")
    refused =
      later.put("/stations/camp/flights?reschedule=true", flights("2027-04-04", back: "canceled"))
    expect refused.status() == 409 and refused.text_at("error") == code
    expect refused.text_at("person") == "ann"
    if name == "bo" {
      expect refused.text_at("partner") == "bo" and refused.text_at("date") == "2027-04-08"
    }

    expect summaries(log_in("ann"), "ann") == ["2027-03-29 to 2027-04-04, 5 away, restarts"]
    expect flight_list(later, "2027-04-04", "2027-04-04") == ["2027-04-04 back usual [ann]"]
  })
}

test "if several people can't be stranded, the refusal is about the first by name" {
  with_server(() => {
    (olga, _, _) = set_up_staff()
    set_contract(olga, "ann", contract(transfers: [transfer("2027-03-16", "town")]))
    set_contract(olga, "bo", contract(end: "2027-03-16"))
    for name in ["bo", "ann"] {
      _ = book(olga, name, trip("leave", "2027-03-08", "2027-03-14"))
    }

    wait(day * 8)
    refused = olga.put("/stations/camp/flights", flights("2027-03-14", back: "canceled"))
    expect refused.text_at("error") == "crosses_transfer" and refused.text_at("person") == "ann"
  })
}

test "when stranding someone races with their deputy's booking, they're never away together" {
  with_server(() => {
    (olga, ann, bo) = set_up_deputies()
    _ = book(ann, "ann", trip("leave", "2027-03-08", "2027-03-14"))
    wait(day * 8)
    statuses = simulate(only: [], () => tasks.map_index(2, i => {
      reply = if i == 0 {
        olga.put("/stations/camp/flights?reschedule=true", flights("2027-03-14", back: "canceled"))
      } else {
        send_trip(bo, "bo", trip("leave", "2027-03-15", "2027-03-21"))
      }

      reply.status()
    }))

    expect summaries(ann, "ann") == ["2027-03-08 to 2027-03-21, 12 away, restarts"]
    expect (statuses == [200, 409] and summaries(bo, "bo").is_empty())
      or (statuses == [200, 201]
        and summaries(bo, "bo") == ["2027-03-22 to 2027-03-28, 5 away, pauses"])
  })
}

// Ann's leave is from 8 March, and her deputy's from the day after she's back.
fn set_up_leave_in_turn() -> (TestClient, TestClient, TestClient) {
  (olga, ann, bo) = set_up_deputies()
  _ = book(ann, "ann", trip("leave", "2027-03-08", "2027-03-14"))
  _ = book(bo, "bo", trip("leave", "2027-03-15", "2027-03-21"))
  (olga, ann, bo)
}

const back_on_saturday = station(flights_back: ["sat"])

test "new weekdays strand someone who's away, and push their deputy's trip" {
  with_server(() => {
    (olga, ann, _) = set_up_leave_in_turn()
    wait(day * 8)
    expect put_and_agree(olga, "/stations/camp", back_on_saturday) == [
      "ann moved 2027-03-08 to 2027-03-20, 11 away, restarts",
      "bo moved 2027-03-22 to 2027-04-03, 11 away, restarts",
    ]
    expect summaries(ann, "ann")[0] == "2027-03-08 to 2027-03-20, 11 away, restarts"
    expect flight_list(olga, "2027-03-20", "2027-03-20") == ["2027-03-20 back usual [ann]"]
  })
}

test "new weekdays are refused if they'd strand someone past their contract's end" {
  with_server(() => {
    (olga, ann, bo) = set_up_leave_in_turn()
    set_contract(olga, "ann", contract(end: "2027-03-17"))
    wait(day * 8)
    policy = olga.get("/policy").body
    refused = olga.put("/stations/camp?reschedule=true", back_on_saturday)
    expect refused.status() == 409 and refused.text_at("error") == "outside_contract"
    expect refused.text_at("person") == "ann" and olga.get("/policy").body == policy
    expect summaries(ann, "ann") == ["2027-03-08 to 2027-03-14, 5 away, pauses"]
      and summaries(bo, "bo") == ["2027-03-15 to 2027-03-21, 5 away, pauses"]
  })
}

test "new weekdays don't take away today's flight back" {
  with_server(() => {
    (olga, ann, _) = set_up_leave_in_turn()
    wait(day * 13)
    expect put_and_agree(olga, "/stations/camp", back_on_saturday)
      == ["bo moved 2027-03-15 to 2027-03-27, 11 away, restarts"]
    expect summaries(ann, "ann") == ["2027-03-08 to 2027-03-14, 5 away, pauses"]
  })
}

test "once new weekdays have dropped today's flight back, canceling it strands nobody" {
  with_server(() => {
    (olga, ann, _) = set_up_deputies()
    _ = book(ann, "ann", trip("leave", "2027-03-08", "2027-03-14"))
    wait(day * 13)
    expect put_and_agree(olga, "/stations/camp", back_on_saturday).is_empty()
    expect flight_list(olga, "2027-03-14", "2027-03-14").is_empty()
    expect change_flights(olga, flights("2027-03-14", back: "canceled")).is_empty()
    expect summaries(ann, "ann") == ["2027-03-08 to 2027-03-14, 5 away, pauses"]
  })
}

test "canceling today's flight back before the weekdays change strands its passengers twice" {
  with_server(() => {
    (olga, ann, _) = set_up_deputies()
    _ = book(ann, "ann", trip("leave", "2027-03-08", "2027-03-14"))
    wait(day * 13)
    expect change_flights(olga, flights("2027-03-14", back: "canceled"))
      == ["ann moved 2027-03-08 to 2027-03-21, 12 away, restarts"]
    expect put_and_agree(olga, "/stations/camp", back_on_saturday)
      == ["ann moved 2027-03-08 to 2027-03-27, 18 away, restarts"]
    expect summaries(ann, "ann") == ["2027-03-08 to 2027-03-27, 18 away, restarts"]
  })
}
