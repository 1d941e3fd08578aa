// Agreeing to an offer, whatever has happened since it was made.
import tasks
import server/scenarios { Reply, TestClient }
import ../days { date_of }
import ../replies { TripReply }
import ../samples { on }
import ./bodies {
  absence, contract, flights, half_year, new_dates, new_kind, spring, station, transfer, trip,
}
import ./steps {
  book, departures, kill_and_restart, knock_ons_in, send_trip, set_up_deputies, set_up_staff,
  trips_of, with_server,
}

with scenarios

// Ann, whose deputy is Bo, has asked to put her first break off by a week, which moves her second.
data PendingMove { ann: TestClient, bo: TestClient, path: Text, second_path: Text, offer: Text }

fn pending_move() -> PendingMove {
  (_, ann, bo) = set_up_deputies(spring)
  path = book(ann, "ann", trip("rest", "2027-03-29"))
  second_path = book(ann, "ann", trip("rest", "2027-05-03"))

  refused = ann.put(path, new_dates("2027-04-05"))
  expect refused.status() == 409 and refused.text_at("knock_ons.0.fate") == "moved"
  expect refused.text_at("knock_ons.0.now.leaves") == "2027-05-10"
  expect refused.text_at("message").contains("?agree=")
  PendingMove { ann, bo, path, second_path, offer: refused.text_at("offer") }
}

fn PendingMove.send(self, query: Str) -> Reply {
  @ann.put("{@path}?{query}", new_dates("2027-04-05"))
}

test "agreeing to a move doesn't agree to the cancellation that it has since become" {
  with_server(() => {
    move = pending_move()
    expect move.ann.get("{move.path}/impact?leaves=2027-04-05").text_at("offer") == move.offer
    harmless = move.ann.get("{move.path}/impact?leaves=2027-03-29")
    expect harmless.status() == 200 and not harmless.contains("offer")
    _ = book(move.bo, "bo", trip("rest", "2027-05-10"))

    refused = move.send("agree={move.offer}")
    expect refused.status() == 409 and refused.text_at("error") == "affects_other_trips"
    expect refused.text_at("knock_ons.0.fate") == "canceled"
    expect departures(move.ann, "ann") == ["2027-03-29", "2027-05-03"]

    new_offer = refused.text_at("offer")
    expect new_offer != move.offer
    expect move.send("agree={new_offer}").status() == 200
    expect departures(move.ann, "ann") == ["2027-04-05"]
  })
}

test "an offer outlasts a restart, and a booking that makes no difference to it" {
  with_server(() => {
    move = pending_move()
    for wrong in ["nonsense", ""] {
      refused = move.send("agree={wrong}")
      expect refused.status() == 409 and refused.text_at("offer") == move.offer
    }

    expect move.send("agree={move.offer}&reschedule=true").status() == 400
    expect move.send("agree=&reschedule=true").status() == 400
    _ = book(move.bo, "bo", trip("rest", "2027-04-19"))
    kill_and_restart()
    expect move.send("agree={move.offer}").status() == 200
    expect departures(move.ann, "ann") == ["2027-04-05", "2027-05-10"]
  })
}

test "an agreed change goes ahead if it no longer affects other trips" {
  with_server(() => {
    move = pending_move()
    expect move.ann.delete(move.second_path).status() == 204
    moved = move.send("agree={move.offer}")
    expect moved.status() == 200 and moved.int_at("knock_ons.size") == 0
  })
}

test "an offer reserves nothing, and other refusals come first" {
  with_server(() => {
    move = pending_move()
    _ = book(move.bo, "bo", trip("rest", "2027-04-05"))
    expect move.send("agree={move.offer}").text_at("error") == "deputy_away"
    expect move.send("agree=nonsense").text_at("error") == "deputy_away"
  })
}

test "an offer for a change of policy doesn't cover a break that's booked afterward" {
  with_server(() => {
    (olga, ann, bo) = set_up_staff(spring)
    _ = book(ann, "ann", trip("rest", "2027-03-29"))
    five_weeks = station(interval_weeks: 5)
    first = olga.put("/stations/camp", five_weeks)
    expect first.status() == 409 and first.text_at("knock_ons.0.now.leaves") == "2027-04-05"

    _ = book(bo, "bo", trip("rest", "2027-03-29"))
    second = olga.put("/stations/camp?agree=" + first.text_at("offer"), five_weeks)
    expect second.status() == 409
    for i in 0..2 {
      expect second.text_at("knock_ons.{i}.now.leaves") == "2027-04-05"
    }

    expect olga.get("/policy").int_at("stations.camp.rest.interval_weeks") == 4
    expect olga.put("/stations/camp?agree=" + second.text_at("offer"), five_weeks).status() == 200
  })
}

test "when agreeing races with a deputy's booking of that week, no break is canceled" {
  with_server(() => {
    move = pending_move()
    statuses = simulate(only: [], () => tasks.map_index(2, i => {
      reply = if i == 0 {
        move.send("agree={move.offer}")
      } else {
        send_trip(move.bo, "bo", trip("rest", "2027-05-10"))
      }

      reply.status()
    }))

    saved = departures(move.ann, "ann")
    expect (statuses == [200, 409] and saved == ["2027-04-05", "2027-05-10"])
      or (statuses == [409, 201] and saved == ["2027-03-29", "2027-05-03"])
  })
}

// Each route that can affect other trips.
type Change = booking | move | contract | station | absence | flights | kind

type Week = Int where 5 <= it <= 25
type Interruption = deputy_rests(Week) | deputy_takes_leave(Week) | cancels_last_break
type Interruptions = List<Interruption> where it.size <= 4

// `path` is that of Ann's first break.
fn send_change(officer: TestClient, change: Change, path: Str, query: Str) -> Reply {
  match change {
    :booking => officer.post("/people/ann/trips{query}", trip("leave", "2027-03-22", "2027-03-28"))
    :move => officer.put("{path}{query}", new_dates("2027-04-12"))
    :contract => {
      added = transfer("2027-04-20", "camp", travel_days: 2)
      officer.put("/people/ann/contract{query}", contract(end: "2027-08-31", transfers: [added]))
    }
    :station => officer.put("/stations/camp{query}", station(interval_weeks: 5))
    :absence => officer.put("/absences/leave{query}", absence("restarts"))
    :flights => officer.put("/stations/camp/flights{query}", flights("2027-04-05", out: "canceled"))
    :kind => {
      leave = officer.get("/people/ann/trips").text_at("trips.0.id")
      officer.put("/people/ann/trips/{leave}/kind{query}", new_kind("medical"))
    }
  }
}

// Whether a deputy's week away is that of the moved break, or of the transfer.
fn rules_out(week: TripReply, change: Change) -> Bool {
  match change {
    :move => "{week.leaves}" == "2027-04-12"
    :contract => "{week.leaves}" == "2027-04-19"
    :booking | :station | :absence | :flights | :kind => false
  }
}

// Bo's bookings are refused in the weeks that are taken.
fn interrupt(officer: TestClient, interruption: Interruption) {
  _ = match interruption {
    :deputy_rests(week) => send_trip(officer, "bo", trip("rest", "{date_of(on(7 * week))}"))
    :deputy_takes_leave(week) => {
      body = trip("leave", "{date_of(on(7 * week))}", "{date_of(on(7 * week + 6))}")
      send_trip(officer, "bo", body)
    }
    :cancels_last_break => {
      trips = trips_of(officer, "ann")
      officer.delete("/people/ann/trips/{trips[trips.size - 1].id}")
    }
  }
}

// The change itself may give a trip another kind or rule, and that's no knock-on.
fn without_kind(trip: TripReply) -> TripReply { TripReply { ..trip, kind: "", count: :pauses } }

test "whatever happens after an offer, agreeing does just what it showed, or nothing" (
  change: Change,
  interruptions: Interruptions,
) {
  set_time_limit(5m)
  with_server(() => {
    (olga, ann, _) = set_up_deputies(half_year)
    _ = book(ann, "ann", trip("leave", "2027-03-08", "2027-03-14"))
    paths = ["2027-04-05", "2027-05-10", "2027-06-14", "2027-07-19", "2027-08-23"].map(
      date => book(ann, "ann", trip("rest", date))
    )

    refused = send_change(olga, change, paths[0], "")
    for interruption in interruptions { interrupt(olga, interruption) }
    before = trips_of(olga, "ann") + trips_of(olga, "bo")
    agreed = send_change(olga, change, paths[0], "?agree=" + refused.text_at("offer"))
    after = trips_of(olga, "ann") + trips_of(olga, "bo")

    if trips_of(olga, "bo").any(trip => rules_out(trip, change)) {
      expect agreed.text_at("error") == "deputy_away" and after == before
      return
    }

    if agreed.json_at("knock_ons") != refused.json_at("knock_ons")
        and agreed.int_at("knock_ons.size") > 0 {
      expect agreed.status() == 409 and after == before
      expect agreed.text_at("offer") != refused.text_at("offer")
      return
    }

    expect agreed.status() == if change is :booking { 201 } else { 200 }
    shown = knock_ons_in(refused)
    for was in before.filter(trip => change is not :move or not paths[0].ends_with(trip.id)) {
      expected: TripReply? = match shown.first_where(each => each.was.id == was.id) {
        some(knock_on) => knock_on.now
        none => was
      }

      now = after.first_where(trip => trip.id == was.id)
      expect now.map(trip => without_kind(trip)) == expected.map(trip => without_kind(trip))
    }
  })
}
