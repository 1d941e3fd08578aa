// Moving and canceling a trip that hasn't begun, and asking what a move would do.
import server/scenarios
import ./bodies { half_year, new_dates, spring, station, trip }
import ./steps {
  book, departures, hire, kill_and_restart, leaving_dates, set_station, set_up_agency, set_up_staff,
  summaries, with_server,
}

with scenarios

test "a move that affects a later break is refused until the caller agrees" {
  with_server(() => {
    ann = hire(set_up_agency(), "ann", half_year)
    path = book(ann, "ann", trip("rest", "2027-03-29"))
    _ = book(ann, "ann", trip("rest", "2027-05-03"))

    refused = ann.put(path, new_dates("2027-04-05"))
    expect refused.status() == 409 and refused.text_at("knock_ons.0.now.leaves") == "2027-05-10"
    expect departures(ann, "ann") == ["2027-03-29", "2027-05-03"]

    moved = ann.put("{path}?reschedule=true", new_dates("2027-04-05"))
    expect moved.json_at("knock_ons") == refused.json_at("knock_ons")
    expect departures(ann, "ann") == ["2027-04-05", "2027-05-10"]

    expect ann.delete(path).status() == 204
    expect ann.delete(path).status() == 404
    expect departures(ann, "ann") == ["2027-05-10"]
  })
}

test "staff can't move a coming trip into the past, or ask what that would do" {
  with_server(() => {
    ann = hire(set_up_agency(), "ann", half_year)
    path = book(ann, "ann", trip("leave", "2027-03-08", "2027-03-14"))
    expect ann.put(path, new_dates("2027-03-01")).status() == 403
    expect ann.get("{path}/impact?leaves=2027-03-01").status() == 403
  })
}

test "the impact of a move is shown without making it" {
  with_server(() => {
    ann = hire(set_up_agency(), "ann", half_year)
    path = book(ann, "ann", trip("rest", "2027-03-29"))
    _ = book(ann, "ann", trip("rest", "2027-05-03"))

    impact = ann.get("{path}/impact?leaves=2027-04-12")
    expect impact.text_at("knock_ons.0.now.leaves") == "2027-05-17"
    expect leaving_dates(impact, "projected_before") == ["2027-06-07", "2027-07-12", "2027-08-16"]
    expect leaving_dates(impact, "projected_after") == ["2027-06-21", "2027-07-26"]
    expect ann.get("{path}/impact?leaves=2027-04-13").text_at("error") == "no_flight_out"
    expect departures(ann, "ann") == ["2027-03-29", "2027-05-03"]
  })
}

test "leave doesn't grow by the days that it once had to wait for a flight" {
  with_server(() => {
    olga = set_up_agency()
    ann = hire(olga, "ann", spring)
    set_station(olga, "camp", station(flights_out: ["mon", "thu"]))
    path = book(ann, "ann", trip("leave", "2027-03-11", "2027-03-14"))
    expect ann.put(path, new_dates("2027-03-08")).status() == 200
    expect summaries(ann, "ann")[0] == "2027-03-08 to 2027-03-14, 5 away, pauses"
    kill_and_restart()
    expect ann.put(path, new_dates("2027-03-11")).status() == 200
    expect summaries(ann, "ann")[0] == "2027-03-11 to 2027-03-14, 2 away, pauses"

    expect olga.put("/stations/camp?reschedule=true", station()).status() == 200
    expect summaries(ann, "ann")[0] == "2027-03-15 to 2027-03-21, 5 away, pauses"
    expect olga.put("/stations/camp?reschedule=true", station(flights_out: ["thu"])).status() == 200
    expect summaries(ann, "ann")[0] == "2027-03-18 to 2027-03-21, 2 away, pauses"
  })
}

test "a break that was never given a return is a full one wherever it's moved" {
  with_server(() => {
    (olga, ann, bo) = set_up_staff(spring)
    anns = book(ann, "ann", trip("rest", "2027-03-29"))
    bos = book(bo, "bo", trip("rest", "2027-03-29", "2027-04-04"))
    set_station(olga, "camp", station(break_days: 10))
    expect ann.put(anns, new_dates("2027-04-05")).text_at("trip.flies_back") == "2027-04-18"
    expect bo.put(bos, new_dates("2027-04-05")).text_at("trip.flies_back") == "2027-04-11"

    // Once a move has given it one, it keeps to that length.
    expect ann.put(anns, new_dates("2027-04-05", "2027-04-11")).status() == 200
    expect ann.put(anns, new_dates("2027-04-12")).text_at("trip.flies_back") == "2027-04-18"
  })
}

test "a move and its impact take no kind" {
  with_server(() => {
    (_, ann, _) = set_up_staff()
    path = book(ann, "ann", trip("leave", "2027-03-08", "2027-03-14"))
    expect ann.put(path, `{"leaves":"2027-03-15","kind":"medical"}`).status() == 400
    expect ann.get("{path}/impact?leaves=2027-03-15&kind=medical").text_at("trip.kind") == "leave"
  })
}

test "whatever fails, a move and its knock-ons are saved together, and kept once confirmed" {
  set_time_limit(120s)
  with_server(() => {
    ann = hire(set_up_agency(), "ann", half_year)
    path = book(ann, "ann", trip("rest", "2027-03-29"))
    _ = book(ann, "ann", trip("rest", "2027-05-03"))

    mover = ann.with_header("idempotency-key", "move")
    reply = simulate(() => mover.put("{path}?reschedule=true", new_dates("2027-04-05")))
    kill_and_restart()
    saved = departures(ann, "ann")
    expect saved == ["2027-04-05", "2027-05-10"]
      or (saved == ["2027-03-29", "2027-05-03"] and reply.end is not :status(200))

    // Someone who got no reply tries again, and is still told what moved.
    retry = mover.put("{path}?reschedule=true", new_dates("2027-04-05"))
    expect retry.text_at("knock_ons.0.now.leaves") == "2027-05-10"
  })
}
