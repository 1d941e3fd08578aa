// Booking a trip.
import server/scenarios
import ./bodies { half_year, trip }
import ./steps { departures, send_trip, set_up_deputies, with_server }

with scenarios

test "staff book a break once it's earned, and are told why not" {
  with_server(() => {
    (_, ann, bo) = set_up_deputies(half_year)
    expect send_trip(ann, "ann", trip("rest", "2027-03-22")).int_at("days_on_site") == 21
    expect send_trip(ann, "ann", trip("rest", "2027-03-29")).text_at("trip.flies_back")
      == "2027-04-04"
    expect send_trip(bo, "bo", trip("rest", "2027-03-29")).text_at("partner") == "ann"
    expect send_trip(bo, "ann", trip("rest", "2027-05-03")).status() == 404

    for (body, code) in [
      (trip("leave", "2027-04-06", "2027-04-11"), "no_flight_out"),
      (trip("leave", "2027-04-05", "2027-04-10"), "no_flight_back"),
      (trip("leave", "2027-04-05", "2027-04-04"), "back_too_soon"),
      (trip("rest", "2027-03-22", "2027-03-28"), "unearned"),
      (trip("rest", "2027-05-03", "2027-05-16"), "too_long"),
      (trip("leave", "2027-08-30", "2027-09-05"), "outside_contract"),
      (trip("leave", "2027-03-01", "2027-03-07"), "already_begun"),
      (trip("cruise", "2027-04-05", "2027-04-11"), "unknown_kind"),
      (trip("leave", "2027-04-05"), "no_return"),
    ] {
      expect send_trip(ann, "ann", body).text_at("error") == code
    }

    expect send_trip(ann, "ann", trip("leave", "2027-04-05", "2027-04-18")).text_at("trip.count")
      == "restarts"
    expect ann.get("/people/ann/calendar").json_at("days")
      == `{"on_site":163,"traveling":4,"away":17}`
  })
}

test "a booking that's sent twice is made twice, unless it has an idempotency key" {
  with_server(() => {
    (_, ann, bo) = set_up_deputies()
    keyed = ann.with_header("idempotency-key", "first break")
    anns = List.filled_by(2, _ => {
      keyed.post("/people/ann/trips?reschedule=true", trip("rest", "2027-03-29"))
    })

    expect anns.all(reply => reply.status() == 201)
    expect anns[0].json_at("trip") == anns[1].json_at("trip")
    expect departures(ann, "ann") == ["2027-03-29"]

    for knock_ons in [0, 1] {
      reply = bo.post("/people/bo/trips?reschedule=true", trip("rest", "2027-04-05"))
      expect reply.status() == 201 and reply.int_at("knock_ons.size") == knock_ons
    }

    expect departures(bo, "bo") == ["2027-04-05", "2027-05-10"]
  })
}
