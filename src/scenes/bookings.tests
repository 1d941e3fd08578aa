// Booking a trip.
import server/scenarios
import ./bodies { trip }
import ./steps { departures, set_up_deputies, with_server }

with scenarios

test "a booking that's sent twice is made twice, unless it has an idempotency key" {
  with_server(() => {
    (_, ann, bo) = set_up_deputies()
    keyed = ann.with_header("idempotency-key", "first break")
    anns = List.filled_by(2, _ => {
      keyed.post("/people/ann/trips?reschedule=true", trip("rest", "2027-03-29"))
    })

    expect anns.all(reply => reply.status() == 201)
    expect anns[0].json_at("trip") == anns[1].json_at("trip")
    expect departures(ann, "ann") == ["2027-03-29"]

    for knock_ons in [0, 1] {
      reply = bo.post("/people/bo/trips?reschedule=true", trip("rest", "2027-04-05"))
      expect reply.status() == 201 and reply.int_at("knock_ons.size") == knock_ons
    }

    expect departures(bo, "bo") == ["2027-04-05", "2027-05-10"]
  })
}
