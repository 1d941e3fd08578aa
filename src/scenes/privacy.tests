// What staff can learn of each other's trips.
import server/scenarios { Reply, TestClient }
import ../replies { offer_for }
import ./bodies { absence, contract, half_year, new_dates, trip }
import ./steps {
  book, knock_ons_in, send_kind, send_trip, set_absence, set_contract, set_deputy, set_up_deputies,
  set_up_staff, with_server,
}

with scenarios

test "not even a deputy can look at a person's trips, or at what moving one would do" {
  with_server(() => {
    (_, ann, bo) = set_up_deputies(half_year)
    id = send_trip(ann, "ann", trip("rest", "2027-03-29")).text_at("trip.id")
    for page in ["trips", "calendar", "cycle", "eligible-dates"] {
      expect bo.get("/people/ann/{page}").status() == 404
    }

    for name in ["ann", "bo"] {
      expect bo.get("/people/{name}/trips/{id}/impact?leaves=2027-04-05").status() == 404
    }
  })
}

// Ann reads every page and runs into the week of 5 April in each way that she can, while Bo takes
// it off as this `kind` of trip. Returns all her replies, and then undoes the bookings. The
// library's `two_worlds` would do this, but it tries more dates than a test run has room for.
fn seen_by_ann(ann: TestClient, bo: TestClient, kind: Str?) -> List<Text> {
  var bos_id = "none"
  if kind is some(name) {
    week = trip(name, "2027-04-05", "2027-04-11")
    bos_id = send_trip(bo, "bo", week).text_at("trip.id")
  }

  var replies: List<Reply> =
    ["/policy", "/people", "/stations/camp/flights"].map(path => ann.get(path))
  for name in ["ann", "bo"] {
    for page in ["", "/trips", "/calendar", "/cycle", "/eligible-dates"] {
      replies.push(ann.get("/people/{name}{page}"))
    }

    path = "/people/{name}/trips/{bos_id}"
    replies.push(ann.get("{path}/impact?leaves=2027-04-12"))
    replies.push(ann.put(path, new_dates("2027-04-12")))
    for guess in ["rest", "leave", "medical"] { replies.push(send_kind(ann, path, guess)) }
    replies.push(ann.delete(path))
  }

  id = send_trip(ann, "ann", trip("rest", "2027-03-29")).text_at("trip.id")
  for date in ["2027-04-05", "2027-04-12", "2027-03-29"] {
    replies.push(ann.get("/people/ann/trips/{id}/impact?leaves={date}"))
    replies.push(ann.put("/people/ann/trips/{id}", new_dates(date)))
  }

  for query in ["", "?reschedule=true"] {
    replies.push(ann.post("/people/ann/trips{query}", trip("leave", "2027-03-08", "2027-03-14")))
  }

  replies.push(send_trip(ann, "ann", trip("leave", "2027-04-05", "2027-04-11")))
  for own in ["leave", "rest"] { replies.push(send_kind(ann, "/people/ann/trips/{id}", own)) }

  // Only the ids of her own trips may differ from one call to the next, and offers that hash them.
  var seen = replies.map(reply => "{reply.status()} {without_offer(reply)}")
  for own_id in cancel_all(ann) { seen = seen.map(text => text.replace(own_id, "ID")) }
  _ = cancel_all(bo)
  seen
}

// An offer is masked only if it can be worked out from the knock-ons that are left in the body.
fn without_offer(reply: Reply) -> Text {
  if not reply.body.contains(`"offer"`) { return reply.body }
  reply.body.replace(offer_for(knock_ons_in(reply)), "OFFER")
}

// Returns the trips' ids.
fn cancel_all(client: TestClient) -> List<Text> {
  path = "/people/{client.name}/trips"
  listed = client.get(path)
  ids = List.filled_by(listed.int_at("trips.size"), i => listed.text_at("trips.{i}.id"))
  for id in ids { expect client.delete("{path}/{id}").status() == 204 }
  ids
}

test "no reply tells a deputy's absence from another kind that does the same to their count" {
  with_server(() => {
    (olga, ann, bo) = set_up_staff(half_year)
    set_absence(olga, "medical", absence("pauses"))
    set_deputy(olga, "ann", "bo")
    on_leave = seen_by_ann(ann, bo, "leave")
    expect seen_by_ann(ann, bo, "medical") == on_leave
    expect seen_by_ann(ann, bo, none) != on_leave
  })
}

test "no reply tells anything of why a deputy is away, if they have no break left to stagger" {
  with_server(() => {
    (olga, ann, bo) = set_up_staff(half_year)
    short = contract(start: "2027-03-08", end: "2027-04-15")
    set_contract(olga, "bo", short)
    set_deputy(olga, "ann", "bo")
    on_leave = seen_by_ann(ann, bo, "leave")
    for kind in ["rest", "medical"] { expect seen_by_ann(ann, bo, kind) == on_leave }
  })
}

// SPEC.md asks for the staggering, which can't hide this. NOTES.md allows this one hint.
test "a projection can show whether a deputy's trip restarted their count" {
  with_server(() => {
    (olga, ann, bo) = set_up_staff(half_year)
    set_contract(olga, "ann", contract(start: "2027-03-08", end: "2027-08-31"))
    set_contract(olga, "bo", contract(start: "2027-03-02", end: "2027-08-31"))
    set_deputy(olga, "ann", "bo")
    _ = book(bo, "bo", trip("rest", "2027-04-05"))
    expect ann.get("/people/ann/cycle").text_at("projected.0.leaves") == "2027-04-12"

    _ = cancel_all(bo)
    _ = book(bo, "bo", trip("leave", "2027-04-05", "2027-04-11"))
    expect ann.get("/people/ann/cycle").text_at("projected.0.leaves") == "2027-04-19"
  })
}

test "no reply tells someone outside a person's team of their trip" {
  with_server(() => {
    (_, ann, bo) = set_up_staff(half_year)
    expect seen_by_ann(ann, bo, "rest") == seen_by_ann(ann, bo, none)
  })
}
