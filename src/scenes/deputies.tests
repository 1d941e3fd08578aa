// Pairing people, and keeping them from being off site together.
import tasks
import server/scenarios { day, wait }
import ./bodies { contract, half_year, transfer, trip }
import ./steps {
  book, hire, send_deputy, send_trip, set_contract, set_deputy, set_up_agency, set_up_deputies,
  set_up_staff, with_server,
}

with scenarios

test "an officer pairs people, unless both would be traveling on one day" {
  with_server(() => {
    (olga, ann, bo) = set_up_staff(half_year)
    expect send_deputy(ann, "ann", "bo").status() == 403
    for deputy in ["ann", "nobody"] { expect send_deputy(olga, "ann", deputy).status() == 400 }
    set_deputy(olga, "ann", "bo")
    expect bo.get("/people/bo").json_at("deputy_for") == `["ann"]`

    anns = contract(end: "2027-08-31", transfers: [transfer("2027-06-01", "camp", travel_days: 2)])
    bos = contract(end: "2027-08-31", transfers: [transfer("2027-06-02", "camp", travel_days: 2)])
    set_contract(olga, "ann", anns)
    expect ann.get("/people/ann").text_at("deputy") == "bo"
    refused = olga.put("/people/bo/contract", bos)
    expect refused.text_at("error") == "deputy_away" and refused.text_at("date") == "2027-06-02"

    expect olga.delete("/people/ann/deputy").status() == 204
    set_contract(olga, "bo", bos)
    expect send_deputy(olga, "ann", "bo").status() == 409
    expect ann.get("/people/ann").json_at("deputy") == "null"
  })
}

test "a new pairing ignores days that are past, but a new record can't share a deputy's" {
  with_server(() => {
    olga = set_up_agency()
    for name in ["ann", "bo"] {
      week = trip("leave", "2027-03-08", "2027-03-14")
      _ = book(hire(olga, name, half_year), name, week)
    }

    wait(day * 13)
    expect send_deputy(olga, "ann", "bo").text_at("date") == "2027-03-14"
    wait(day)
    set_deputy(olga, "ann", "bo")

    errand = trip("leave", "2027-03-02", "2027-03-03")
    _ = book(olga, "ann", errand)
    expect send_trip(olga, "bo", errand).text_at("error") == "deputy_away"
  })
}

test "a transfer that's entered late can't share a day with a deputy's trip" {
  with_server(() => {
    (olga, ann, _) = set_up_deputies(half_year)
    _ = book(ann, "ann", trip("leave", "2027-03-08", "2027-03-14"))
    wait(day * 20)
    past = transfer("2027-03-07", "camp", travel_days: 2)
    late = contract(end: "2027-08-31", transfers: [past])
    refused = olga.put("/people/bo/contract", late)
    expect refused.status() == 409
    expect refused.text_at("error") == "deputy_away" and refused.text_at("date") == "2027-03-08"

    // A day that they shared while they weren't paired doesn't stop a renewal.
    expect olga.delete("/people/ann/deputy").status() == 204
    set_contract(olga, "bo", late)
    set_deputy(olga, "ann", "bo")
    set_contract(olga, "bo", contract(end: "2027-12-31", transfers: [past]))
  })
}

test "when deputies ask for the same week at once, only one gets it" {
  with_server(() => {
    olga = set_up_agency()
    clients = [hire(olga, "ann", half_year), hire(olga, "bo", half_year)]
    set_deputy(olga, "ann", "bo")
    week = trip("rest", "2027-03-29")
    statuses = simulate(only: [], () => {
      tasks.map_index(2, i => send_trip(clients[i], clients[i].name, week).status())
    })

    expect statuses.sorted() == [201, 409]
  })
}

test "when a pairing races with two bookings of one week, one of the three is refused" {
  with_server(() => {
    olga = set_up_agency()
    clients = [hire(olga, "ann", half_year), hire(olga, "bo", half_year)]
    replies = simulate(only: [], () => tasks.map_index(3, i => {
      if i == 2 {
        send_deputy(olga, "ann", "bo")
      } else {
        send_trip(clients[i], clients[i].name, trip("rest", "2027-03-29"))
      }
    }))

    expect replies.count(reply => reply.status() == 409) == 1
    expect replies.count(reply => reply.status() < 300) == 2
  })
}
