// Entering, changing, listing and deleting contracts.
import server/scenarios { day, wait }
import ./bodies { contract, half_year, transfer, trip }
import ./steps {
  add_account, book, departures, first_eligible, hire, leaving_dates, log_in, set_contract,
  set_up_agency, set_up_deputies, set_up_staff, trips_of, with_server,
}

with scenarios

test "an officer enters a contract with a transfer, and the calendar covers all of it" {
  with_server(() => {
    olga = set_up_agency()
    ann = hire(olga, "ann", half_year)
    to_town = transfer("2027-06-01", "town", travel_days: 2)
    set_contract(olga, "ann", contract(end: "2027-08-31", transfers: [to_town]))
    expect ann.get("/people/ann").text_at("contract.transfers.0.to") == "town"

    calendar = ann.get("/people/ann/calendar")
    expect calendar.json_at("days") == `{"on_site":182,"traveling":2,"away":0}`
    expect calendar.json_at("stretches.2")
      == `{"first":"2027-06-03","last":"2027-08-31","place":"on_site","station":"town"}`
  })
}

test "a contract that makes no sense is refused" {
  with_server(() => {
    olga = set_up_agency()
    _ = add_account(olga, "ann")
    too_late = transfer("2027-08-30", "camp", travel_days: 2)
    to_nowhere = transfer("2027-06-01", "moon", travel_days: 2)
    for (body, code) in [
      (contract(end: "2027-02-28"), "bad_contract"),
      (contract(end: "2038-08-31"), "bad_contract"),
      (contract(end: "2027-08-31", transfers: [too_late]), "bad_contract"),
      (contract(end: "2027-08-31", transfers: [to_nowhere]), "unknown_station"),
    ] {
      expect olga.put("/people/ann/contract", body).text_at("error") == code
    }

    far_off = contract(start: "9999-03-01", end: "9999-08-31")
    expect olga.put("/people/ann/contract", far_off).status() == 400
    expect olga.put("/people/nobody/contract", half_year).status() == 404
  })
}

test "a contract is seen only by its holder and by officers, and goes with its account" {
  with_server(() => {
    (olga, ann, bo) = set_up_staff(half_year)
    expect bo.get("/people/ann").status() == 404
    expect bo.get("/people").status() == 403
    expect ann.put("/people/ann/contract", half_year).status() == 403
    expect olga.get("/people").int_at("people.size") == 2

    expect olga.delete("/people/bo/contract").status() == 204
    expect olga.delete("/accounts/ann").status() == 204
    expect olga.get("/people").int_at("people.size") == 0
    expect add_account(olga, "ann").get("/people/ann").status() == 404
  })
}

test "ending a contract early cancels a break only with consent" {
  with_server(() => {
    olga = set_up_agency()
    _ = book(hire(olga, "ann", half_year), "ann", trip("rest", "2027-05-03"))
    shorter = contract(end: "2027-04-30")
    expect olga.put("/people/ann/contract", shorter).text_at("knock_ons.0.fate") == "canceled"
    expect departures(olga, "ann") == ["2027-05-03"]
    expect olga.put("/people/ann/contract?reschedule=true", shorter).status() == 200
    expect departures(olga, "ann").is_empty()
  })
}

test "a contract that leaves a past break unearned needs consent too" {
  with_server(() => {
    olga = set_up_agency()
    _ = book(hire(olga, "ann", half_year), "ann", trip("rest", "2027-03-29"))
    later = transfer("2027-04-20", "camp", travel_days: 2)
    set_contract(olga, "ann", contract(end: "2027-08-31", transfers: [later]))
    wait(day * 28)
    earlier = transfer("2027-03-20", "camp", travel_days: 2)
    earlier_transfer = contract(end: "2027-08-31", transfers: [earlier])
    for terms in [earlier_transfer, contract(start: "2027-03-02", end: "2027-08-31")] {
      refused = olga.put("/people/ann/contract", terms)
      expect refused.status() == 409 and refused.text_at("knock_ons.0.fate") == "unearned"
    }

    expect olga.put("/people/ann/contract?reschedule=true", earlier_transfer).status() == 200
    expect departures(olga, "ann") == ["2027-03-29"]

    // A renewal takes nothing more from the break, so it isn't reported again.
    renewal = contract(end: "2027-12-31", transfers: [earlier])
    set_contract(olga, "ann", renewal)
  })
}

test "the people who have contracts are listed a page at a time" {
  with_server(() => {
    (olga, _, _) = set_up_deputies()
    _ = hire(olga, "cy")
    _ = add_account(olga, "di")
    first = olga.get("/people?limit=2")
    expect first.int_at("people.size") == 2
    expect first.text_at("people.0.name") == "ann" and first.text_at("people.1.name") == "bo"

    second = olga.get("/people?limit=2&from=" + first.text_at("next"))
    expect second.int_at("people.size") == 1 and second.text_at("people.0.name") == "cy"
    expect second.json_at("next") == "null"
    for limit in [0, 201] { expect olga.get("/people?limit={limit}").status() == 400 }
  })
}

test "transfers are put in order, and take one day unless they say otherwise" {
  with_server(() => {
    (olga, ann, _) = set_up_deputies()
    out = transfer("2027-03-15", "town", count: "restarts")
    back = transfer("2027-05-10", "camp")
    reply = olga.put("/people/ann/contract", contract(transfers: [back, out]))
    expect reply.status() == 200
    expect leaving_dates(reply, "contract.transfers") == ["2027-03-15", "2027-05-10"]
    for i in 0..2 {
      expect reply.int_at("contract.transfers.{i}.travel_days") == 1
    }

    expect ann.get("/people/ann/calendar").json_at("days")
      == `{"on_site":120,"traveling":2,"away":0}`
    eligible = ann.get("/people/ann/eligible-dates")
    expect eligible.text_at("dates.0.leaves") == "2027-04-19"
    expect eligible.text_at("dates.0.station") == "town"
    expect eligible.text_at("dates.0.earned_on") == "2027-04-13"
  })
}

test "a contract can't end before someone who's away is back" {
  with_server(() => {
    (olga, ann, _) = set_up_deputies()
    _ = book(ann, "ann", trip("leave", "2027-03-08", "2027-03-14"))
    wait(day * 8)
    path = "/people/ann/contract?reschedule=true"
    refused = olga.put(path, contract(end: "2027-03-13"))
    expect refused.status() == 409 and refused.text_at("error") == "contradicts_history"
    expect refused.json_at("trip") == ann.get("/people/ann/trips").json_at("trips.0")
    expect ann.get("/people/ann").text_at("contract.end") == "2027-06-30"

    ended = olga.put(path, contract(end: "2027-03-14"))
    expect ended.status() == 200 and ended.json_at("knock_ons") == "[]"
  })
}

test "deleting a contract deletes its trips and pairings, and leaves the account" {
  with_server(() => {
    (olga, ann, bo) = set_up_deputies()
    _ = book(bo, "bo", trip("rest", "2027-03-29"))
    expect first_eligible(ann, "ann") == "2027-04-05"

    expect olga.delete("/people/bo/contract").status() == 204
    expect ann.get("/people/ann").json_at("deputy") == "null"
    expect first_eligible(ann, "ann") == "2027-03-29"
    expect log_in("bo").get("/people/bo/trips").status() == 404

    set_contract(olga, "bo", contract())
    expect trips_of(bo, "bo").is_empty() and bo.get("/people/bo").json_at("deputy_for") == "[]"
  })
}
