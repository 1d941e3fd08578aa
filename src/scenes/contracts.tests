// Entering, changing, listing and deleting contracts.
import server/scenarios { day, wait }
import ./bodies { Transfer, contract, trip }
import ./steps {
  add_account, book, first_eligible, hire, leaving_dates, log_in, set_contract, set_up_deputies,
  trips_of, with_server,
}

with scenarios

test "the people who have contracts are listed a page at a time" {
  with_server(() => {
    (olga, _, _) = set_up_deputies()
    _ = hire(olga, "cy")
    _ = add_account(olga, "di")
    first = olga.get("/people?limit=2")
    expect first.int_at("people.size") == 2
    expect first.text_at("people.0.name") == "ann" and first.text_at("people.1.name") == "bo"

    second = olga.get("/people?limit=2&from=" + first.text_at("next"))
    expect second.int_at("people.size") == 1 and second.text_at("people.0.name") == "cy"
    expect second.json_at("next") == "null"
    for limit in [0, 201] { expect olga.get("/people?limit={limit}").status() == 400 }
  })
}

test "transfers are put in order, and take one day unless they say otherwise" {
  with_server(() => {
    (olga, ann, _) = set_up_deputies()
    out = Transfer { leaves: "2027-03-15", to: "town", count: "restarts" }
    back = Transfer { leaves: "2027-05-10", to: "camp", count: "pauses" }
    reply = olga.put("/people/ann/contract", contract(transfers: [back, out]))
    expect reply.status() == 200
    expect leaving_dates(reply, "contract.transfers") == ["2027-03-15", "2027-05-10"]
    for i in 0..2 {
      expect reply.int_at("contract.transfers.{i}.travel_days") == 1
    }

    expect ann.get("/people/ann/calendar").json_at("days")
      == `{"on_site":120,"traveling":2,"away":0}`
    eligible = ann.get("/people/ann/eligible-dates")
    expect eligible.text_at("dates.0.leaves") == "2027-04-19"
    expect eligible.text_at("dates.0.station") == "town"
    expect eligible.text_at("dates.0.earned_on") == "2027-04-13"
  })
}

test "a contract can't end before someone who's away is back" {
  with_server(() => {
    (olga, ann, _) = set_up_deputies()
    _ = book(ann, "ann", trip("leave", "2027-03-08", "2027-03-14"))
    wait(day * 8)
    path = "/people/ann/contract?reschedule=true"
    refused = olga.put(path, contract(end: "2027-03-13"))
    expect refused.status() == 409 and refused.text_at("error") == "contradicts_history"
    expect refused.json_at("trip") == ann.get("/people/ann/trips").json_at("trips.0")
    expect ann.get("/people/ann").text_at("contract.end") == "2027-06-30"

    ended = olga.put(path, contract(end: "2027-03-14"))
    expect ended.status() == 200 and ended.json_at("knock_ons") == "[]"
  })
}

test "deleting a contract deletes its trips and pairings, and leaves the account" {
  with_server(() => {
    (olga, ann, bo) = set_up_deputies()
    _ = book(bo, "bo", trip("rest", "2027-03-29"))
    expect first_eligible(ann, "ann") == "2027-04-05"

    expect olga.delete("/people/bo/contract").status() == 204
    expect ann.get("/people/ann").json_at("deputy") == "null"
    expect first_eligible(ann, "ann") == "2027-03-29"
    expect log_in("bo").get("/people/bo/trips").status() == 404

    set_contract(olga, "bo", contract())
    expect trips_of(bo, "bo").is_empty() and bo.get("/people/bo").json_at("deputy_for") == "[]"
  })
}
