// Cycles, projected breaks and eligible dates.
import server/scenarios { day, wait }
import ./bodies { contract, half_year, trip }
import ./steps {
  book, hire, leaving_dates, set_contract, set_deputy, set_up_agency, set_up_deputies, set_up_staff,
  with_server,
}

with scenarios

test "deputies see staggered cycles, and a booking takes precedence over a projection" {
  with_server(() => {
    (olga, ann, bo) = set_up_staff(half_year)
    set_deputy(olga, "bo", "ann")
    wait(day * 3)
    cycle = ann.get("/people/ann/cycle")
    expect cycle.int_at("days_on_site") == 3 and cycle.int_at("days_needed") == 28
    expect leaving_dates(cycle, "projected")
      == ["2027-03-29", "2027-05-03", "2027-06-07", "2027-07-12", "2027-08-16"]
    expect bo.get("/people/bo/cycle").text_at("projected.0.leaves") == "2027-04-05"

    _ = book(bo, "bo", trip("rest", "2027-03-29"))
    expect ann.get("/people/ann/cycle").text_at("projected.0.leaves") == "2027-04-05"
    expect ann.get("/people/ann/cycle").text_at("projected.0.earned_on") == "2027-03-29"
    expect leaving_dates(bo.get("/people/bo/cycle"), "booked") == ["2027-03-29"]
  })
}

test "a contract that hasn't begun is projected, and one that's over has nothing left" {
  with_server(() => {
    olga = set_up_agency()
    ann = hire(olga, "ann", half_year)
    for (year, breaks) in [("2028", 5), ("2026", 0)] {
      set_contract(olga, "ann", contract(start: "{year}-03-01", end: "{year}-08-31"))
      cycle = ann.get("/people/ann/cycle")
      expect cycle.json_at("days_on_site") == "null" and cycle.int_at("projected.size") == breaks
    }
  })
}

test "eligible dates leave out a deputy's trips, and dates that would cost a booked break" {
  with_server(() => {
    (_, ann, bo) = set_up_deputies(half_year)
    _ = book(bo, "bo", trip("rest", "2027-04-05"))
    _ = book(ann, "ann", trip("rest", "2027-05-17"))
    expect leaving_dates(ann.get("/people/ann/eligible-dates?to=2027-06-21"), "dates")
      == ["2027-03-29", "2027-04-12", "2027-06-21"]
    expect leaving_dates(ann.get("/people/ann/eligible-dates?from=2027-08-17"), "dates")
      == ["2027-08-23"]
  })
}

test "a period for eligible dates may be backward, or begin in the past" {
  with_server(() => {
    (_, ann, _) = set_up_deputies()
    backward = ann.get("/people/ann/eligible-dates?from=2027-05-01&to=2027-04-01")
    expect backward.status() == 200 and backward.json_at("dates") == "[]"

    early = ann.get("/people/ann/eligible-dates?from=2027-01-01&to=2027-03-29")
    expect leaving_dates(early, "dates") == ["2027-03-29"]
    expect early.text_at("dates.0.flies_back") == "2027-04-04"
  })
}
