import ./samples { at_camp, camp, leave, on, partner, rest, schedule_of, transfer }
import ./policy { RestRule, Station }
import ./travel_rules { Shortfall }

// Three breaks, each on the first day that it's earned. One more week's delay fits the contract.
fn tight_cycle() -> Schedule {
  schedule_of(at_camp(112), [rest("a", 28), rest("b", 63), rest("c", 98)])
}

fn fates(proposal: Proposal) -> List<(Text, Fate)> {
  proposal.knock_ons.map(knock_on => (knock_on.trip.id, knock_on.fate))
}

test "a trip that disturbs nothing needs no consent" {
  proposal = book(Schedule(at_camp(100)), rest("a", 28), [], on(0))
  expect proposal.accept(false).trips == [rest("a", 28)]
}

test "moving a break later pushes the later ones, but only with consent" {
  proposal = book(tight_cycle(), rest("a", 35), [], on(0))
  expect fates(proposal) == [("b", :moved(rest("b", 70))), ("c", :moved(rest("c", 105)))]
  expect proposal.accept(false) fails NeedsConsent { .. }
  expect proposal.accept(true).trips == [rest("a", 35), rest("b", 70), rest("c", 105)]
}

test "a break that's pushed goes around a partner, or is canceled at the contract's end" {
  proposal = book(tight_cycle(), rest("a", 35), [partner("bo", [leave("x", 70)])], on(0))
  expect fates(proposal) == [("b", :moved(rest("b", 77))), ("c", :canceled)]
}

test "a break may be moved onto the next one's dates" {
  proposal = book(tight_cycle(), rest("a", 63), [], on(0))
  expect fates(proposal) == [("b", :moved(rest("b", 98))), ("c", :canceled)]
}

test "a break with days to spare stays where it is" {
  before = schedule_of(at_camp(112), [rest("a", 28), rest("b", 70)])
  expect fates(book(before, rest("a", 35), [], on(0))).is_empty()
}

test "leave delays the breaks after it" {
  expect fates(book(tight_cycle(), leave("x", 77), [], on(0))) == [("c", :moved(rest("c", 105)))]
  expect fates(book(tight_cycle(), leave("x", 77, :restarts), [], on(0))) == [("c", :canceled)]
}

test "the trip that's asked for has to keep the rules itself" {
  expect book(tight_cycle(), rest("b", 56), [], on(0)) fails Refusal.breach(:unearned(Shortfall {
    days_on_site: 21,
    days_needed: 28,
  }))

  expect book(
    tight_cycle(),
    rest("a", 35),
    [partner("bo", [leave("x", 35)])],
    on(0),
  ) fails Refusal.clash(_)

  on_leave = schedule_of(at_camp(100), [leave("x", 35)])
  expect book(on_leave, rest("a", 35), [], on(0)) fails Refusal.no_room(:overlaps(_))
}

test "a late return is recorded on any day, and pushes the later breaks" {
  stranded = Trip { ..rest("a", 28), flies_back: on(37) }
  expect fates(book(tight_cycle(), stranded, [], on(36)))
    == [("b", :moved(rest("b", 70))), ("c", :moved(rest("c", 105)))]
}

test "a correction that leaves a break already taken unearned is reported" {
  expect fates(book(tight_cycle(), leave("x", 8), [], on(40))) == [("a", :unearned)]
  expect book(Schedule(at_camp(100)), rest("a", 21), [], on(40)) fails Refusal.breach(:unearned(_))
}

test "a break that's recorded in place of an absence has to be earned, even on the same dates" {
  before = schedule_of(at_camp(100), [leave("x", 7), leave("y", 35)])
  expect book(before, rest("x", 7), [], on(50)) fails Refusal.breach(:unearned(_))
  expect book(before, rest("y", 35), [], on(50)).accept(false).trips
    == [leave("x", 7), rest("y", 35)]
}

test "a shorter contract cancels what no longer fits, but can't undo a trip that has begun" {
  trips = tight_cycle().trips
  expect fates(replan(at_camp(104), trips, [], on(0))) == [("c", :canceled)]
  expect replan(at_camp(104), trips, [], on(98)) fails Refusal.contradicts(_)
}

test "a transfer pushes the breaks after it, and can't share a day with a partner's trip" {
  var contract = at_camp(112)
  expect contract.add_transfer(transfer(64, camp))
  trips = tight_cycle().trips
  expect fates(replan(contract, trips, [], on(0)))
    == [("b", :moved(rest("b", 70))), ("c", :moved(rest("c", 105)))]
  expect replan(contract, trips, [partner("bo", [leave("x", 63)])], on(0)) fails Refusal.clash(_)
}

test "a new timetable moves the coming trips to its flights" {
  var contract = at_camp(112)
  contract.set_stations(_ => Station { ..camp, flights_out: [:tue], flights_back: [:mon] })
  proposal = replan(contract, [leave("x", 0), leave("y", 14), rest("a", 42)], [], on(0))
  expect fates(proposal) == [("y", :moved(leave("y", 15))), ("a", :moved(rest("a", 43)))]
}

test "a trip that has lost today's flight is pushed, and one that left today isn't" {
  var contract = at_camp(112)
  contract.set_stations(_ => Station { ..camp, flights_out: [:tue], flights_back: [:mon] })
  expect fates(replan(contract, [leave("x", 7)], [], on(7))).is_empty()
  expect fates(replan(contract, [leave("x", 7)], [], on(7), lost_todays_flight: true))
    == [("x", :moved(leave("x", 8)))]
}

test "a pushed break grows with its station's, unless it was given a return" {
  var contract = at_camp(112)
  contract.set_stations(_ => Station {
    ..camp,
    rest: RestRule { interval_weeks: 5, break_days: 10 },
  })

  for (trip, flies_back) in [(rest("a", 28), 48), (Trip { ..rest("a", 28), days_asked: 5 }, 41)] {
    expect fates(replan(contract, [trip], [], on(0)))
      == [("a", :moved(Trip { ..trip, leaves: on(35), flies_back: on(flies_back) }))]
  }
}

test "a short break doesn't overtake a long one that's pushed past it" {
  var contract = at_camp(200)
  contract.set_stations(_ => Station { ..camp, flights_back: [:tue, :sun] })
  short = Trip { ..rest("c", 98), flies_back: on(99), days_asked: 0 }
  before = schedule_of(contract, [rest("a", 28), rest("b", 63), short])
  after = book(before, rest("a", 63), [partner("bo", [leave("x", 100)])], on(0)).accept(true)
  expect after.trips.map(trip => (trip.id, trip.leaves))
    == [("a", on(63)), ("b", on(112)), ("c", on(147))]
}
