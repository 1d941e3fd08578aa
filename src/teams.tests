// Eligible dates and projections, after a run of random changes.
import ./model { Plan }
import ./policy { AbsenceRule }
import ./samples { on, schedule_of }
import ./schedule { Purpose }
import ./trials/invariants { expect_rules_hold }
import ./trials/runs { play }
import ./trials/team { horizon, names, partners_in, plans_in, save }

fn free_breaks(plans: [Plan], who: Int, today: Day) -> List<Trip> {
  partners = partners_in(plans, who)
  List
    .filled_by(horizon, i => today + 1 + i)
    .filter_map(day => plans[who].free_break(day, partners))
}

test "bookings keep the rules, and the eligible dates are exactly those that the model allows" (
  seed: u64,
) {
  set_time_limit(120s)
  (state, today) = play(seed)
  plans = plans_in(state)
  for who, name in names {
    eligible = eligible_breaks(state, name, today + 1, on(horizon))
    expect eligible.map(each => each.trip) == free_breaks(plans, who, today)
  }
}

test "all the projected breaks can be booked together, and leave room for no more" (seed: u64) {
  set_time_limit(120s)
  (state, today) = play(seed)
  var plans = plans_in(state)
  for who, name in names {
    for i, each in projected_breaks(state, name, state.person(name).schedule, today) {
      Projected { trip, earned_on } = each
      expect trip.leaves > today and plans[who].full_break(trip.leaves) == trip
      plans[who].trips.push(Trip { ..trip, id: "projected {i}" })

      posting = plans[who].posting(trip.leaves) else panic("it's in the contract")
      expect plans[who].has_earned(earned_on) and earned_on <= trip.leaves
      expect earned_on == posting.first + posting.travel_days
        or not plans[who].has_earned(earned_on - 1)
    }
  }

  expect_rules_hold(plans, today)
  for who in 0..3 { expect free_breaks(plans, who, today).is_empty() }
}

// Returns a trip of another kind and id, which does the same to the count.
fn disguised(trip: Trip) -> Trip {
  purpose: Purpose = if trip.is_rest() {
    :rest
  } else {
    :absence("medical", AbsenceRule { count: trip.effect() })
  }

  Trip { ..trip, id: "other {trip.id}", purpose, days_asked: trip.days_away() }
}

test "a projection doesn't depend on which kinds of absence the rest of the team take" (seed: u64) {
  set_time_limit(120s)
  (state, today) = play(seed)
  for asker in names {
    var changed = copy state
    for name in names.filter(each => each != asker) {
      schedule = state.person(name).schedule
      save(
        edit changed,
        name,
        schedule_of(schedule.contract, schedule.trips.map(trip => disguised(trip))),
      )
    }

    own = state.person(asker).schedule
    expect projected_breaks(changed, asker, own, today)
      == projected_breaks(state, asker, own, today)
  }
}
