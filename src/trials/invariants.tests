// What has to hold after any change, whatever it was.
import server/saved_state
import ../days { Day, date_of }
import ../model { Plan, flies }
import ../samples { on }
import ../state { State, officer_role }
import ./team { horizon, partners_in, plans_in, station, under_policy }

pub fn expect_invariants(before: State, after: State, today: Day) {
  plans = plans_in(after)
  expect plans == under_policy(after, plans, today)
  expect_rules_hold(plans, today)
  expect_no_return_is_lost(before, after, today)
  expect_no_added_flight_is_missed(before, after, today)
  expect_store_takes(before, after, today)
}

pub fn expect_rules_hold(plans: [Plan], today: Day) {
  for who, plan in plans {
    partners = partners_in(plans, who)
    for trip in plan.trips {
      expect trip.leaves <= today or plan.without(trip.id).allows(trip, partners)
    }

    for day in today..=on(horizon) {
      expect not (plan.is_off(day) and partners.any(partner => partner.is_off(day)))
    }
  }
}

// Nobody is due back after today on a flight that it stopped.
fn expect_no_return_is_lost(before: State, after: State, today: Day) {
  for plan in plans_in(after) {
    for trip in plan.trips.filter(each => each.flies_back > today) {
      id = plan.posting(trip.leaves)?.station_name else panic("it's in the contract")
      expect flies(station(after, id), :back, trip.flies_back)
        or not flies(station(before, id), :back, trip.flies_back)
    }
  }
}

// No coming trip that has had its days waits past a flight that it added.
fn expect_no_added_flight_is_missed(before: State, after: State, today: Day) {
  for plan in plans_in(after) {
    for trip in plan.trips.filter(each => each.leaves > today) {
      id = plan.posting(trip.leaves)?.station_name else panic("it's in the contract")
      (was, now) = (station(before, id), station(after, id))
      days = trip.days_asked else now.rest?.break_days else panic("it's a full break")
      for day in trip.leaves + trip.travel_days + days..trip.flies_back {
        expect flies(was, :back, day) or not flies(now, :back, day)
      }
    }
  }
}

// The checks on each write mustn't refuse a fair change.
fn expect_store_takes(before: State, after: State, today: Day) {
  var tx = saved_state.fake_tx("olga", date_of(today).start_of_day(), officer_role)
  saved_state.run_rules(before, after, edit tx)
  expect tx.broken_rule is none
}
