import random { Rng }
import ./contract { Contract }
import ./count { count_on }
import ./policy { FlightDays, RestRule, Weekday }
import ./samples { on, rest, schedule_of }
import ./schedule { Trip }
import ./trials/comparisons { Fitting, expect_fitted, try_flights, try_station }
import ./trials/draws { any_flight_change, any_flights, any_station, busy_team, sparse_team }
import ./trials/invariants { expect_invariants }
import ./trials/runs { disrupt_busy_team, play }
import ./trials/team { names, partners_in, plans_in, save, station, station_names, under_policy }

test "ending a station's breaks changes nobody's count for today or an earlier day" (seed: u64) {
  set_time_limit(120s)
  (played, first_day) = play(seed)
  var state = copy played

  // Each station is sent twice, on different days.
  for step, id in station_names + station_names {
    (before, today) = (copy state, first_day + 3 * step)
    _ = set_station(edit state, id, Station { ..station(state, id), rest: none }, today)
    for name in names {
      (was, now) = (before.person(name).schedule, state.person(name).schedule)
      for day in was.contract.start()..=min(today, was.contract.end()) {
        expect count_on(now, day) == count_on(was, day)
      }
    }
  }
}

test "when a longer interval pushes a busy team's breaks, none gives way to a partner's" (
  seed: u64,
) {
  set_time_limit(120s)
  var rng = random.new(seed)
  var state = busy_team(edit rng)
  camp = station(state, "camp")
  rule = camp.rest else panic("a busy team has breaks")
  longer = Station { ..camp, rest: RestRule { ..rule, interval_weeks: rule.interval_weeks + 1 } }
  try_station(edit state, "camp", longer, on(-1))
}

// Makes the breaks far longer, or closes the way out for weeks, so that most trips are pushed.
fn upset(edit rng: Rng, edit state: State) -> KnockOnsByName {
  if rng.below(4) == 0 {
    closure = FlightChange { first: on(0), last: on(10 + rng.below(40)), out: :canceled }
    return set_flights(edit state, "camp", closure, on(-1))
  }

  rule = RestRule { interval_weeks: 2 + rng.below(2), break_days: 5 + rng.below(25) }
  longer = Station { ..station(state, "camp"), rest: rule }
  set_station(edit state, "camp", longer, on(-1))
}

fn expect_upset_spares_breaks(edit rng: Rng) {
  var state = sparse_team(edit rng)
  before = copy state
  knock_ons = upset(edit rng, edit state)
  expect_invariants(before, state, on(-1))
  (was, now) = (plans_in(before), plans_in(state))
  for who, draft in under_policy(state, was, on(-1)) {
    // A pushed trip passes over no free date, but for those that a partner's break has lost.
    held = partners_in(was, who)
      .flat_map(plan => plan.trips)
      .filter(trip => trip.is_rest() and now[who].is_on_site_for(trip))
    expect_fitted(state, who, Fitting { shown: draft, draft, held }, knock_ons, on(-1))
  }
}

test "however far a change pushes a team's trips, none loses its dates to a partner's alone" (
  seed: u64,
) {
  set_time_limit(120s)
  var rng = random.new(seed)

  // Only about one team in a hundred has a break that's displaced more than once.
  for _ in 0..30 { expect_upset_spares_breaks(edit rng) }
}

const much_longer = RestRule { interval_weeks: 3, break_days: 22 }

// Ann and Bo have breaks of one day, which leave on these days.
fn team_with_breaks(anns: [Int], bos: [Int]) -> State {
  var state = State {}
  daily: FlightDays = copy Weekday.all[..]
  rule = RestRule { interval_weeks: 1, break_days: 1 }
  camp = Station { rest: rule, flights_out: daily, flights_back: daily }
  state.stations.put("camp", camp)
  contract = Contract.of(on(0), on(91), "camp", camp) else panic("it has days")
  for name, offsets in Map.of_pairs([("ann", copy anns), ("bo", copy bos), ("cy", [])]) {
    trips = offsets.map(offset => Trip { ..rest("{offset}", offset), flies_back: on(offset + 2) })
    save(edit state, name, schedule_of(contract, trips))
  }

  state
}

test "a pushed break takes its first date, if a break that was in the way loses its own anyway" {
  var state = team_with_breaks([10, 33, 80], [15, 28, 70])
  try_station(edit state, "camp", Station { ..station(state, "camp"), rest: much_longer }, on(-1))
}

// On day 21, Ann's first break would leave her last one earned. Bo's first would then have no date,
// and his second would have lost day 35 to hers alone.
test "a pushed break goes later than its first date, if that would displace a deputy's" {
  var state = team_with_breaks([7, 21, 67], [11, 35, 81])
  longer = Station { ..station(state, "camp"), rest: much_longer }
  _ = set_station(edit state, "camp", longer, on(-1))
  expect plans_in(state).map(plan => plan.trips.map(trip => trip.leaves - on(0)))
    == [[38], [62], []]
}

test "changing flights on a day of one of a busy team's trips does what the model says" (
  seed: u64,
) {
  set_time_limit(120s)
  disrupt_busy_team(seed, (rng, state, today) => {
    try_flights(edit state, "camp", any_flight_change(edit rng, today + rng.below(2)), today)
  })
}

test "changing a station while one of a busy team is away does what the model says" (seed: u64) {
  set_time_limit(120s)
  disrupt_busy_team(seed, (rng, state, today) => {
    changed = if rng.below(2) == 0 {
      any_station(edit rng)
    } else {
      Station { ..station(state, "camp"), flights_back: any_flights(edit rng) }
    }

    try_station(edit state, "camp", changed, today)
  })
}
