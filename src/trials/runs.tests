// Runs of random changes, each of which is compared with the model.
import random { Rng }
import ../booking
import ../contract { Transfer }
import ../days { Day }
import ../model { last_day }
import ../openings { Wish }
import ../samples { on }
import ../state { State }
import ./comparisons {
  try_absence, try_booking, try_cancellation, try_contract, try_flights, try_kind, try_move,
  try_station,
}
import ./draws {
  any_absence_rule, any_contract, any_flight_change, any_kind, any_station, any_station_name,
  any_wish, busy_team,
}
import ./invariants { expect_invariants }
import ./team { absence, hire, horizon, kinds, names, plans_in, save, station, station_names }

// Each step is drawn in proportion to its weight.
table Step        | weight: Int {
  wait            | 1
  cancel          | 1
  change_contract | 2
  change_policy   | 2
  move            | 8
  book            | 16
  change_flights  | 3
  change_kind     | 4
}

const weighted_steps: List<Step> = Step.all.flat_map(step => List.filled(step.weight, step))

// Returns the state after a run of random changes, and the day that it has reached.
pub fn play(seed: u64) -> (State, Day) {
  var rng = random.new(seed), state = State {}

  // Half of the runs begin partway through the contracts, so that many trips are records.
  var today = on(rng.below(2) * rng.below(horizon / 2))
  for name in station_names { state.stations.put(name, any_station(edit rng)) }
  for kind in kinds { state.absences.put(kind, any_absence_rule(edit rng)) }
  for name in names { hire(edit state, name, any_station_name(edit rng), on(0)) }

  for turn in 0..rng.below(150) {
    who = rng.below(names.size)
    if rng.below(15) == 0 {
      record_before_pairing(edit rng, edit state, names[who], "old {turn}", today)
    }

    before = copy state
    match weighted_steps[rng.below(weighted_steps.size)] {
      :wait => today += rng.below(8)
      :cancel => cancel_any_trip(edit rng, edit state, who)
      :change_contract => try_contract(edit state, who, any_contract(edit rng, state), today)
      :change_policy => change_any_policy(edit rng, edit state, today)
      :move => move_any_trip(edit rng, edit state, who, today)
      :book => book_any_trip(edit rng, edit state, who, "{turn}", today)
      :change_flights => change_any_flights(edit rng, edit state, today)
      :change_kind => change_any_kind(edit rng, edit state, who, today)
    }

    expect_invariants(before, state, today)
  }

  (state, today)
}

// Records a trip that's over without asking the partners, as if they had only been paired since.
fn record_before_pairing(edit rng: Rng, edit state: State, name: Str, id: Str, today: Day) {
  leaves = today - rng.below(30)
  schedule = state.person(name).schedule
  wish = Wish { id, purpose: absence(state, "leave"), stay: :days(rng.below(5)) }
  trip = wish.leaving_on(leaves, schedule.contract) catch _ { return }
  if last_day(trip) >= today { return }
  recorded = booking.book(schedule, trip, [], today).accept(false) catch _ { return }
  save(edit state, name, recorded)
}

fn cancel_any_trip(edit rng: Rng, edit state: State, who: Int) {
  schedule = state.person(names[who]).schedule
  try_cancellation(edit state, who, rng.choice(schedule.trips)?.id else return)
}

fn change_any_policy(edit rng: Rng, edit state: State, today: Day) {
  if rng.below(3) == 0 {
    (kind, rule) = (any_kind(edit rng), any_absence_rule(edit rng))
    try_absence(edit state, kind, rule, today)
  } else {
    (id, changed) = (any_station_name(edit rng), any_station(edit rng))
    try_station(edit state, id, changed, today)
  }
}

fn move_any_trip(edit rng: Rng, edit state: State, who: Int, today: Day) {
  schedule = state.person(names[who]).schedule
  was = rng.choice(schedule.trips) else return
  leaves = if rng.below(3) == 0 { was.leaves } else { on(rng.below(horizon)) }
  flies_back: Day? = if rng.below(2) == 0 { leaves + rng.below(10) } else { none }
  try_move(edit state, who, was, leaves, flies_back, today)
}

fn book_any_trip(edit rng: Rng, edit state: State, who: Int, id: Str, today: Day) {
  leaves = on(rng.below(horizon))
  wish = any_wish(edit rng, state, id, leaves)
  trip = wish.leaving_on(leaves, state.person(names[who]).schedule.contract) catch _ { return }
  try_booking(edit state, who, trip.as_entered(today), today)
}

fn change_any_flights(edit rng: Rng, edit state: State, today: Day) {
  id = any_station_name(edit rng)
  first = today + rng.below(2) * rng.below(horizon)
  try_flights(edit state, id, any_flight_change(edit rng, first), today)
}

pub fn change_any_kind(edit rng: Rng, edit state: State, who: Int, today: Day) {
  schedule = state.person(names[who]).schedule
  was = rng.choice(schedule.trips) else return
  try_kind(edit state, who, was, kinds.get(rng.below(kinds.size + 1)) else "rest", today)
}

// Makes changes on days when one of a busy team's trips leaves or is about to fly back.
pub fn disrupt_busy_team(seed: u64, change: fn(edit Rng, edit State, Day)) {
  var rng = random.new(seed)
  var state = busy_team(edit rng), today = on(0)
  for _ in 0..5 {
    trips = plans_in(state).flat_map(plan => plan.trips.filter(trip => trip.flies_back >= today))
    trip = rng.choice(trips.sorted_by(each => each.leaves).first_items(3)) else return
    today = max(today, if rng.below(2) == 0 { trip.leaves } else { trip.flies_back - rng.below(2) })

    // An officer may confirm a departure, by a correction that gives the same dates.
    owner = plans_in(state).find_where(plan => plan.trips.has(trip)) else panic("it's theirs")
    if rng.below(3) == 0 {
      try_booking(edit state, owner, trip.as_entered(today), today)
    }

    // Someone may be given a transfer that's soon.
    if rng.below(3) == 0 {
      who = rng.below(3)
      var contract = state.person(names[who]).schedule.contract
      _ = contract.add_transfer(Transfer {
        leaves: last_day(trip) + 1 + rng.below(10),
        station_name: "camp",
        station: station(state, "camp"),
        travel_days: 1,
        effect: :pauses,
      })

      try_contract(edit state, who, contract, today)
    }

    before = copy state
    change(edit rng, edit state, today)
    expect_invariants(before, state, today)
  }
}
