// Random stations, contracts and bookings for three linked people, compared with model.tests.
import random { Rng }
import ./booking { Proposal }
import ./contract { Contract, Transfer }
import ./model { Plan, last_day }
import ./openings { Refusal, Stay, Wish }
import ./policy { AbsenceRule, Effect, FlightDays, RestRule, Station, Weekday }
import ./samples { on }
import ./schedule { Purpose, Trip }
import ./state { Person }

const names: List<Text> = ["ann", "bo", "cy"]
const horizon = 110

fn any_flights(edit rng: Rng) -> FlightDays {
  List.filled_by(1 + rng.below(5), _ => Weekday.all[rng.below(7)])
}

fn any_station(edit rng: Rng) -> Station {
  rule = RestRule {
    interval_weeks: 1 + rng.below(3),
    break_days: 1 + rng.below(4),
    min_days_left: rng.below(10),
  }

  Station {
    rest: if rng.below(8) == 0 { none } else { rule },
    travel_days: 1 + rng.below(2),
    flights_out: any_flights(edit rng),
    flights_back: any_flights(edit rng),
  }
}

fn any_contract(edit rng: Rng) -> Contract {
  var contract = Contract.of(
    on(rng.below(10)),
    on(horizon - rng.below(20)),
    "a",
    any_station(edit rng),
  ) else panic("it ends after it starts")
  for _ in 0..rng.below(3) {
    _ = contract.add_transfer(Transfer {
      leaves: on(rng.below(horizon)),
      station_name: "b",
      station: any_station(edit rng),
      travel_days: 1 + rng.below(3),
      effect: Effect.all[rng.below(2)],
    })
  }

  contract
}

// Returns a new trip, or a booked one with a new return.
fn any_wish(edit rng: Rng, schedule: Schedule, id: Str, leaves: Day) -> Wish {
  stay: Stay = if rng.below(4) == 0 { :until(leaves + rng.below(10)) } else { :days(rng.below(5)) }
  if rng.below(3) == 0 and rng.choice(schedule.trips) is some(trip) {
    return Wish { id: trip.id, purpose: trip.purpose, stay }
  }

  rule = AbsenceRule { count: Effect.all[rng.below(2)], restarts_from_days: rng.below(12) }
  Wish { id, purpose: if rng.below(4) == 0 { :absence("leave", rule) } else { :rest }, stay }
}

fn plan_of(schedule: Schedule) -> Plan {
  Plan { postings: schedule.contract.postings, trips: schedule.trips }
}

// Bo is the deputy of the other two.
fn partners_in(plans: [Plan], who: Int) -> List<Plan> {
  if who == 1 { [plans[0], plans[2]] } else { [plans[1]] }
}

fn plans_in(state: State) -> List<Plan> { names.map(name => plan_of(state.person(name).schedule)) }

fn save(edit state: State, name: Str, schedule: Schedule) {
  state.people.put(name, Person {
    member_id: name,
    schedule,
    deputy: if name == "bo" { none } else { "bo" },
  })
}

// Saves a proposal, which has to report exactly the trips that it changes.
fn accept(edit state: State, name: Str, proposal: Proposal, except_id: Str) {
  (before, after) = (state.person(name).schedule, proposal.accept(true))
  for trip in before.trips {
    fate = proposal.knock_ons.first_where(knock_on => knock_on.trip == trip)?.fate
    match after.trip(trip.id) {
      _ if trip.id == except_id => expect fate is none
      none => expect fate == :canceled
      some(now) if now != trip => expect fate == :moved(now) and now.leaves >= trip.leaves
      some(_) if fate is :unearned => expect not plan_of(after).has_earned(trip.leaves)
      some(_) => expect fate is none
    }
  }

  save(edit state, name, after)
}

fn try_booking(edit state: State, who: Int, wish: Wish, leaves: Day, today: Day) {
  (name, plans) = (names[who], plans_in(state))
  schedule = state.person(name).schedule
  trip = wish.leaving_on(leaves, schedule.contract) catch _ { return }
  staying = schedule.trips.filter(
    other => other.id != trip.id and (other.purpose is not :rest or other.leaves < leaves)
  )
  is_allowed = Plan { ..plans[who], trips: staying }.allows(trip, partners_in(plans, who))
  proposal = booking.book(schedule, trip, state.partners(name), today) catch _ {
    expect leaves <= today or not is_allowed
    return
  }

  expect leaves <= today or is_allowed
  expect proposal.accept(true).trip(trip.id) == trip
  accept(edit state, name, proposal, trip.id)
}

fn expect_rules_hold(plans: [Plan], today: Day) {
  for who, plan in plans {
    partners = partners_in(plans, who)
    for trip in plan.trips {
      expect trip.leaves <= today or plan.without(trip.id).allows(trip, partners)
    }

    for day in today..=on(horizon) {
      expect not (plan.is_off(day) and partners.any(partner => partner.is_off(day)))
    }
  }
}

// Returns the state after a run of random changes, and the day that it has reached.
fn play(seed: u64) -> (State, Day) {
  var rng = random.new(seed), state = State {}, today = on(0)
  for name in names {
    contract = Contract.of(on(0), on(horizon), "a", any_station(edit rng)) else panic("it has days")
    save(edit state, name, Schedule(contract))
  }

  for step in 0..rng.below(150) {
    who = rng.below(3)
    name = names[who]
    var schedule = state.person(name).schedule
    match rng.below(30) {
      0 => today += rng.below(8)
      1 => if rng.choice(schedule.trips)?.id is some(id) {
        schedule.retain(trip => trip.id != id)
        save(edit state, name, schedule)
      }
      2 | 3 => {
        proposal = booking.replan(
          any_contract(edit rng),
          schedule.trips,
          state.partners(name),
          today,
        ) catch _ {
          continue
        }

        accept(edit state, name, proposal, "")
      }
      else => {
        leaves = on(rng.below(horizon))
        try_booking(edit state, who, any_wish(edit rng, schedule, "{step}", leaves), leaves, today)
      }
    }

    expect_rules_hold(plans_in(state), today)
  }

  (state, today)
}

fn free_breaks(plans: [Plan], who: Int, today: Day) -> List<Trip> {
  partners = partners_in(plans, who)
  List
    .filled_by(horizon, i => today + 1 + i)
    .filter_map(day => plans[who].free_break(day, partners))
}

test "bookings keep the rules, and the eligible dates are exactly those that the model allows" (
  seed: u64,
) {
  set_time_limit(120s)
  (state, today) = play(seed)
  plans = plans_in(state)
  for who, name in names {
    eligible = projection.eligible_breaks(
      state.person(name).schedule,
      state.partners(name),
      today + 1,
      on(horizon),
    )
    expect eligible.map(each => each.trip) == free_breaks(plans, who, today)
  }
}

test "all the projected breaks can be booked together, and leave room for no more" (seed: u64) {
  set_time_limit(120s)
  (state, today) = play(seed)
  var plans = plans_in(state)
  for who, name in names {
    for i, each in projected_breaks(state, name, state.person(name).schedule, today) {
      Projected { trip, earned_on } = each
      expect trip.leaves > today and plans[who].full_break(trip.leaves) == trip
      plans[who].trips.push(Trip { ..trip, id: "projected {i}" })

      posting = plans[who].posting(trip.leaves) else panic("it's in the contract")
      expect plans[who].has_earned(earned_on) and earned_on <= trip.leaves
      expect earned_on == posting.first + posting.travel_days
        or not plans[who].has_earned(earned_on - 1)
    }
  }

  expect_rules_hold(plans, today)
  for who in 0..3 { expect free_breaks(plans, who, today).is_empty() }
}
