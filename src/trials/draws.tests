// Random policies, contracts, trips and teams.
import random { Rng }
import ../contract { Contract, Transfer }
import ../days { Day }
import ../flights { FlightChange, FlightStatus }
import ../openings { Stay, Wish }
import ../policy { AbsenceRule, Effect, FlightDays, RestRule, Station, Weekday }
import ../samples { on }
import ../schedule { Purpose, Trip }
import ../state { State }
import ../teams { eligible_breaks, propose }
import ./team { absence, hire, horizon, kinds, names, save, station, station_names }

pub fn any_station_name(edit rng: Rng) -> Text { station_names[rng.below(station_names.size)] }

pub fn any_kind(edit rng: Rng) -> Text { kinds[rng.below(kinds.size)] }

pub fn any_flights(edit rng: Rng) -> FlightDays {
  List.filled_by(1 + rng.below(5), _ => Weekday.all[rng.below(7)])
}

pub fn any_station(edit rng: Rng) -> Station {
  rule = RestRule {
    interval_weeks: 1 + rng.below(3),
    break_days: 1 + rng.below(4),
    min_days_left: rng.below(10),
  }

  Station {
    rest: if rng.below(8) == 0 { none } else { rule },
    travel_days: 1 + rng.below(2),
    flights_out: any_flights(edit rng),
    flights_back: any_flights(edit rng),
  }
}

pub fn any_absence_rule(edit rng: Rng) -> AbsenceRule {
  AbsenceRule { count: Effect.all[rng.below(2)], restarts_from_days: rng.below(12) }
}

pub fn any_contract(edit rng: Rng, state: State) -> Contract {
  first = any_station_name(edit rng)
  var contract = Contract.of(
    on(rng.below(10)),
    on(horizon - rng.below(20)),
    first,
    station(state, first),
  ) else panic("it ends after it starts")
  for _ in 0..rng.below(3) {
    station_name = any_station_name(edit rng)
    _ = contract.add_transfer(Transfer {
      leaves: on(rng.below(horizon)),
      station_name,
      station: station(state, station_name),
      travel_days: 1 + rng.below(3),
      effect: Effect.all[rng.below(2)],
    })
  }

  contract
}

pub fn any_wish(edit rng: Rng, state: State, id: Str, leaves: Day) -> Wish {
  stay: Stay = if rng.below(4) == 0 { :until(leaves + rng.below(10)) } else { :days(rng.below(5)) }
  purpose: Purpose = if rng.below(4) == 0 { absence(state, any_kind(edit rng)) } else { :rest }

  Wish {
    id,
    purpose,
    stay: if purpose is :rest and rng.below(3) == 0 { :full_break } else { stay },
  }
}

fn any_word(edit rng: Rng) -> FlightStatus? { FlightStatus.all.get(rng.below(4)) }

pub fn any_flight_change(edit rng: Rng, first: Day) -> FlightChange {
  FlightChange {
    first,
    last: first + rng.below(12),
    out: any_word(edit rng),
    back: any_word(edit rng),
  }
}

// Everyone starts at the camp within ten days, and has no trips.
fn idle_team(edit rng: Rng, camp: Station) -> State {
  var state = State {}
  state.stations.put("camp", camp)
  state.absences.put("leave", AbsenceRule { count: :pauses })
  state.absences.put("training", AbsenceRule { count: :restarts })
  for name in names { hire(edit state, name, "camp", on(rng.below(10))) }
  state
}

// Everyone takes a little leave, and then each break soon after it's earned.
pub fn busy_team(edit rng: Rng) -> State {
  rule = RestRule { interval_weeks: 1 + rng.below(2), break_days: 1 + rng.below(4) }
  camp = Station { ..any_station(edit rng), rest: rule }
  var state = idle_team(edit rng, camp)
  for step in 0..30 {
    name = names[step % names.size]
    schedule = state.person(name).schedule
    trip = if step < 12 {
      wish = Wish { id: "{step}", purpose: absence(state, "leave"), stay: :days(rng.below(3)) }
      wish.leaving_on(on(rng.below(horizon)), schedule.contract) catch _ { continue }
    } else {
      since = schedule.trips.last_where(each => each.is_rest())?.leaves else on(0)
      soonest = eligible_breaks(state, name, since, on(horizon))
      Trip { ..(rng.choice(soonest.first_items(8))?.trip else continue), id: "{step}" }
    }

    proposal = propose(state, name, trip, on(-1)) catch _ { continue }
    save(edit state, name, proposal.accept(false))
  }

  state
}

// Everyone has a few short trips, far enough apart that a pushed one may pass the next or not.
pub fn sparse_team(edit rng: Rng) -> State {
  daily: FlightDays = copy Weekday.all[..]
  camp = Station {
    rest: RestRule { interval_weeks: 1, break_days: 1 + rng.below(2) },
    flights_out: if rng.below(2) == 0 { daily } else { any_flights(edit rng) },
    flights_back: daily,
  }

  var state = idle_team(edit rng, camp)
  for step in 0..60 {
    name = names[step % names.size]
    wish = if step < 12 {
      Wish { id: "{step}", purpose: absence(state, any_kind(edit rng)), stay: :days(rng.below(8)) }
    } else {
      Wish { id: "{step}", purpose: :rest, stay: :full_break }
    }

    leaves = on(rng.below(if step < 12 { horizon / 3 } else { horizon }))
    trip = wish.leaving_on(leaves, state.person(name).schedule.contract) catch _ { continue }
    save(edit state, name, propose(state, name, trip, on(-1)).accept(false) catch _ { continue })
  }

  state
}
