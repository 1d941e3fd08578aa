// A station's flights change by date, or with its weekdays. Unlike other changes of policy, those
// can reach a trip that has begun.
import ./booking { moved_or_canceled }
import ./cover { Partner }
import ./days { Day }
import ./disruption {
  Disruption, does_no_harm, fitting_keeps_begun_trips, has_same_places_before,
  keeps_recorded_departures,
}
import ./flights { FlightChange }
import ./openings { Refusal, trip_clash }
import ./policy { Station }
import ./policy_changes {
  KnockOnsByName, Unmoved, apply_to_everyone, are_usable, clear_dates, is_fitted, refit,
}
import ./schedule { Schedule, Trip }
import ./state { State }

// This person's stranded trip would run into something that can't give way.
pub data CantWait { person: Text, refusal: Refusal }

// New weekdays take away none of today's flights, which may have flown.
pub fn set_station(edit state: State, id: Str, station: Station, today: Day) -> KnockOnsByName {
  claim if (old state).is_valid(today) { state.is_valid(today) }
  claim if fails { identical(state, old state) }
  claim if succeeds and (old state).is_valid(today) and (old state).stations.row(id) is some(was) {
    state.stations.row(id) is some(now) and every name: Text {
      spares(Disruption { id, was, now, since: today + 1 }, old state, state, name, today)
    }
  }

  // Ending its breaks stops its days from counting from today on. Ending them again changes
  // nothing.
  claim if succeeds {
    state.stations.row(id) is some(now) and every day: Int {
      now.counts(day)
        == (station.rest is not none
          or ((old state).stations.row(id) is some(was)
            and if was.rest is none { was.counts(day) } else { day < today }))
    }
  }

  was = state.stations.get(id)
  now = station.replacing(was, today)
  apply(edit state, Disruption { id, was: was else now, now, since: today + 1 }, today)
}

pub fn set_flights(edit state: State, id: Str, change: FlightChange, today: Day) -> KnockOnsByName {
  require change.first >= today
  claim if (old state).is_valid(today) { state.is_valid(today) }
  claim if fails { identical(state, old state) }
  claim if succeeds and (old state).is_valid(today) {
    (old state).stations.row(id) is some(was)
      and state.stations.row(id) is some(now)
      and every name: Text {
        spares(Disruption { id, was, now, since: today }, old state, state, name, today)
      }
  }

  was = state.stations.get(id) else panic("the route has found the station")
  apply(edit state, Disruption { id, was, now: was.with_flights(change), since: today }, today)
}

fn apply(edit state: State, changed: Disruption, today: Day) -> KnockOnsByName {
  require changed.since >= today
  claim if (old state).is_valid(today) { state.is_valid(today) }
  claim if fails { identical(state, old state) }
  claim if succeeds { state.stations.row(changed.id) == changed.now }
  claim if succeeds and (old state).is_valid(today) {
    every name: Text { spares(changed, old state, state, name, today) }
  }

  unmoved = everyones_trips(state, changed, today)
  stranded = stranded_trips(state, unmoved)

  before = copy state
  make_way(edit state, stranded, unmoved, today)
  state.stations.put(changed.id, copy changed.now)
  _ = apply_to_everyone(edit state, unmoved, today)
  prove if before.is_valid(today) {
    every name: Text { spares(changed, before, state, name, today) }
  } by {
    everyone_is_spared(changed, before, unmoved, state, today)
  }

  knock_ons_between(before, state)
}

// What a change of flights promises each person.
spec fn spares(changed: Disruption, before: State, after: State, name: Str, today: Day) -> Bool {
  match (before.schedule_of(name), after.schedule_of(name)) {
    (some(was), some(now)) => changed.keeps_begun_trips(was, now, today)
      and changed.is_avoided_by(now, today)
      and keeps_recorded_departures(today, was, now)
      and has_same_places_before(today, was, now)
    (none, none) => true
    else => false
  }
}

proof fn everyone_is_spared(
  changed: Disruption,
  before: State,
  unmoved: Map<Text, Unmoved>,
  after: State,
  today: Day,
) {
  require changed.since >= today, has_everyone(unmoved, before, changed, today)
  require after.is_valid(today), after.stations.row(changed.id) == changed.now
  require every name: Text { is_fitted(before, after, name, unmoved.get(name), today) }
  claim every name: Text { spares(changed, before, after, name, today) } by {
    if before.schedule_of(name) is some(was)
        and after.schedule_of(name) is some(now)
        and unmoved.get(name) is some(own) {
      fitting_keeps_begun_trips(changed, was, own, now, today)
      does_no_harm(changed, was, now, today)
    }
  }
}

spec fn has_everyone(
  unmoved: Map<Text, Unmoved>,
  state: State,
  changed: Disruption,
  today: Day,
) -> Bool {
  every name: Text {
    if state.schedule_of(name) is some(schedule) {
      unmoved.get(name) is some(own) and changed.disrupts(schedule, own, today)
    }
  }
}

// They're in order of name.
fn everyones_trips(state: State, changed: Disruption, today: Day) -> Map<Text, Unmoved> {
  claim if state.is_safe(today) { are_usable(result, today) }
  claim has_everyone(result, state, changed, today)

  names = state.people.all().keys()
  Map.of(names, name => (name, changed.unmoved(state.person(name).schedule, today)))
}

// Fails for the first person by name whose stranded trip has no room.
fn stranded_trips(state: State, unmoved: Map<Text, Unmoved>) -> Map<Text, Trip> {
  var stranded = Map<Text, Trip>()
  for name, own in unmoved {
    for at, was in state.person(name).schedule.trips {
      trip = own.trips[at]
      if trip == was { continue }
      if refusal_to_wait(state, name, was, trip) is some(refusal) {
        fail CantWait { person: name, refusal }
      }

      stranded[name] = trip
    }
  }

  stranded
}

// Only contracts can be in a stranded trip's way, since the trips after it can all be pushed.
fn refusal_to_wait(state: State, name: Str, was: Trip, stranded: Trip) -> Refusal? {
  if without_trips(state, name).obstacle(stranded) is some(obstacle) { return :no_room(obstacle) }
  partners = state.partner_names(name)
    .map(each => Partner { name: each, schedule: without_trips(state, each) })
  trip_clash(stranded, partners, was).map(clash => :clash(clash))
}

fn without_trips(state: State, name: Str) -> Schedule {
  Schedule(state.person(name).schedule.contract)
}

// Stranded trips take their days first. The trips that give way to them are still in `unmoved`.
fn make_way(edit state: State, stranded: Map<Text, Trip>, unmoved: Map<Text, Unmoved>, today: Day) {
  claim if (old state).is_safe(today) and are_usable(unmoved, today) { state.is_safe(today) }
  claim every name: Text {
    state.schedule_of(name)?.contract == (old state).schedule_of(name)?.contract
  }

  for name, trip in stranded {
    clear_dates(edit state, state.partner_names(name), trip, today)
    _ = refit(edit state, name, state.person(name).schedule.contract, unmoved[name], today)
  }
}

// A trip that had begun is shown as it was saved, and not as it was fitted.
fn knock_ons_between(before: State, after: State) -> KnockOnsByName {
  var knock_ons = KnockOnsByName()
  for name in before.people.all().keys() {
    (was, now) = (before.person(name).schedule, after.person(name).schedule)
    if now.trips != was.trips { knock_ons[name] = moved_or_canceled(was.trips, now) }
  }

  knock_ons
}
