// A change of policy reaches every contract and coming trip that has a copy of it, in these steps:
//   1. If flights change, `Disruption.draft` says what that does to the trips that were on them,
//      and `make_way` gives stranded trips their days.
//   2. The new policy is saved.
//   3. `fit_everyone` copies it to each person, and pushes the trips that no longer fit.
//   4. `settle` has partners choose again, until nobody's trips change.
//   5. The knock-ons are read from where the trips have ended up.
import ./booking { KnockOn, moved_or_canceled }
import ./days { Day }
import ./disruption {
  Disruption, does_no_harm, fitting_keeps_begun_trips, has_same_places_before,
  keeps_recorded_departures,
}
import ./draft { Draft }
import ./flights { FlightChange }
import ./policy { AbsenceRule, Station }
import ./refitting { all_have_distinct_ids, fit_everyone, is_fitted_from_draft }
import ./settling { settle }
import ./state { State }
import ./stranding { make_way, stranded_trips }

// What a change did to each person's trips.
pub type KnockOnsByName = Map<Text, List<KnockOn>>

pub fn set_absence(edit state: State, id: Str, rule: AbsenceRule, today: Day) -> KnockOnsByName {
  claim if (old state).is_valid(today) { state.is_valid(today) }

  state.absences.put(id, rule)
  moved = fit_everyone(edit state, Map(), today)
  settle(edit state, moved, today)

  // The new rule itself isn't a knock-on, so these go by trips that already have it.
  var knock_ons = KnockOnsByName()
  for name, draft in moved {
    knock_ons[name] = moved_or_canceled(draft.trips, state.person(name).schedule)
  }

  knock_ons
}

// New weekdays take away none of today's flights, which may have flown.
pub fn set_station(edit state: State, id: Str, station: Station, today: Day) -> KnockOnsByName {
  claim if (old state).is_valid(today) { state.is_valid(today) }
  claim if fails { identical(state, old state) }
  claim if succeeds and (old state).is_valid(today) and (old state).stations.row(id) is some(was) {
    state.stations.row(id) is some(now) and every name: Text {
      spares(Disruption { id, was, now, since: today + 1 }, old state, state, name, today)
    }
  }

  // Ending its breaks stops its days from counting from today on. Ending them again changes
  // nothing.
  claim if succeeds {
    state.stations.row(id) is some(now) and every day: Int {
      now.counts(day)
        == (station.rest is not none
          or ((old state).stations.row(id) is some(was)
            and if was.rest is none { was.counts(day) } else { day < today }))
    }
  }

  was = state.stations.get(id)
  now = station.replacing(was, today)
  change_station(edit state, Disruption { id, was: was else now, now, since: today + 1 }, today)
}

pub fn set_flights(edit state: State, id: Str, change: FlightChange, today: Day) -> KnockOnsByName {
  require change.first >= today
  claim if (old state).is_valid(today) { state.is_valid(today) }
  claim if fails { identical(state, old state) }
  claim if succeeds and (old state).is_valid(today) {
    (old state).stations.row(id) is some(was)
      and state.stations.row(id) is some(now)
      and every name: Text {
        spares(Disruption { id, was, now, since: today }, old state, state, name, today)
      }
  }

  was = state.stations.get(id) else panic("the route has found the station")
  change_station(
    edit state,
    Disruption { id, was, now: was.with_flights(change), since: today },
    today,
  )
}

// Unlike a new rule for an absence, this can reach a trip that has begun.
fn change_station(edit state: State, changed: Disruption, today: Day) -> KnockOnsByName {
  require changed.since >= today
  claim if (old state).is_valid(today) { state.is_valid(today) }
  claim if fails { identical(state, old state) }
  claim if succeeds { state.stations.row(changed.id) == changed.now }
  claim if succeeds and (old state).is_valid(today) {
    every name: Text { spares(changed, old state, state, name, today) }
  }

  drafts = everyones_drafts(state, changed, today)
  stranded = stranded_trips(state, drafts)

  before = copy state
  make_way(edit state, stranded, today)
  state.stations.put(changed.id, copy changed.now)
  moved = fit_everyone(edit state, drafts, today)
  settle(edit state, moved, today)
  prove if before.is_valid(today) {
    every name: Text { spares(changed, before, state, name, today) }
  } by {
    everyone_is_spared(changed, before, drafts, state, today)
  }

  knock_ons_between(before, state)
}

// They're in order of name.
fn everyones_drafts(state: State, changed: Disruption, today: Day) -> Map<Text, Draft> {
  claim if state.is_safe(today) { all_have_distinct_ids(result) }
  claim has_everyone(result, state, changed, today)

  names = state.people.all().keys()
  var drafts = Map<Text, Draft>()
  for done, name in names {
    invariant every other: Text {
      if names[..done].has(other) and state.schedule_of(other) is some(schedule) {
        drafts.get(other) is some(draft) and changed.disrupts(schedule, draft, today)
      }
    }

    drafts[name] = changed.draft(state.person(name).schedule, today)
  }

  drafts
}

// Being stranded, or coming back sooner, is a knock-on too. So these go by the trips as they were
// saved, and not as they were fitted.
fn knock_ons_between(before: State, after: State) -> KnockOnsByName {
  var knock_ons = KnockOnsByName()
  for name in before.people.all().keys() {
    (was, now) = (before.person(name).schedule, after.person(name).schedule)
    if now.trips != was.trips { knock_ons[name] = moved_or_canceled(was.trips, now) }
  }

  knock_ons
}

// What a change of flights promises each person.
spec fn spares(changed: Disruption, before: State, after: State, name: Str, today: Day) -> Bool {
  match (before.schedule_of(name), after.schedule_of(name)) {
    (some(was), some(now)) => changed.keeps_begun_trips(was, now, today)
      and changed.is_avoided_by(now, today)
      and keeps_recorded_departures(today, was, now)
      and has_same_places_before(today, was, now)
    (none, none) => true
    else => false
  }
}

proof fn everyone_is_spared(
  changed: Disruption,
  before: State,
  drafts: Map<Text, Draft>,
  after: State,
  today: Day,
) {
  require changed.since >= today, has_everyone(drafts, before, changed, today)
  require after.is_valid(today), after.stations.row(changed.id) == changed.now
  require every name: Text {
    is_fitted_from_draft(before, after, name, drafts.get(name), today)
  }

  claim every name: Text { spares(changed, before, after, name, today) } by {
    if before.schedule_of(name) is some(was)
        and after.schedule_of(name) is some(now)
        and drafts.get(name) is some(draft) {
      fitting_keeps_begun_trips(changed, was, draft, now, today)
      does_no_harm(changed, was, now, today)
    }
  }
}

spec fn has_everyone(
  drafts: Map<Text, Draft>,
  state: State,
  changed: Disruption,
  today: Day,
) -> Bool {
  every name: Text {
    if state.schedule_of(name) is some(schedule) {
      drafts.get(name) is some(draft) and changed.disrupts(schedule, draft, today)
    }
  }
}
