// A change of flights is a change of policy for particular dates. Unlike the others, it can reach a
// trip that has begun.
import ./booking { moved_or_canceled }
import ./cover { Partner }
import ./days { Day }
import ./flights { FlightChange, Way }
import ./openings { Refusal, trip_clash }
import ./policy { Station }
import ./policy_changes {
  KnockOnsByName, Unmoved, apply_to_everyone, are_usable, clear_dates, refit,
}
import ./schedule { Schedule, Trip, has_distinct_ids }
import ./state { State }
import ./travel_rules { next_flight_back }

// A station before and after a change of its flights.
data Disruption { id: Text, was: Station, now: Station }

fn Disruption.takes_away(self, schedule: Schedule, trip: Trip, way: Way) -> Bool {
  day = trip.flies_on(way)
  schedule.contract.posting_on(trip.leaves).station_name == @id
    and @was.flies(way, day)
    and not @now.flies(way, day)
}

// This person's stranded trip would run into something that can't give way.
pub data CantWait { person: Text, refusal: Refusal }

pub fn set_flights(edit state: State, id: Str, change: FlightChange, today: Day) -> KnockOnsByName {
  require change.first >= today
  claim if (old state).is_valid(today) { state.is_valid(today) }

  was = state.stations.get(id) else panic("the route has found the station")
  disruption = Disruption { id, was, now: was.with_flights(change) }
  unmoved = disruption.everyones_trips(state, today)
  stranded = stranded_trips(state, unmoved)

  before = copy state
  make_way(edit state, stranded, unmoved, today)
  state.stations.put(id, disruption.now)
  _ = apply_to_everyone(edit state, unmoved, today)
  knock_ons_between(before, state)
}

fn Disruption.everyones_trips(self, state: State, today: Day) -> Map<Text, Unmoved> {
  claim if state.is_safe(today) { are_usable(result, today) }

  Map.of(state.people.all().keys(), name => (name, @unmoved(state.person(name).schedule, today)))
}

// Returns a person's trips, with any that's stranded on its next flight back.
fn Disruption.unmoved(self, schedule: Schedule, today: Day) -> Unmoved {
  claim result.left_by <= today
  claim if has_distinct_ids(schedule.trips) { has_distinct_ids(result.trips) }

  never_left =
    schedule.trips.any(trip => trip.leaves == today and @takes_away(schedule, trip, :out))
  left_by: Day = if never_left { today - 1 } else { today }
  trips = schedule.trips.map(trip => {
    if not (trip.has_begun(left_by) and @takes_away(schedule, trip, :back)) { return trip }
    Trip { ..trip, flies_back: next_flight_back(@now, trip.flies_back) }
  })

  Unmoved { trips, left_by }
}

// Fails for the first person by name whose stranded trip has no room.
fn stranded_trips(state: State, unmoved: Map<Text, Unmoved>) -> Map<Text, Trip> {
  var stranded = Map<Text, Trip>()
  for name, own in unmoved {
    for at, was in state.person(name).schedule.trips {
      trip = own.trips[at]
      if trip == was { continue }
      if refusal_to_wait(state, name, was, trip) is some(refusal) {
        fail CantWait { person: name, refusal }
      }

      stranded[name] = trip
    }
  }

  stranded
}

// Only contracts can be in a stranded trip's way, since the trips after it can all be pushed.
fn refusal_to_wait(state: State, name: Str, was: Trip, stranded: Trip) -> Refusal? {
  if without_trips(state, name).obstacle(stranded) is some(obstacle) { return :no_room(obstacle) }
  partners = state.partner_names(name)
    .map(each => Partner { name: each, schedule: without_trips(state, each) })
  trip_clash(stranded, partners, was).map(clash => :clash(clash))
}

fn without_trips(state: State, name: Str) -> Schedule {
  Schedule(state.person(name).schedule.contract)
}

// Stranded trips take their days first. The trips that give way to them are still in `unmoved`.
fn make_way(edit state: State, stranded: Map<Text, Trip>, unmoved: Map<Text, Unmoved>, today: Day) {
  claim if (old state).is_safe(today) and are_usable(unmoved, today) { state.is_safe(today) }

  for name, trip in stranded {
    clear_dates(edit state, state.partner_names(name), trip, today)
    _ = refit(edit state, name, state.person(name).schedule.contract, unmoved[name], today)
  }
}

// A trip that had begun is shown as it was saved, and not as it was fitted.
fn knock_ons_between(before: State, after: State) -> KnockOnsByName {
  var knock_ons = KnockOnsByName()
  for name in before.people.all().keys() {
    (was, now) = (before.person(name).schedule, after.person(name).schedule)
    if now.trips != was.trips { knock_ons[name] = moved_or_canceled(was.trips, now) }
  }

  knock_ons
}
