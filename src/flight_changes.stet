// A change of flights is a change of policy for particular dates. Unlike the others, it can reach a
// trip that has begun.
import ./booking { moved_or_canceled }
import ./days { Day }
import ./flights { FlightChange, Way }
import ./policy { Station }
import ./policy_changes { KnockOnsByName, Unmoved, apply_to_everyone }
import ./schedule { Schedule, Trip }
import ./state { State }

// A station before and after a change of its flights.
data Disruption { id: Text, was: Station, now: Station }

fn Disruption.takes_away(self, schedule: Schedule, trip: Trip, way: Way) -> Bool {
  day = trip.flies_on(way)
  schedule.contract.posting_on(trip.leaves).station_name == @id
    and @was.flies(way, day)
    and not @now.flies(way, day)
}

pub fn set_flights(edit state: State, id: Str, change: FlightChange, today: Day) -> KnockOnsByName {
  claim if (old state).is_valid(today) { state.is_valid(today) }

  was = state.stations.get(id) else panic("the route has found the station")
  disruption = Disruption { id, was, now: was.with_flights(change) }
  var unmoved = Map<Text, Unmoved>()
  for name in state.people.all().keys() {
    unmoved[name] = disruption.unmoved(state.person(name).schedule, today)
  }

  before = copy state
  state.stations.put(id, disruption.now)
  _ = apply_to_everyone(edit state, unmoved, today)
  knock_ons_between(before, state)
}

fn Disruption.unmoved(self, schedule: Schedule, today: Day) -> Unmoved {
  never_left =
    schedule.trips.any(trip => trip.leaves == today and @takes_away(schedule, trip, :out))
  Unmoved { trips: schedule.trips, left_by: if never_left { today - 1 } else { today } }
}

// A trip that had begun is shown as it was saved, and not as it was fitted.
fn knock_ons_between(before: State, after: State) -> KnockOnsByName {
  var knock_ons = KnockOnsByName()
  for name in before.people.all().keys() {
    (was, now) = (before.person(name).schedule, after.person(name).schedule)
    if now.trips != was.trips { knock_ons[name] = moved_or_canceled(was.trips, now) }
  }

  knock_ons
}
