// Makes room for the people who have to wait for a later flight back.
import ./cover { Partner }
import ./days { Day }
import ./draft { Draft }
import ./openings { Refusal, trip_clash }
import ./refitting { clear_dates, refit }
import ./schedule { Schedule, Trip }
import ./state { State }

// This person's stranded trip would run into something that can't give way.
pub data CantWait { person: Text, refusal: Refusal }

// Finds the trips that fly back later in a draft than they were saved. It fails for the first
// person by name whose stranded trip has no room.
pub fn stranded_trips(state: State, drafts: Map<Text, Draft>) -> Map<Text, Trip> {
  var stranded = Map<Text, Trip>()
  for name, draft in drafts {
    for at, was in state.person(name).schedule.trips {
      trip = draft.trips[at]
      if trip.flies_back <= was.flies_back { continue }
      if refusal_to_wait(state, name, was, trip) is some(refusal) {
        fail CantWait { person: name, refusal }
      }

      stranded[name] = trip
    }
  }

  stranded
}

// Only contracts can be in a stranded trip's way, since the trips after it can all be pushed.
fn refusal_to_wait(state: State, name: Str, was: Trip, stranded: Trip) -> Refusal? {
  if without_trips(state, name).obstacle(stranded) is some(obstacle) { return :no_room(obstacle) }
  partners = state.partner_names(name)
    .map(each => Partner { name: each, schedule: without_trips(state, each) })
  trip_clash(stranded, partners, was).map(clash => :clash(clash))
}

fn without_trips(state: State, name: Str) -> Schedule {
  Schedule(state.person(name).schedule.contract)
}

// Stranded trips take their days first. The trips that give way to them are fitted again later.
pub fn make_way(edit state: State, stranded: Map<Text, Trip>, today: Day) {
  claim if (old state).is_safe(today) { state.is_safe(today) }
  claim every name: Text {
    state.schedule_of(name)?.contract == (old state).schedule_of(name)?.contract
  }

  for name, trip in stranded {
    clear_dates(edit state, state.partner_names(name), trip, today)
    schedule = state.person(name).schedule
    trips = schedule.trips.map(each => if each.id == trip.id { trip } else { each })
    _ = refit(edit state, name, schedule.contract, Draft { trips }, today)
  }
}
