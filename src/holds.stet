// While a change of policy is being settled, a break's dates can be held, so that no partner's
// pushed trip takes them.
import ./cover { Partner }
import ./schedule { Schedule, Trip }
import ./state { State }

pub type Holds { breaks: Map<Text, Schedule> = Map(), released: Set<Trip> = Set() }

pub fn Holds.new() -> Holds { Holds {} }

pub fn Holds.add(edit self, state: State, name: Str, trip: Trip) {
  // allow(slow-guard): it tests for room with two binary searches.
  @breaks.get_or_insert(name, Schedule(state.person(name).schedule.contract)).add(trip)
}

// Returns these people as if they were away on their held breaks.
pub fn Holds.of(self, names: [Text]) -> List<Partner> {
  names.filter_map(name => Partner { name, schedule: try @breaks.get(name) })
}

// Lets go of the dates that a break has lost anyway, to its owner's own trips, and returns whose
// they were. Dates that have had to be held again stay held.
pub fn Holds.release_unused(edit self, state: State) -> List<Text> {
  var names = List<Text>()
  for name, edit held in @breaks {
    booked = state.person(name).schedule.trips
    unused = held.trips.filter(trip => not booked.has(trip) and not @released.has(trip))
    if unused.is_empty() { continue }
    held.retain(trip => not unused.has(trip))
    @released.extend(unused)
    names.push(name)
  }

  names
}
