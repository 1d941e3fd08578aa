// A change of flights is a change of policy for particular dates.
import ./days { Day }
import ./flights { FlightChange }
import ./policy_changes { KnockOnsByName, apply_to_everyone }
import ./state { State }

pub fn set_flights(edit state: State, id: Str, change: FlightChange, today: Day) -> KnockOnsByName {
  claim if (old state).is_valid(today) { state.is_valid(today) }

  was = state.stations.get(id) else panic("the route has found the station")
  state.stations.put(id, was.with_flights(change))
  apply_to_everyone(edit state, today)
}
