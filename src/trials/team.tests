// The team of three that trials are run on, as it's stored and as the model sees it.
import ../contract { Contract }
import ../days { Day }
import ../model { Plan }
import ../policy { Station }
import ../samples { on }
import ../schedule { Purpose, Schedule }
import ../state { Person, State }

pub const names: List<Text> = ["ann", "bo", "cy"]
pub const station_names: List<Text> = ["camp", "town", "port"]
pub const kinds: List<Text> = ["leave", "training"]
pub const horizon = 110

pub fn station(state: State, name: Str) -> Station {
  state.stations.get(name) else panic("it's in the policy")
}

pub fn absence(state: State, kind: Str) -> Purpose {
  :absence(kind, state.absences.get(kind) else panic("it's in the policy"))
}

pub fn plan_of(schedule: Schedule) -> Plan {
  Plan { postings: schedule.contract.postings, trips: schedule.trips }
}

// Bo is the deputy of the other two.
pub fn partners_in(plans: [Plan], who: Int) -> List<Plan> {
  if who == 1 { [plans[0], plans[2]] } else { [plans[1]] }
}

pub fn plans_in(state: State) -> List<Plan> {
  names.map(name => plan_of(state.person(name).schedule))
}

// Returns the plans with the state's policy in them, before any trip has moved.
pub fn under_policy(state: State, plans: [Plan], today: Day) -> List<Plan> {
  (stations, absences) = (state.stations.all().to_map(), state.absences.all().to_map())
  plans.map(plan => plan.under(stations, absences, today))
}

pub fn save(edit state: State, name: Str, schedule: Schedule) {
  state.people.put(name, Person {
    member_id: name,
    schedule,
    deputy: if name == "bo" { none } else { "bo" },
  })
}

// Gives someone a contract at one station, from that day to the horizon.
pub fn hire(edit state: State, name: Str, at: Str, start: Day) {
  contract = Contract.of(start, on(horizon), at, station(state, at)) else panic("it has days")
  save(edit state, name, Schedule(contract))
}
