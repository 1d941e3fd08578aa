// A change of policy reaches every contract and coming trip that has a copy of it.
import ./booking { KnockOn }
import ./contract { Contract }
import ./days { Day }
import ./policy { AbsenceRule, Station }
import ./schedule { Trip }
import ./state { Person, State }

// What a change did to each person's trips. It leaves out those whose trips stayed as they were.
pub type KnockOnsByName = Map<Text, List<KnockOn>>

pub fn set_station(edit state: State, id: Str, station: Station, today: Day) -> KnockOnsByName {
  state.stations.put(id, station)
  apply_to_everyone(edit state, today, (contract, _) => contract.set_station(id, station))
}

pub fn set_absence(edit state: State, id: Str, rule: AbsenceRule, today: Day) -> KnockOnsByName {
  state.absences.put(id, rule)
  apply_to_everyone(edit state, today, (_, trips) => {
    for edit trip in trips {
      if not trip.has_begun(today) and trip.purpose is :absence(kind, _) and kind == id {
        trip.purpose = :absence(id, rule)
      }
    }
  })
}

// Brings each person's copy of the policy up to date by `revise`, and fits their trips to it.
fn apply_to_everyone(
  edit state: State,
  today: Day,
  revise: fn(edit Contract, edit List<Trip>),
) -> KnockOnsByName {
  var knock_ons = Map<Text, List<KnockOn>>()
  for name in state.people.all().keys() {
    person = state.person(name)
    var contract = copy person.schedule.contract, trips = copy person.schedule.trips
    revise(edit contract, edit trips)
    if contract == person.schedule.contract and trips == person.schedule.trips { continue }

    // The route asks for consent at the end, so that a refusal can list everyone's trips.
    proposal = booking.replan(contract, trips, state.partners(name), today)
    schedule = proposal.accept(true) catch _ { panic("it was allowed to reschedule") }
    state.people.put(name, Person { ..person, schedule })
    if not proposal.knock_ons.is_empty() { knock_ons[name] = proposal.knock_ons }
  }

  knock_ons
}
