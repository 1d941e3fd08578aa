// A change of policy reaches every contract and coming trip that has a copy of it.
import ./booking { KnockOn }
import ./contract { Contract }
import ./days { Day }
import ./policy { AbsenceRule, Station }
import ./schedule { Trip }
import ./state { Person, State }

// What a change did to each person's trips.
pub type KnockOnsByName = Map<Text, List<KnockOn>>

pub fn set_station(edit state: State, id: Str, station: Station, today: Day) -> KnockOnsByName {
  state.stations.put(id, station)
  apply_to_everyone(edit state, today, (contract, _) => contract.set_station(id, station))
}

pub fn set_absence(edit state: State, id: Str, rule: AbsenceRule, today: Day) -> KnockOnsByName {
  state.absences.put(id, rule)
  apply_to_everyone(edit state, today, (_, trips) => {
    for edit trip in trips {
      if not trip.has_begun(today) and trip.purpose is :absence(kind, _) and kind == id {
        trip.purpose = :absence(id, rule)
      }
    }
  })
}

// Brings each person's copy of the policy up to date by `revise`, and fits their trips to it.
fn apply_to_everyone(
  edit state: State,
  today: Day,
  revise: fn(edit Contract, edit List<Trip>),
) -> KnockOnsByName {
  var knock_ons = Map<Text, List<KnockOn>>(), unmoved = Map<Text, List<Trip>>()
  for name in state.people.all().keys() {
    schedule = state.person(name).schedule
    var contract = copy schedule.contract, trips = copy schedule.trips
    revise(edit contract, edit trips)
    if contract == schedule.contract and trips == schedule.trips { continue }

    found = refit(edit state, name, contract, trips, today)
    if found.is_empty() { continue }
    knock_ons[name] = found
    unmoved[name] = trips
  }

  settle(edit state, edit knock_ons, unmoved, today)
  knock_ons
}

// A trip may have gone around a partner's, or been canceled for it, which then moved too. So people
// are fitted again from their `unmoved` trips whenever a partner's have changed. That ends: nobody
// takes the dates that a person has, so the first of their trips to change always gets a better
// one.
fn settle(
  edit state: State,
  edit knock_ons: KnockOnsByName,
  unmoved: Map<Text, List<Trip>>,
  today: Day,
) {
  var waiting = partners_of(state, unmoved.keys())

  // Without a fresh start, partners would inch forward past each other for dozens of rounds.
  for name in waiting {
    trips = Set.of(unmoved.get(name) else continue)
    var person = state.person(name)
    person.schedule.retain(trip => trips.has(trip))
    state.people.put(name, person)
  }

  while not waiting.is_empty() {
    var changed = List<Text>()
    for name in waiting {
      trips = unmoved.get(name) else continue
      schedule = state.person(name).schedule
      knock_ons[name] = refit(edit state, name, schedule.contract, trips, today)
      if state.person(name).schedule != schedule { changed.push(name) }
    }

    waiting = partners_of(state, changed)
  }
}

fn partners_of(state: State, names: [Text]) -> List<Text> {
  Set.of(names.flat_map(name => state.partner_names(name))).keys().sorted()
}

fn refit(
  edit state: State,
  name: Str,
  contract: Contract,
  trips: [Trip],
  today: Day,
) -> List<KnockOn> {
  proposal = booking.replan(contract, trips, state.partners(name), today)

  // The route asks for consent at the end, so that a refusal can list everyone's trips.
  schedule = proposal.accept(true) catch _ { panic("it was allowed to reschedule") }
  state.people.put(name, Person { ..state.person(name), schedule })
  proposal.knock_ons
}
