// A team is everyone who's linked through deputies. Their cycles depend on each other, so they're
// projected together.
import ./booking { Proposal }
import ./days { Day }
import ./projection { Projected, Teammate }
import ./schedule { Schedule, Trip }
import ./state { State }

pub const max_team_size = 200

// They're sorted, so that the projection is the same whichever of them asks.
pub fn team_of(state: State, name: Str) -> List<Text> {
  var found = Set<Text>(), waiting: List<Text> = [name]
  while waiting.pop() is some(next) {
    if found.has(next) { continue }
    waiting.append(state.partner_names(next))
    found.add(next)
  }

  found.keys().sorted()
}

// Routes ask through these two, which privacy.stet proves to keep a partner's reasons secret.
pub fn propose(state: State, name: Str, trip: Trip, today: Day) -> Proposal {
  claim if succeeds
      and state.is_valid(today)
      and state.has_rule_of(trip, today)
      and result.accept(true) returns after {
    state.is_apart_from_partners(name, after, today)
      and state.is_current_by_rule(after.contract, after.trips, today)
  }

  booking.book(state.person(name).schedule, trip, state.partners(name), today)
}

pub fn eligible_breaks(state: State, name: Str, first: Day, last: Day) -> List<Projected> {
  projection.eligible_breaks(state.person(name).schedule, state.partners(name), first, last)
}

// Projects a person's breaks, supposing that they had this schedule.
pub fn projected_breaks(
  state: State,
  name: Str,
  schedule: Schedule,
  today: Day,
) -> List<Projected> {
  names = team_of(state, name)
  team = names.map(each => Teammate {
    schedule: if each == name { schedule } else { state.person(each).schedule },
    partners: state.partner_names(each).map(partner => position(names, partner)),
  })

  projection.project(team, today)[position(names, name)]
}

fn position(names: [Text], name: Str) -> Int {
  names.find_where(each => each == name) else panic("a team has all its members' partners")
}
