// A team is everyone who's linked through deputies. Their cycles depend on each other, so they're
// projected together.
import ./days { Day }
import ./projection { Projected, Teammate }
import ./schedule { Schedule }
import ./state { State }

pub const max_team_size = 200

// They're sorted, so that the projection is the same whichever of them asks.
pub fn team_of(state: State, name: Str) -> List<Text> {
  var found = Set<Text>(), waiting: List<Text> = [name]
  while waiting.pop() is some(next) {
    if found.has(next) { continue }
    waiting.append(state.partner_names(next))
    found.add(next)
  }

  found.keys().sorted()
}

// Projects a person's breaks, supposing that they had this schedule.
pub fn projected_breaks(
  state: State,
  name: Str,
  schedule: Schedule,
  today: Day,
) -> List<Projected> {
  names = team_of(state, name)
  team = names.map(each => Teammate {
    schedule: if each == name { schedule } else { state.person(each).schedule },
    partners: state.partner_names(each).map(partner => position(names, partner)),
  })

  projection.project(team, today)[position(names, name)]
}

fn position(names: [Text], name: Str) -> Int {
  names.find_where(each => each == name) else panic("a team has all its members' partners")
}
