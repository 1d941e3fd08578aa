// The breaks that aren't booked yet, if everyone took each one as soon as they could.
import ./calendar { stretch_on }
import ./count { count_on, count_since, days_needed }
import ./cover { first_day_off }
import ./days { Day }
import ./openings { Wish, first_opening }
import ./schedule { Schedule, Trip }

// One of a set of people who are linked as deputies. `partners` are positions in that set.
pub data Teammate { schedule: Schedule, partners: List<Int> }

pub data Projected { trip: Trip, earned_on: Day }

// Returns each teammate's projected breaks, in order. Whoever has been waiting longest chooses
// first, so that the deputy of several people isn't kept on site by their taking turns. A tie goes
// to whoever is first in the team.
pub fn project(take team: List<Teammate>, today: Day) -> List<List<Projected>> {
  var projected = List.filled(team.size, List<Projected>()), turns = Heap<(Int, Int)>()
  for who in 0..team.size { turns.push((0, who), (a, b) => a < b) }

  while turns.pop((a, b) => a < b) is some((waiting_since, who)) {
    since = projected[who].last().map(latest => latest.trip.last() + 1) else today + 1
    trip = next_break(team, who, since) else continue
    earned_on = day_earned(team[who].schedule, trip.leaves)

    // A person learns their place in the queue only by finding their next break.
    if earned_on <= waiting_since {
      team[who].schedule.add(trip)
      projected[who].push(Projected { trip, earned_on })
    }

    turns.push((earned_on, who), (a, b) => a < b)
  }

  projected
}

// Returns the first full break, from `since` on, that could be booked without touching any trip.
pub fn next_break(team: [Teammate], who: Int, since: Int) -> Trip? {
  Teammate { schedule, partners } = team[who]
  first_opening(schedule, Wish { id: "", purpose: :rest, stay: :full_break }, since, trip => {
    partners.all(partner => first_day_off(team[partner].schedule, trip.leaves, trip.last()) is none)
      and spares_next_break(schedule, trip)
  })
}

// Whether the next booked break would still be earned once this one has restarted the count.
fn spares_next_break(schedule: Schedule, trip: Trip) -> Bool {
  later = schedule.trips[schedule.trips_over_before(trip.leaves)..]
  next = later.first_where(other => other.is_rest()) else return true
  needed =
    days_needed(schedule, next.leaves) else panic("a coming break is at a station that has breaks")
  count_since(schedule, trip.last() + 1, next.leaves) >= needed
}

// For a break that's earned when it `leaves`, returns the first day at that station on which it
// was.
pub fn day_earned(schedule: Schedule, leaves: Day) -> Day {
  needed = days_needed(schedule, leaves) else panic("the break is earned")
  arrives = schedule.contract.posting_on(leaves).arrives()
  var spare = count_on(schedule, leaves) - needed, day: Int = leaves
  while day > arrives {
    stretch = stretch_on(schedule, day - 1)
    if stretch.clock is :runs {
      if spare < day - stretch.first { return day - spare }
      spare -= day - stretch.first
    }

    day = stretch.first
  }

  arrives
}
