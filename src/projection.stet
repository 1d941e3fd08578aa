// The breaks that aren't booked yet, if everyone took each one as soon as they could.
import ./calendar { stretch_on }
import ./count { count_on, count_since, days_needed }
import ./cover { Partner, first_day_off }
import ./days { Day }
import ./openings { Wish, first_opening, has_cover }
import ./schedule { Schedule, Trip }

// One of a set of people who are linked as deputies. `partners` are positions in that set.
pub data Teammate { schedule: Schedule, partners: List<Int> }

pub data Projected { trip: Trip, earned_on: Day }

// Returns each teammate's projected breaks, in order. Whoever has been waiting longest chooses
// first, so that the deputy of several people isn't kept on site by their taking turns. A tie goes
// to whoever is first in the team.
pub fn project(take team: List<Teammate>, today: Day) -> List<List<Projected>> {
  var projected = List.filled(team.size, List<Projected>()), turns = Heap<(Int, Int)>()
  for who in 0..team.size { turns.push((0, who), (a, b) => a < b) }

  while turns.pop((a, b) => a < b) is some((waiting_since, who)) {
    since = projected[who].last().map(latest => latest.trip.last() + 1) else today + 1
    trip = next_break(team, who, since) else continue
    earned_on = day_earned(team[who].schedule, trip.leaves)

    // A person learns their place in the queue only by finding their next break.
    if earned_on <= waiting_since {
      // allow(slow-guard): it tests for room with two binary searches.
      team[who].schedule.add(trip)
      projected[who].push(Projected { trip, earned_on })
    }

    turns.push((earned_on, who), (a, b) => a < b)
  }

  projected
}

fn next_break(team: [Teammate], who: Int, since: Int) -> Trip? {
  Teammate { schedule, partners } = team[who]
  first_free_break(schedule, since, trip => {
    partners.all(partner => first_day_off(team[partner].schedule, trip.leaves, trip.last()) is none)
  })
}

// Returns each full break that leaves from `first` to `last`, and could be booked by itself.
pub fn eligible_breaks(
  schedule: Schedule,
  partners: [Partner],
  first: Int,
  last: Int,
) -> List<Projected> {
  var found = List<Projected>(), since = first
  while first_free_break(schedule, since, each => has_cover(each, partners)) is some(trip)
      and trip.leaves <= last {
    found.push(Projected { trip, earned_on: day_earned(schedule, trip.leaves) })
    since = trip.leaves + 1
  }

  found
}

// Returns the first full break, from `since` on, that could be booked without touching any trip.
fn first_free_break(schedule: Schedule, since: Int, is_covered: fn(Trip) -> Bool) -> Trip? {
  wish = Wish { id: "", purpose: :rest, stay: :full_break }
  first_opening(
    schedule,
    wish,
    since,
    trip => is_covered(trip) and spares_next_break(schedule, trip),
  )
}

// Whether the next booked break would still be earned once this one has restarted the count.
fn spares_next_break(schedule: Schedule, trip: Trip) -> Bool {
  later = schedule.trips[schedule.trips_over_before(trip.leaves)..]
  next = later.first_where(other => other.is_rest()) else return true
  needed =
    days_needed(schedule, next.leaves) else panic("a coming break is at a station that has breaks")
  count_since(schedule, trip.last() + 1, next.leaves) >= needed
}

// For a break that's earned when it `leaves`, returns the first day at that station on which it
// was.
fn day_earned(schedule: Schedule, leaves: Day) -> Day {
  needed = days_needed(schedule, leaves) else panic("the break is earned")
  arrives = schedule.contract.posting_on(leaves).arrives()
  var spare = count_on(schedule, leaves) - needed, day: Int = leaves
  while day > arrives {
    stretch = stretch_on(schedule, day - 1)

    // This station has breaks, so the count never stops partway through a stretch.
    if stretch.clock is :runs_until(_) {
      if spare < day - stretch.first { return day - spare }
      spare -= day - stretch.first
    }

    day = stretch.first
  }

  arrives
}
