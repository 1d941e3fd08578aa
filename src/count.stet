// The count of days on site that earns a rest break.
import ./calendar { is_counted, is_restart, stretch_on }
import ./schedule { Schedule }

// The rule, a day at a time: this is the count on the morning of `day`, if it was 0 on `since`.
pub spec fn count_by_rule(schedule: Schedule, since: Int, day: Int) -> Int {
  claim result >= 0
  decreases max(day - since, 0)

  if day <= since or is_restart(schedule, day - 1) { return 0 }
  count_by_rule(schedule, since, day - 1) + if is_counted(schedule, day - 1) { 1 } else { 0 }
}

// Works that out a stretch at a time, going back to the last restart.
pub fn count_since(schedule: Schedule, since: Int, day: Int) -> Int {
  require schedule.contract.start() <= since and day <= schedule.contract.end() + 1
  claim result == count_by_rule(schedule, since, day)

  var count = 0, at = day
  while at > since {
    // `count` has the days from `at` on, and the rule gives the rest.
    invariant count + count_by_rule(schedule, since, at) == count_by_rule(schedule, since, day)

    stretch = stretch_on(schedule, at - 1)
    if stretch.clock is :restarts { break }
    first = max(stretch.first, since)
    paused_from = if stretch.clock is :runs_until(stop) { stop.clamp(first, at) } else { first }
    count += paused_from - first
    proof over_a_stretch(schedule, since, first, paused_from, true)
    proof over_a_stretch(schedule, since, paused_from, at, false)
    at = first
  }

  count
}

proof fn over_a_stretch(schedule: Schedule, since: Int, first: Int, end: Int, runs: Bool) {
  require since <= first <= end
  require every day in first..end {
    not is_restart(schedule, day) and is_counted(schedule, day) == runs
  }

  claim count_by_rule(schedule, since, end)
    == count_by_rule(schedule, since, first) + if runs { end - first } else { 0 }
  decreases end - first

  if first < end { over_a_stretch(schedule, since, first, end - 1, runs) }
}

pub proof fn no_trip_adds_to_the_count(part: Schedule, whole: Schedule, since: Int, day: Int) {
  require part.is_part_of(whole)
  claim count_by_rule(whole, since, day) <= count_by_rule(part, since, day)
  decreases max(day - since, 0)

  if since < day { no_trip_adds_to_the_count(part, whole, since, day - 1) }
}

pub proof fn later_trips_leave_the_count(part: Schedule, whole: Schedule, since: Int, day: Int) {
  require part.is_part_of(whole)
  require every trip in whole.trips { part.trips.has(trip) or trip.leaves >= day }
  claim count_by_rule(whole, since, day) == count_by_rule(part, since, day)
  decreases max(day - since, 0)

  if since < day { later_trips_leave_the_count(part, whole, since, day - 1) }
}

pub proof fn grows_a_day_at_a_time(schedule: Schedule, since: Int, day: Int, later: Int) {
  require day <= later
  claim count_by_rule(schedule, since, later) <= count_by_rule(schedule, since, day) + later - day
  decreases later - day

  if day < later { grows_a_day_at_a_time(schedule, since, day, later - 1) }
}

// The days on site toward the next break, on the morning of `day`.
pub fn count_on(schedule: Schedule, day: Int) -> Int {
  count_since(schedule, schedule.contract.start(), day)
}

// The count that a break needs if it leaves on `day`, or none if that day's station has no breaks.
pub fn days_needed(schedule: Schedule, day: Int) -> Int? {
  schedule.contract.posting_on(day).station.rest.map(rule => 7 * rule.interval_weeks)
}

// A break that leaves on `day` has had all the weeks on site that its station asks for.
pub spec fn is_earned_by_rule(schedule: Schedule, day: Int) -> Bool {
  schedule.contract.postings.any(posting => {
    posting.first <= day <= posting.last
      and posting.station.rest is some(rule)
      and count_by_rule(schedule, schedule.contract.start(), day) >= 7 * rule.interval_weeks
  })
}

pub fn is_earned(schedule: Schedule, day: Int) -> Bool {
  require schedule.contract.has(day)
  claim result == is_earned_by_rule(schedule, day)

  days_needed(schedule, day) is some(needed) and count_on(schedule, day) >= needed
}
