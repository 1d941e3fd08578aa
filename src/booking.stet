// Changes to a schedule, and what each one does to the person's other trips.
import ./contract { Contract }
import ./count { is_earned, is_earned_by_rule }
import ./cover { Partner, are_apart, schedule_clash }
import ./days { Day }
import ./openings { Refusal, first_opening, refusal, trip_clash, wish_for }
import ./schedule { Schedule, Trip }
import ./travel_rules { earning_breach, is_sound, is_sound_by_rule }

// A break that has begun can't be moved, so a correction to history may leave it `unearned`.
pub type Fate = moved(Trip) | canceled | unearned

// What a change does to a trip that it wasn't about.
pub data KnockOn { trip: Trip, fate: Fate }

// The new schedule is private, so that no route can save it without going through `accept`.
pub type Proposal { schedule: Schedule, pub readonly knock_ons: List<KnockOn> }

pub data NeedsConsent { knock_ons: List<KnockOn> }

pub fn Proposal.accept(self, may_reschedule: Bool) -> Schedule {
  claim succeeds == (may_reschedule or @knock_ons.is_empty())
  claim if succeeds { result == @schedule }

  if not may_reschedule and not @knock_ons.is_empty() {
    fail NeedsConsent { knock_ons: @knock_ons }
  }

  @schedule
}

spec fn Proposal.reports(self, trip: Trip) -> Bool {
  @knock_ons.any(knock_on => knock_on.trip == trip)
}

// Books a trip, in place of the one that has its id, if there is one. Later breaks give way to it.
pub fn book(before: Schedule, trip: Trip, partners: [Partner], today: Day) -> Proposal {
  claim if succeeds { is_safe(result.schedule, partners, today) }

  // Every other trip is just as it was, or is reported.
  claim if succeeds {
    every other in before.trips {
      other.id == trip.id or result.schedule.trips.has(other) or result.reports(other)
    }
  }

  // No other break that was earned is left unearned without a word, even one that has begun.
  claim if succeeds {
    every other in before.trips {
      if other.id != trip.id and other.is_rest() and is_earned_by_rule(before, other.leaves) {
        is_earned_by_rule(result.schedule, other.leaves) or result.reports(other)
      }
    }
  }

  others = before.trips.filter(other => other.id != trip.id)
  var after = copy before
  after.retain(other => other.id != trip.id and not gives_way(other, trip, today))
  refused = if trip.has_begun(today) {
    refusal_of_record(
      after,
      trip,
      partners,
      keeps_its_date: before.trip(trip.id)?.leaves == trip.leaves,
    )
  } else {
    refusal(after, trip, partners)
  }

  if refused is some(reason) { fail reason }
  after.add(trip)
  rebook(edit after, others.filter(other => gives_way(other, trip, today)), partners)
  check_safe(after, partners, today)

  knock_ons = others.filter_map(other => {
    fate = fate_of(other, after)
      else if loses_its_count(other, before, after) { some(Fate.unearned) } else { none }
    KnockOn { trip: other, fate: try fate }
  })

  Proposal { schedule: after, knock_ons }
}

fn gives_way(other: Trip, trip: Trip, today: Day) -> Bool {
  other.is_rest() and other.leaves >= trip.leaves and not other.has_begun(today)
}

// A trip that has begun is a record of what happened, so it needn't match the timetable or a
// break's length. An officer can also correct its return without the break being judged again.
fn refusal_of_record(
  schedule: Schedule,
  trip: Trip,
  partners: [Partner],
  keeps_its_date: Bool,
) -> Refusal? {
  if schedule.obstacle(trip) is some(obstacle) { return :no_room(obstacle) }
  if trip.is_rest()
      and not keeps_its_date
      and earning_breach(schedule, trip.leaves) is some(found) {
    return :breach(found)
  }

  trip_clash(trip, partners).map(clash => :clash(clash))
}

// Fits trips, which are in order, to a new contract or policy. Those that have begun can't move.
pub fn replan(contract: Contract, trips: [Trip], partners: [Partner], today: Day) -> Proposal {
  claim if succeeds { is_safe(result.schedule, partners, today) }
  claim if succeeds {
    every trip in trips { result.schedule.trips.has(trip) or result.reports(trip) }
  }

  var after = Schedule(contract), misfits = List<Trip>(), breaks = List<Trip>()
  for trip in trips {
    if trip.has_begun(today) {
      if after.obstacle(trip) is not none { fail Refusal.contradicts(trip) }
      after.add(trip)
    } else if trip.is_rest() {
      breaks.push(trip)
    } else if refusal(after, trip, partners) is none {
      after.add(trip)
    } else {
      misfits.push(trip)
    }
  }

  // Absences go first, since whether a break is earned depends on them.
  rebook(edit after, misfits, partners)
  rebook(edit after, breaks, partners)
  check_safe(after, partners, today)
  knock_ons = trips.filter_map(trip => KnockOn { trip, fate: try fate_of(trip, after) })
  Proposal { schedule: after, knock_ons }
}

// Puts trips back in order. Each keeps its dates if it can, or else takes the first later opening,
// or is left out. None goes before the one that it followed, whose count it might restart.
fn rebook(edit schedule: Schedule, trips: [Trip], partners: [Partner]) {
  var since = 0
  for trip in trips {
    placed = place(schedule, trip, since, partners) else continue

    // allow(slow-guard): it tests for room with two binary searches.
    schedule.add(placed)
    since = placed.last() + 1
  }
}

fn place(schedule: Schedule, trip: Trip, since: Int, partners: [Partner]) -> Trip? {
  if trip.leaves >= since and refusal(schedule, trip, partners) is none { return trip }
  first_opening(
    schedule,
    wish_for(trip),
    max(since, trip.leaves),
    moved => trip_clash(moved, partners) is none,
  )
}

// Returns none if the trip is still there, unchanged.
fn fate_of(trip: Trip, after: Schedule) -> Fate? {
  now = after.trip(trip.id) else return :canceled
  if now == trip { none } else { :moved(now) }
}

fn loses_its_count(trip: Trip, before: Schedule, after: Schedule) -> Bool {
  trip.is_rest() and is_earned(before, trip.leaves) and not is_earned(after, trip.leaves)
}

// Every coming trip has its flights, every coming break is earned, and no partner is off site on
// the same day.
spec fn is_safe(schedule: Schedule, partners: [Partner], today: Day) -> Bool {
  is_sound_by_rule(schedule, today)
    and every partner in partners { are_apart(schedule, partner.schedule, today) }
}

// The search only proposes dates. This has the last word on them.
fn check_safe(schedule: Schedule, partners: [Partner], today: Day) {
  claim if succeeds { is_safe(schedule, partners, today) }

  if not is_sound(schedule, today) { panic("a rescheduled trip breaks its station's rules") }
  if schedule_clash(schedule, partners, today) is some(clash) { fail Refusal.clash(clash) }
}
