// Where trips go when a change pushes them.
import ./contract { Contract }
import ./count
import ./cover { Partner }
import ./days { Day }
import ./openings { first_opening, has_cover, is_allowed, is_covered, refusal, wish_for }
import ./schedule { Schedule, Trip, has_distinct_ids }
import ./travel_rules { fewer_trips_keep_rules, is_sound_by_rule, keeps_rules, stays_sound }

// `now` is the trip as it was, or the same trip on flights that leave no earlier.
pub spec fn is_same_or_pushed(was: Trip, now: Trip, contract: Contract) -> Bool {
  now == was or (now.leaves >= was.leaves and wish_for(was).is_met_by(now, contract))
}

// No rule keeps a trip from these dates, if it goes around the `fixed` trips, and follows those
// that were `ahead` of it, wherever they are now.
spec fn is_free(
  option: Trip,
  after: Schedule,
  fixed: [Trip],
  ahead: [Trip],
  partners: [Partner],
) -> Bool {
  after.contract.postings.any(posting => option.is_within(posting))
    and keeps_rules(after, option)
    and is_covered(option, partners)
    and every other in fixed { other.is_clear_of(option) }
    and every was in ahead {
      every now in after.trips { now.id != was.id or now.last() < option.leaves }
    }
}

// If any dates are free for this trip of the queue, it wasn't canceled, and leaves no later than
// they do. If its own are free, it has kept them.
spec fn has_first_date(
  after: Schedule,
  fixed: [Trip],
  queue: [Trip],
  at: Int,
  partners: [Partner],
) -> Bool {
  was = queue.get(at) else return true
  every option: Trip {
    if is_same_or_pushed(was, option, after.contract)
        and is_free(option, after, fixed, queue[..at], partners) {
      after.trips.any(now => now.id == was.id and now.leaves <= option.leaves)
        and (option != was or after.trips.has(was))
    }
  }
}

pub spec fn have_first_dates(
  after: Schedule,
  fixed: [Trip],
  queue: [Trip],
  partners: [Partner],
) -> Bool {
  every at in 0..queue.size { has_first_date(after, fixed, queue, at, partners) }
}

pub proof fn more_trips_free_no_date(
  after: Schedule,
  fixed: [Trip],
  more: [Trip],
  queue: [Trip],
  partners: [Partner],
) {
  require have_first_dates(after, fixed, queue, partners), every trip in fixed { more.has(trip) }
  claim have_first_dates(after, more, queue, partners)
}

// The schedule is sound, and has no coming break whose count these trips could affect.
spec fn is_ready_for(queue: [Trip], schedule: Schedule, today: Day) -> Bool {
  is_sound_by_rule(schedule, today) and every booked in schedule.trips {
    not booked.is_coming_break(today) or every trip in queue { booked.leaves <= trip.leaves }
  }
}

// Puts trips back in order. Each keeps its dates if it can, or else takes the first later opening,
// or is left out. None goes before the one that it followed, whose count it might restart.
pub fn rebook(edit schedule: Schedule, queue: [Trip], partners: [Partner]) {
  claim (old schedule).is_part_of(schedule)
  claim every now in schedule.trips {
    (old schedule).trips.has(now)
      or queue.any(was => is_same_or_pushed(was, now, schedule.contract))
  }

  claim have_first_dates(schedule, (old schedule).trips, queue, partners)
  claim if has_distinct_ids((old schedule).trips + queue) { has_distinct_ids(schedule.trips) }
  claim every now in schedule.trips { (old schedule).trips.has(now) or is_covered(now, partners) }
  claim every now in schedule.trips { (old schedule).trips.has(now) or keeps_rules(schedule, now) }
  claim every today: Day {
    if is_ready_for(queue, old schedule, today) { is_sound_by_rule(schedule, today) }
  }

  var since = 0, dropped: Trip? = none
  for at, trip in queue {
    invariant every now in schedule.trips {
      (old schedule).trips.has(now)
        or (now.last() < since
          and queue[..at].any(was => is_same_or_pushed(was, now, schedule.contract)))
    }

    invariant if has_distinct_ids((old schedule).trips + queue) {
      has_distinct_ids(schedule.trips + queue[at..])
    }

    invariant every now in schedule.trips {
      (old schedule).trips.has(now) or keeps_rules(schedule, now)
    }

    invariant every today: Day {
      if is_ready_for(queue, old schedule, today) { is_sound_by_rule(schedule, today) }
    }

    invariant since == 0
      or schedule.trips.any(
        now => now.last() + 1 == since and queue[..at].any(was => was.id == now.id)
      )

    // Booking more trips frees no date, so a trip that had none still has none.
    invariant dropped is not some(earlier) or has_no_date(schedule, earlier, since, partners)
    invariant every done in 0..at {
      has_first_date(schedule, (old schedule).trips, queue, done, partners)
    }

    prove every option: Trip {
      if is_free(option, schedule, (old schedule).trips, queue[..at], partners) {
        option.leaves >= since and is_allowed(schedule, option, partners)
      }
    }

    placed = place(schedule, trip, since, partners, dropped) else {
      dropped = trip
      continue
    }

    spec before = schedule

    // allow(slow-guard): it tests for room with two binary searches.
    schedule.add(placed)
    proof fewer_trips_keep_rules(before, schedule)
    prove every today: Day {
      if is_ready_for(queue, old schedule, today) { is_sound_by_rule(schedule, today) }
    } by {
      stays_sound(before, placed, schedule, today)
    }

    prove every now in schedule.trips {
      if not (old schedule).trips.has(now) { keeps_rules(schedule, now) }
    } by {
      count.later_trips_leave_the_count(before, schedule, schedule.contract.start(), now.leaves)
    }

    since = placed.last() + 1
  }
}

spec fn has_no_date(schedule: Schedule, trip: Trip, since: Int, partners: [Partner]) -> Bool {
  every option: Trip {
    not (is_same_or_pushed(trip, option, schedule.contract)
      and option.leaves >= since
      and is_allowed(schedule, option, partners))
  }
}

// `dropped` is an earlier trip that had no date. It saves searching the rest of the contract again
// for each one that's like it.
fn place(schedule: Schedule, trip: Trip, since: Int, partners: [Partner], dropped: Trip?) -> Trip? {
  proved require dropped is not some(earlier) or has_no_date(schedule, earlier, since, partners)
  claim if result is some(now) {
    is_same_or_pushed(trip, now, schedule.contract)
      and now.leaves >= since
      and is_allowed(schedule, now, partners)
  }

  claim every option: Trip {
    if is_same_or_pushed(trip, option, schedule.contract)
        and option.leaves >= since
        and is_allowed(schedule, option, partners) {
      result is some(now) and now.leaves <= option.leaves and (option != trip or now == trip)
    }
  }

  if trip.leaves >= since and refusal(schedule, trip, partners) is none { return trip }
  if dropped is some(earlier)
      and earlier.leaves <= trip.leaves
      and (earlier.purpose, earlier.days_asked) == (trip.purpose, trip.days_asked) {
    prove every option: Trip {
      if wish_for(trip).is_met_by(option, schedule.contract)
          and is_allowed(schedule, option, partners) {
        wish_for(earlier).is_met_by(Trip { ..option, id: earlier.id }, schedule.contract)
          and is_allowed(schedule, Trip { ..option, id: earlier.id }, partners)
      }
    }

    return none
  }

  first_opening(
    schedule,
    wish_for(trip),
    max(since, trip.leaves),
    moved => has_cover(moved, partners),
  )
}
