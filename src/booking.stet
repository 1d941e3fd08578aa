// Changes to a schedule, and what each one does to the person's other trips.
import ./contract { Contract }
import ./count { count_by_rule, count_on, is_earned, is_earned_by_rule }
import ./cover { Partner, added_clash, adds_no_clash, is_apart_from, schedule_clash }
import ./days { Day }
import ./openings {
  Refusal, are_added_days_covered, is_added_day, is_allowed, refusal, stays_apart, trip_clash,
}
import ./pushing { have_first_dates, is_same_or_pushed, more_trips_free_no_date, rebook }
import ./schedule { Schedule, Trip, has_distinct_ids }
import ./travel_rules {
  earning_breach, fewer_trips_keep_rules, is_sound_by_rule, keeps_rules, stays_sound,
}

// A break that has begun can't be moved, so a correction to history may leave it `unearned`.
pub type Fate = moved(Trip) | canceled | unearned

// What a change does to a trip that it wasn't about.
pub data KnockOn { trip: Trip, fate: Fate }

// The new schedule is private, so that no route can save it without going through `accept`.
pub type Proposal { schedule: Schedule, pub readonly knock_ons: List<KnockOn> }

pub data NeedsConsent { knock_ons: List<KnockOn> }

pub fn Proposal.accept(self, may_reschedule: Bool) -> Schedule {
  claim succeeds == (may_reschedule or @knock_ons.is_empty())
  claim if succeeds { result == @schedule }

  if not may_reschedule and not @knock_ons.is_empty() {
    fail NeedsConsent { knock_ons: @knock_ons }
  }

  @schedule
}

spec fn Proposal.reports(self, trip: Trip) -> Bool {
  @knock_ons.any(knock_on => knock_on.trip == trip)
}

// A break that was taken under a shorter interval may not be earned by today's to begin with, so
// losing days of its count is enough.
spec fn is_left_unearned(trip: Trip, before: Schedule, after: Schedule) -> Bool {
  trip.is_rest()
    and not is_earned_by_rule(after, trip.leaves)
    and (is_earned_by_rule(before, trip.leaves)
      or count_by_rule(after, after.contract.start(), trip.leaves)
        < count_by_rule(before, before.contract.start(), trip.leaves))
}

spec fn Proposal.warns_if_unearned(self, trip: Trip, before: Schedule) -> Bool {
  not is_left_unearned(trip, before, @schedule) or @reports(trip)
}

spec fn KnockOn.is_true_of(self, after: Schedule) -> Bool {
  match @fate {
    :moved(now) => after.trips.has(now) and now.id == @trip.id and now != @trip
    :canceled => every now in after.trips { now.id != @trip.id }
    :unearned =>
      after.trips.has(@trip) and @trip.is_rest() and not is_earned_by_rule(after, @trip.leaves)
  }
}

// The only kind of trip that booking `trip` may push.
spec fn is_later_break(other: Trip, trip: Trip, today: Day) -> Bool {
  other.is_coming_break(today) and other.leaves >= trip.leaves
}

// Books a trip, in place of the one that has its id, if there is one. Later breaks give way to it.
pub fn book(before: Schedule, trip: Trip, partners: [Partner], today: Day) -> Proposal {
  spec staying =
    before.trips.filter(other => other.id != trip.id and not is_later_break(other, trip, today))
  spec later =
    before.trips.filter(other => other.id != trip.id and is_later_break(other, trip, today))

  // It's accepted exactly if the rules allow it beside the trips that stay.
  claim any rest: Schedule {
    rest.contract == before.contract
      and rest.trips == staying
      and succeeds
        == if trip.leaves > today {
          is_allowed(rest, trip, partners)
        } else {
          may_record(rest, trip, partners, before.trip(trip.id))
        }
  }

  // A record or a correction is only refused over a day that it adds.
  claim if trip.leaves <= today and fails Refusal.clash(clash) {
    is_added_day(clash.day, trip, before.trip(trip.id))
  }

  claim if succeeds and is_sound_by_rule(before, today) { is_sound_by_rule(result.schedule, today) }
  claim if succeeds and is_apart_from(before, partners, today) {
    is_apart_from(result.schedule, partners, today)
  }

  // It holds the trip that was asked for, those that stay, and nothing else but the later breaks.
  claim if succeeds {
    result.schedule.contract == before.contract and result.schedule.trips.has(trip)
  }

  claim if succeeds {
    every other in staying { result.schedule.trips.has(other) }
  }

  claim if succeeds {
    every now in result.schedule.trips {
      now == trip
        or staying.has(now)
        or later.any(was => is_same_or_pushed(was, now, before.contract))
    }
  }

  claim if succeeds and has_distinct_ids(before.trips) { has_distinct_ids(result.schedule.trips) }

  // No break is pushed further than it has to be, or canceled while there's a date for it.
  claim if succeeds {
    have_first_dates(result.schedule, staying + [trip], later, partners)
  }

  // Each knock-on is about another of the person's trips, and says what became of it.
  claim if succeeds {
    every knock_on in result.knock_ons {
      before.trips.has(knock_on.trip)
        and knock_on.trip.id != trip.id
        and knock_on.is_true_of(result.schedule)
    }
  }

  // Every other trip is just as it was, or is reported.
  claim if succeeds {
    every other in before.trips {
      other.id == trip.id or result.schedule.trips.has(other) or result.reports(other)
    }
  }

  claim if succeeds {
    every other in before.trips {
      other.id == trip.id or result.warns_if_unearned(other, before)
    }
  }

  var after = copy before
  after.retain(other => other.id != trip.id and not gives_way(other, trip, today))
  prove after.trips == staying
  refused = if trip.has_begun(today) {
    refusal_of_record(after, trip, partners, before.trip(trip.id))
  } else {
    refusal(after, trip, partners)
  }

  if refused is some(reason) { fail reason }
  spec without_it = after
  proof fewer_trips_keep_rules(after, before)
  after.add(trip)
  prove if is_sound_by_rule(before, today) { is_sound_by_rule(after, today) } by {
    stays_sound(without_it, trip, after, today)
  }

  queue = before.trips.filter(other => other.id != trip.id and gives_way(other, trip, today))
  prove queue == later
  spec fixed = after.trips
  prove if has_distinct_ids(before.trips) { has_distinct_ids(staying) and has_distinct_ids(later) }
  prove if has_distinct_ids(before.trips) { has_distinct_ids(fixed) }
  prove if has_distinct_ids(before.trips) {
    every one in fixed {
      every other in queue { one.id != other.id }
    }
  }

  prove if has_distinct_ids(before.trips) { has_distinct_ids(fixed + queue) }
  rebook(edit after, queue, partners)
  proof more_trips_free_no_date(after, fixed, staying + [trip], later, partners)
  proof stays_apart(before, after, partners, today)
  Proposal { schedule: after, knock_ons: knock_ons_of(before, after, trip.id) }
}

// What a change has done to the person's trips, apart from any that it was about.
fn knock_ons_of(before: Schedule, after: Schedule, own_id: Text?) -> List<KnockOn> {
  claim every knock_on in result {
    before.trips.has(knock_on.trip) and knock_on.trip.id != own_id and knock_on.is_true_of(after)
  }

  claim every other in before.trips {
    other.id == own_id
      or result.any(knock_on => knock_on.trip == other)
      or (after.trips.has(other) and not is_left_unearned(other, before, after))
  }

  before.trips.filter(other => other.id != own_id).filter_map(other => {
    fate = fate_of(other, after)
      else if loses_its_count(other, before, after) { some(Fate.unearned) } else { none }
    KnockOn { trip: other, fate: try fate }
  })
}

fn gives_way(other: Trip, trip: Trip, today: Day) -> Bool {
  other.is_rest() and other.leaves >= trip.leaves and not other.has_begun(today)
}

// A trip that has begun is a record of what happened, so it needn't match the timetable or a
// break's length. An officer can also correct a break's return without it being judged again, and
// a trip may keep days that it shared with a partner before they were paired.
spec fn may_record(schedule: Schedule, trip: Trip, partners: [Partner], replaced: Trip?) -> Bool {
  schedule.has_room(trip)
    and are_added_days_covered(trip, replaced, partners)
    and (trip.purpose is not :rest
      or (replaced is some(was) and was.purpose is :rest and was.leaves == trip.leaves)
      or is_earned_by_rule(schedule, trip.leaves))
}

fn refusal_of_record(
  schedule: Schedule,
  trip: Trip,
  partners: [Partner],
  replaced: Trip?,
) -> Refusal? {
  claim (result is none) == may_record(schedule, trip, partners, replaced)

  if schedule.obstacle(trip) is some(obstacle) { return :no_room(obstacle) }
  was_break_then = replaced is some(was) and was.is_rest() and was.leaves == trip.leaves
  if trip.is_rest()
      and not was_break_then
      and earning_breach(schedule, trip.leaves) is some(found) {
    return :breach(found)
  }

  trip_clash(trip, partners, replaced).map(clash => :clash(clash))
}

// Unlike a new policy, a new contract can also change what happened on days that are past.
pub fn change_contract(
  before: Schedule,
  contract: Contract,
  partners: [Partner],
  today: Day,
) -> Proposal {
  claim if succeeds {
    replan(contract, before.trips, partners, today) returns fitted
      and result.schedule == fitted.schedule
  }

  claim if succeeds { adds_no_clash(before, result.schedule, partners) }
  claim if succeeds {
    every trip in before.trips {
      (result.schedule.trips.has(trip) or result.reports(trip))
        and result.warns_if_unearned(trip, before)
    }
  }

  claim if succeeds {
    every knock_on in result.knock_ons {
      before.trips.has(knock_on.trip) and knock_on.is_true_of(result.schedule)
    }
  }

  after = replan(contract, before.trips, partners, today).schedule
  if added_clash(before, after, partners) is some(clash) { fail Refusal.clash(clash) }
  Proposal { schedule: after, knock_ons: knock_ons_of(before, after, none) }
}

spec fn is_break_to_fit(trip: Trip, today: Day, lost_todays_flight: Bool) -> Bool {
  trip.purpose is :rest and trip.is_yet_to_leave(today, lost_todays_flight)
}

// Fits trips, which are in order, to a new contract or policy. Those that have left can't move. If
// the person has `lost_todays_flight`, the trip that was to leave today is pushed like a coming
// one.
pub fn replan(
  contract: Contract,
  trips: [Trip],
  partners: [Partner],
  today: Day,
  lost_todays_flight: Bool = false,
) -> Proposal {
  claim if succeeds {
    is_apart_from(result.schedule, partners, today) and every trip in result.schedule.trips {
      if trip.is_yet_to_leave(today, lost_todays_flight) { keeps_rules(result.schedule, trip) }
    }
  }

  claim if succeeds {
    every trip in trips { result.schedule.trips.has(trip) or result.reports(trip) }
  }

  claim if succeeds {
    every knock_on in result.knock_ons {
      trips.has(knock_on.trip) and knock_on.is_true_of(result.schedule)
    }
  }

  // It holds the new contract, every trip that has left, and nothing else but those yet to leave.
  claim if succeeds { result.schedule.contract == contract }
  claim if succeeds {
    every trip in trips {
      trip.is_yet_to_leave(today, lost_todays_flight) or result.schedule.trips.has(trip)
    }
  }

  claim if succeeds {
    every now in result.schedule.trips {
      trips.has(now)
        or trips.any(
          was => was.is_yet_to_leave(today, lost_todays_flight)
            and is_same_or_pushed(was, now, contract)
        )
    }
  }

  claim if succeeds and has_distinct_ids(trips) { has_distinct_ids(result.schedule.trips) }

  // No break is pushed further than it has to be, or canceled while there's a date for it.
  claim if succeeds {
    have_first_dates(
      result.schedule,
      result.schedule.trips.filter(trip => not is_break_to_fit(trip, today, lost_todays_flight)),
      trips.filter(trip => is_break_to_fit(trip, today, lost_todays_flight)),
      partners,
    )
  }

  var after = Schedule(contract), misfits = List<Trip>(), breaks = List<Trip>()
  for at, trip in trips {
    invariant every each in after.trips {
      if each.is_yet_to_leave(today, lost_todays_flight) { keeps_rules(after, each) }
    }

    invariant breaks == trips[..at].filter(each => is_break_to_fit(each, today, lost_todays_flight))
    invariant every each in after.trips {
      trips[..at].has(each) and not is_break_to_fit(each, today, lost_todays_flight)
    }

    invariant every each in misfits {
      trips[..at].has(each)
        and each.is_yet_to_leave(today, lost_todays_flight)
        and not each.is_rest()
    }

    invariant every each in trips[..at] {
      each.is_yet_to_leave(today, lost_todays_flight) or after.trips.has(each)
    }

    invariant if has_distinct_ids(trips) { has_distinct_ids(after.trips + misfits) }

    if trip.has_left(today, lost_todays_flight) {
      if after.obstacle(trip) is not none { fail Refusal.contradicts(trip) }
      after.add(trip)
    } else if trip.is_rest() {
      breaks.push(trip)
    } else if refusal(after, trip, partners) is none {
      after.add(trip)
    } else {
      misfits.push(trip)
    }
  }

  // Absences go first, since whether a break is earned depends on them.
  rebook(edit after, misfits, partners)
  spec fixed = after.trips
  prove if has_distinct_ids(trips) { has_distinct_ids(fixed + breaks) }
  rebook(edit after, breaks, partners)
  proof more_trips_free_no_date(
    after,
    fixed,
    after.trips.filter(trip => not is_break_to_fit(trip, today, lost_todays_flight)),
    breaks,
    partners,
  )

  // A transfer, or a trip that has begun, can't go around a partner.
  if schedule_clash(after, partners, today) is some(clash) { fail Refusal.clash(clash) }
  Proposal { schedule: after, knock_ons: moved_or_canceled(trips, after) }
}

pub fn moved_or_canceled(trips: [Trip], after: Schedule) -> List<KnockOn> {
  trips.filter_map(trip => KnockOn { trip, fate: try fate_of(trip, after) })
}

// Returns none if the trip is still there, unchanged.
fn fate_of(trip: Trip, after: Schedule) -> Fate? {
  now = after.trip(trip.id) else return :canceled
  if now == trip { none } else { :moved(now) }
}

fn loses_its_count(trip: Trip, before: Schedule, after: Schedule) -> Bool {
  if not trip.is_rest() or is_earned(after, trip.leaves) { return false }
  is_earned(before, trip.leaves) or count_on(after, trip.leaves) < count_on(before, trip.leaves)
}
