// What a change of flights does to one person's trips, before any is pushed.
import ./calendar { is_away, is_on_site, is_traveling }
import ./contract { Contract }
import ./days { Day }
import ./flights { Way }
import ./policy { Station }
import ./refitting { Unmoved }
import ./schedule { Schedule, Trip, has_distinct_ids }
import ./travel_rules { has_flight, is_next_flight_back, is_sound_by_rule, next_flight_back }

// A station before and after a change, which takes away no flight before the day `since`.
pub data Disruption { id: Text, was: Station, now: Station, since: Int }

// Returns a person's trips, with any that's stranded on its next flight back, and any coming one
// on an added flight that brings it back sooner.
pub fn Disruption.unmoved(self, schedule: Schedule, today: Day) -> Unmoved {
  claim @disrupts(schedule, result, today)
  claim result.left_by <= today
  claim if has_distinct_ids(schedule.trips) { has_distinct_ids(result.trips) }

  never_left = schedule.trips.any(trip => {
    trip.leaves == today and not trip.is_recorded and @takes_away(schedule, trip, :out)
  })

  left_by: Day = if never_left { today - 1 } else { today }
  trips = schedule.trips.map(trip => {
    flies_back = if not trip.has_begun(left_by) {
      @added_flight_back(schedule, trip) else trip.flies_back
    } else if @takes_away(schedule, trip, :back) {
      next_flight_back(@now, trip.flies_back)
    } else {
      trip.flies_back
    }

    Trip { ..trip, flies_back }
  })

  Unmoved { trips, left_by }
}

fn Disruption.takes_away(self, schedule: Schedule, trip: Trip, way: Way) -> Bool {
  claim result == @has_taken(schedule.contract, trip, way)

  day = trip.flies_on(way)
  schedule.contract.posting_on(trip.leaves).station_name == @id
    and day >= @since
    and @was.flies(way, day)
    and not @now.flies(way, day)
}

// Returns the first new flight that would bring the trip back sooner, once it has had the days away
// that it remembers.
fn Disruption.added_flight_back(self, schedule: Schedule, trip: Trip) -> Day? {
  if schedule.contract.posting_on(trip.leaves).station_name != @id { return none }
  var days: Int = try (trip.days_asked else @now.rest?.break_days)
  if trip.is_rest() { days = min(days, try @now.rest?.break_days) }
  for day in trip.first_day_away() + days..trip.flies_back {
    if @now.flies(:back, day) and not @was.flies(:back, day) { return day }
  }

  none
}

// The trip is from this station, and its flight that way ran before the change and doesn't after.
spec fn Disruption.has_taken(self, contract: Contract, trip: Trip, way: Way) -> Bool {
  day = if way is :out { trip.leaves } else { trip.flies_back }
  day >= @since
    and has_flight(@was, way, day)
    and not has_flight(@now, way, day)
    and contract.postings.any(
      posting => posting.first <= trip.leaves <= posting.last and posting.station_name == @id
    )
}

// The trip never left.
spec fn Disruption.grounds(self, contract: Contract, trip: Trip, today: Day) -> Bool {
  trip.leaves == today and not trip.is_recorded and @has_taken(contract, trip, :out)
}

// `now` is what becomes of a trip that has left. It waits for the next flight if it's stranded, and
// nothing else about it changes.
spec fn Disruption.turns_into(self, contract: Contract, was: Trip, now: Trip) -> Bool {
  if not @has_taken(contract, was, :back) { return now == was }
  is_next_flight_back(@now, was.flies_back, now.flies_back)
    and now == Trip { ..was, flies_back: now.flies_back }
}

// Nothing becomes of a coming trip, unless it comes back sooner on a flight that was added.
spec fn Disruption.is_same_or_shortened(self, was: Trip, now: Trip) -> Bool {
  now == was
    or (now == Trip { ..was, flies_back: now.flies_back }
      and now.flies_back < was.flies_back
      and has_flight(@now, :back, now.flies_back)
      and not has_flight(@was, :back, now.flies_back))
}

pub spec fn Disruption.disrupts(self, schedule: Schedule, own: Unmoved, today: Day) -> Bool {
  opaque
  never_left = schedule.trips.any(trip => @grounds(schedule.contract, trip, today))
  own.left_by == (if never_left { today - 1 } else { today })
    and own.trips.size == schedule.trips.size
    and every i in 0..own.trips.size {
      if schedule.trips[i].leaves <= own.left_by {
        @turns_into(schedule.contract, schedule.trips[i], own.trips[i])
      } else {
        @is_same_or_shortened(schedule.trips[i], own.trips[i])
      }
    }
}

// The trips that have begun are those that had left, and only a stranded one has changed.
pub spec fn Disruption.keeps_begun_trips(self, was: Schedule, now: Schedule, today: Day) -> Bool {
  left = was.trips.filter(trip => trip.leaves <= today and not @grounds(was.contract, trip, today))
  now.contract.has_terms_of(was.contract)
    and every trip in left { now.trips.any(kept => @turns_into(was.contract, trip, kept)) }
    and every kept in now.trips {
      kept.leaves > today or left.any(trip => @turns_into(was.contract, trip, kept))
    }
}

// No trip is on a flight that was taken away, but for one that has really left.
pub spec fn Disruption.is_avoided_by(self, schedule: Schedule, today: Day) -> Bool {
  every trip in schedule.trips {
    not @has_taken(schedule.contract, trip, :back)
      and (not @has_taken(schedule.contract, trip, :out)
        or (trip.is_recorded and trip.leaves == today))
  }
}

pub spec fn keeps_recorded_departures(today: Day, was: Schedule, now: Schedule) -> Bool {
  every trip in was.trips {
    if trip.is_recorded and trip.leaves <= today {
      now.trips.any(kept => kept.id == trip.id and kept.leaves == trip.leaves and kept.is_recorded)
    }
  }
}

pub spec fn has_same_places_before(today: Day, was: Schedule, now: Schedule) -> Bool {
  every day in 0..today {
    is_on_site(now, day) == is_on_site(was, day)
      and is_traveling(now, day) == is_traveling(was, day)
      and is_away(now, day) == is_away(was, day)
  }
}

spec fn Disruption.is_copied_to(self, contract: Contract) -> Bool {
  every posting in contract.postings { posting.station_name != @id or posting.station == @now }
}

pub proof fn fitting_keeps_begun_trips(
  disruption: Disruption,
  was: Schedule,
  own: Unmoved,
  now: Schedule,
  today: Day,
) {
  require disruption.disrupts(was, own, today), disruption.is_copied_to(now.contract)
  require now.contract.has_terms_of(was.contract)
  require not own.is_grounded(now.contract, today) or own.is_past_of(now, today)
  claim disruption.keeps_begun_trips(was, now, today)

  prove own.is_grounded(now.contract, today)

  prove every i in 0..was.trips.size {
    if was.trips[i].leaves <= own.left_by {
      now.trips.has(own.trips[i])
        and disruption.turns_into(was.contract, was.trips[i], own.trips[i])
    }
  }
}

pub proof fn does_no_harm(disruption: Disruption, was: Schedule, now: Schedule, today: Day) {
  require disruption.since >= today, disruption.keeps_begun_trips(was, now, today)
  require disruption.is_copied_to(now.contract), is_sound_by_rule(now, today)
  claim disruption.is_avoided_by(now, today)
  claim keeps_recorded_departures(today, was, now)
  claim has_same_places_before(today, was, now)
}
