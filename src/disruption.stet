// What a change of flights does to one person's trips, before any is pushed.
import ./calendar { is_away, is_on_site, is_traveling }
import ./contract { Contract }
import ./days { Day }
import ./draft { Draft }
import ./flights { Way }
import ./policy { Station }
import ./schedule { Schedule, Trip, has_distinct_ids }
import ./travel_rules { has_flight, is_next_flight_back, is_sound_by_rule, next_flight_back }

// A station before and after a change, which takes away no flight before the day `since`.
pub data Disruption { id: Text, was: Station, now: Station, since: Int }

// Returns a person's trips as this change leaves them.
pub fn Disruption.draft(self, schedule: Schedule, today: Day) -> Draft {
  claim @disrupts(schedule, result, today)
  claim if has_distinct_ids(schedule.trips) { has_distinct_ids(result.trips) }

  lost_todays_flight = schedule.trips.any(trip => {
    trip.leaves == today and not trip.is_recorded and @takes_away(schedule, trip, :out)
  })

  trips = schedule.trips.map(trip => {
    if trip.has_left(today, lost_todays_flight) {
      @after_waiting(schedule, trip)
    } else {
      @shortened(schedule, trip)
    }
  })

  Draft { trips, lost_todays_flight }
}

// A trip that has left, and loses its flight back, is stranded until the next one.
fn Disruption.after_waiting(self, schedule: Schedule, trip: Trip) -> Trip {
  if not @takes_away(schedule, trip, :back) { return trip }
  Trip { ..trip, flies_back: next_flight_back(@now, trip.flies_back) }
}

// A coming trip takes the first added flight that brings it back sooner, once it has had the days
// away that it remembers.
fn Disruption.shortened(self, schedule: Schedule, trip: Trip) -> Trip {
  claim @is_same_or_shortened(trip, result)

  if schedule.contract.posting_on(trip.leaves).station_name != @id { return trip }
  var days: Int = trip.days_asked else @now.rest?.break_days else return trip
  if trip.is_rest() { days = min(days, @now.rest?.break_days else return trip) }
  for day in trip.first_day_away() + days..trip.flies_back {
    if @now.flies(:back, day) and not @was.flies(:back, day) {
      return Trip { ..trip, flies_back: day }
    }
  }

  trip
}

fn Disruption.takes_away(self, schedule: Schedule, trip: Trip, way: Way) -> Bool {
  claim result == @has_taken(schedule.contract, trip, way)

  day = trip.flies_on(way)
  schedule.contract.posting_on(trip.leaves).station_name == @id
    and day >= @since
    and @was.flies(way, day)
    and not @now.flies(way, day)
}

// The trip is from this station, and its flight that way ran before the change and doesn't after.
spec fn Disruption.has_taken(self, contract: Contract, trip: Trip, way: Way) -> Bool {
  day = if way is :out { trip.leaves } else { trip.flies_back }
  day >= @since
    and has_flight(@was, way, day)
    and not has_flight(@now, way, day)
    and contract.postings.any(
      posting => posting.first <= trip.leaves <= posting.last and posting.station_name == @id
    )
}

// The trip was to leave today, and never did.
spec fn Disruption.keeps_from_leaving(self, contract: Contract, trip: Trip, today: Day) -> Bool {
  trip.leaves == today and not trip.is_recorded and @has_taken(contract, trip, :out)
}

// `now` is what becomes of a trip that has left. It waits for the next flight if it's stranded, and
// nothing else about it changes.
spec fn Disruption.turns_into(self, contract: Contract, was: Trip, now: Trip) -> Bool {
  if not @has_taken(contract, was, :back) { return now == was }
  is_next_flight_back(@now, was.flies_back, now.flies_back)
    and now == Trip { ..was, flies_back: now.flies_back }
}

// Nothing becomes of a coming trip, unless it comes back sooner on a flight that was added.
spec fn Disruption.is_same_or_shortened(self, was: Trip, now: Trip) -> Bool {
  now == was
    or (was.first_day_away() <= now.flies_back < was.flies_back
      and now == Trip { ..was, flies_back: now.flies_back }
      and has_flight(@now, :back, now.flies_back)
      and not has_flight(@was, :back, now.flies_back))
}

pub spec fn Disruption.disrupts(self, schedule: Schedule, draft: Draft, today: Day) -> Bool {
  opaque
  draft.lost_todays_flight
      == schedule.trips.any(trip => @keeps_from_leaving(schedule.contract, trip, today))
    and draft.trips.size == schedule.trips.size
    and every i in 0..draft.trips.size {
      if draft.is_yet_to_leave(schedule.trips[i], today) {
        @is_same_or_shortened(schedule.trips[i], draft.trips[i])
      } else {
        @turns_into(schedule.contract, schedule.trips[i], draft.trips[i])
      }
    }
}

// The trips that have begun are those that had left, and only a stranded one has changed.
pub spec fn Disruption.keeps_begun_trips(self, was: Schedule, now: Schedule, today: Day) -> Bool {
  left = was.trips.filter(
    trip => trip.leaves <= today and not @keeps_from_leaving(was.contract, trip, today)
  )
  now.contract.has_terms_of(was.contract)
    and every trip in left { now.trips.any(kept => @turns_into(was.contract, trip, kept)) }
    and every kept in now.trips {
      kept.leaves > today or left.any(trip => @turns_into(was.contract, trip, kept))
    }
}

// No trip is on a flight that was taken away, but for one that has really left.
pub spec fn Disruption.is_avoided_by(self, schedule: Schedule, today: Day) -> Bool {
  every trip in schedule.trips {
    not @has_taken(schedule.contract, trip, :back)
      and (not @has_taken(schedule.contract, trip, :out)
        or (trip.is_recorded and trip.leaves == today))
  }
}

pub spec fn keeps_recorded_departures(today: Day, was: Schedule, now: Schedule) -> Bool {
  every trip in was.trips {
    if trip.is_recorded and trip.leaves <= today {
      now.trips.any(kept => kept.id == trip.id and kept.leaves == trip.leaves and kept.is_recorded)
    }
  }
}

pub spec fn has_same_places_before(today: Day, was: Schedule, now: Schedule) -> Bool {
  every day in 0..today {
    is_on_site(now, day) == is_on_site(was, day)
      and is_traveling(now, day) == is_traveling(was, day)
      and is_away(now, day) == is_away(was, day)
  }
}

spec fn Disruption.is_copied_to(self, contract: Contract) -> Bool {
  every posting in contract.postings { posting.station_name != @id or posting.station == @now }
}

pub proof fn fitting_keeps_begun_trips(
  disruption: Disruption,
  was: Schedule,
  draft: Draft,
  now: Schedule,
  today: Day,
) {
  require disruption.disrupts(was, draft, today), disruption.is_copied_to(now.contract)
  require now.contract.has_terms_of(was.contract)
  require draft.could_still_leave_today(now.contract, today)
    or draft.matches_begun_trips(now, today)
  claim disruption.keeps_begun_trips(was, now, today)

  prove not draft.could_still_leave_today(now.contract, today)

  prove every i in 0..was.trips.size {
    if not draft.is_yet_to_leave(was.trips[i], today) {
      now.trips.has(draft.trips[i])
        and disruption.turns_into(was.contract, was.trips[i], draft.trips[i])
    }
  }
}

pub proof fn does_no_harm(disruption: Disruption, was: Schedule, now: Schedule, today: Day) {
  require disruption.since >= today, disruption.keeps_begun_trips(was, now, today)
  require disruption.is_copied_to(now.contract), is_sound_by_rule(now, today)
  claim disruption.is_avoided_by(now, today)
  claim keeps_recorded_departures(today, was, now)
  claim has_same_places_before(today, was, now)
}
