// What a station asks of a trip that hasn't begun.
import ./count { count_on, is_earned, is_earned_by_rule }
import ./days { Day }
import ./flights { Way }
import ./policy { Station }
import ./schedule { Schedule, Trip }

pub data Shortfall { days_on_site: Int, days_needed: Int }

pub type Breach =
  | no_flight_out
  | no_flight_back
  | wrong_travel_time
  | no_breaks_here
  | too_long
  | too_near_end
  | unearned(Shortfall)

pub spec fn has_flight(station: Station, way: Way, day: Int) -> Bool {
  Day.of(day) is some(known) and station.flies(way, known)
}

spec fn has_no_flight_back_in(station: Station, first: Int, end: Int) -> Bool {
  every day in first..end { not has_flight(station, :back, day) }
}

pub spec fn is_next_flight_back(station: Station, since: Int, day: Int) -> Bool {
  since <= day and has_flight(station, :back, day) and has_no_flight_back_in(station, since, day)
}

// Returns the first day with a flight back, from `day` on.
pub fn next_flight_back(station: Station, day: Day) -> Day {
  claim is_next_flight_back(station, day, result)

  var found = day
  while not station.flies(:back, found) { found += 1 }
  found
}

// It makes no difference whether the trip is already in the schedule.
pub fn breach(schedule: Schedule, trip: Trip) -> Breach? {
  require schedule.contract.has(trip.leaves)
  claim (result is none) == keeps_rules(schedule, trip)

  station = schedule.contract.posting_on(trip.leaves).station
  if not station.flies(:out, trip.leaves) { return :no_flight_out }
  if not station.flies(:back, trip.flies_back) { return :no_flight_back }
  if trip.travel_days != station.travel_days { return :wrong_travel_time }
  if not trip.is_rest() { return none }

  rule = station.rest else return :no_breaks_here
  if trip.flies_back > next_flight_back(station, trip.first_day_away() + rule.break_days) {
    return :too_long
  }

  if trip.last() + rule.min_days_left > schedule.contract.end() { return :too_near_end }
  earning_breach(schedule, trip.leaves)
}

// Says why a break that leaves on `day` isn't earned, if it isn't.
pub fn earning_breach(schedule: Schedule, day: Day) -> Breach? {
  require schedule.contract.has(day)
  claim (result is none) == is_earned_by_rule(schedule, day)

  if is_earned(schedule, day) { return none }
  days_needed = count.days_needed(schedule, day) else return :no_breaks_here
  :unearned(Shortfall { days_on_site: count_on(schedule, day), days_needed })
}

// The trip is on its station's flights. A rest break is also no longer than a full one, and leaves
// enough of the contract.
spec fn suits_station(trip: Trip, station: Station, contract_end: Int) -> Bool {
  has_flight(station, :out, trip.leaves)
    and has_flight(station, :back, trip.flies_back)
    and trip.travel_days == station.travel_days
    and (not trip.is_rest()
      or (station.rest is some(rule)
        and has_no_flight_back_in(station, trip.first_day_away() + rule.break_days, trip.flies_back)
        and contract_end - trip.last() >= rule.min_days_left))
}

// The trip suits the station that it leaves from, and it's earned if it's a rest break.
pub spec fn keeps_rules(schedule: Schedule, trip: Trip) -> Bool {
  schedule.contract.postings.any(posting => {
    posting.first <= trip.leaves <= posting.last
      and suits_station(trip, posting.station, schedule.contract.end())
  }) and (not trip.is_rest() or is_earned_by_rule(schedule, trip.leaves))
}

// Canceling trips can't make another break the rules.
pub proof fn fewer_trips_keep_rules(part: Schedule, whole: Schedule) {
  require part.is_part_of(whole)
  claim every trip: Trip {
    if keeps_rules(whole, trip) { keeps_rules(part, trip) }
  } by {
    count.no_trip_adds_to_the_count(part, whole, whole.contract.start(), trip.leaves)
  }
}

// Trips that have begun are history, so a later change of policy can't make them wrong.
pub spec fn is_sound_by_rule(schedule: Schedule, today: Day) -> Bool {
  every trip in schedule.trips { trip.leaves <= today or keeps_rules(schedule, trip) }
}

// A trip that keeps the rules can be added, so long as no coming break follows it.
pub proof fn stays_sound(before: Schedule, added: Trip, after: Schedule, today: Day) {
  require before.is_part_of(after),
    every trip in after.trips { trip == added or before.trips.has(trip) }
  require is_sound_by_rule(before, today), added.leaves <= today or keeps_rules(before, added)
  require every trip in before.trips {
    not trip.is_coming_break(today) or trip.leaves <= added.leaves
  }

  claim is_sound_by_rule(after, today)

  prove every trip in after.trips {
    if trip.is_coming_break(today) { is_earned_by_rule(after, trip.leaves) }
  } by {
    count.later_trips_leave_the_count(before, after, after.contract.start(), trip.leaves)
  }
}

pub fn is_sound(schedule: Schedule, today: Day) -> Bool {
  claim result == is_sound_by_rule(schedule, today)

  schedule.trips.all(trip => trip.has_begun(today) or breach(schedule, trip) is none)
}
