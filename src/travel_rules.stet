// What a station asks of a trip that hasn't begun.
import ./count { count_on, is_earned, is_earned_by_rule }
import ./days { Day, weekday_of }
import ./policy { FlightDays, Station }
import ./schedule { Schedule, Trip }

pub data Shortfall { days_on_site: Int, days_needed: Int }

pub type Breach =
  | no_flight_out
  | no_flight_back
  | wrong_travel_time
  | no_breaks_here
  | too_long
  | too_near_end
  | unearned(Shortfall)

// Returns the first day with a flight, from `day` on.
pub fn next_flight(flights: FlightDays, day: Day) -> Day {
  var found = day
  while not flights.has(weekday_of(found)) { found += 1 }
  found
}

pub fn is_on_flights(trip: Trip, station: Station) -> Bool {
  station.flights_out.has(weekday_of(trip.leaves))
    and station.flights_back.has(weekday_of(trip.flies_back))
}

// It makes no difference whether the trip is already in the schedule.
pub fn breach(schedule: Schedule, trip: Trip) -> Breach? {
  require schedule.contract.has(trip.leaves)
  claim if result is none { keeps_rules(schedule, trip) }

  station = schedule.contract.posting_on(trip.leaves).station
  if not station.flights_out.has(weekday_of(trip.leaves)) { return :no_flight_out }
  if not station.flights_back.has(weekday_of(trip.flies_back)) { return :no_flight_back }
  if trip.travel_days != station.travel_days { return :wrong_travel_time }
  if not trip.is_rest() { return none }

  rule = station.rest else return :no_breaks_here
  if trip.flies_back > next_flight(station.flights_back, trip.first_day_away() + rule.break_days) {
    return :too_long
  }

  if trip.last() + rule.min_days_left > schedule.contract.end() { return :too_near_end }
  earning_breach(schedule, trip.leaves)
}

// Says why a break that leaves on `day` isn't earned, if it isn't.
pub fn earning_breach(schedule: Schedule, day: Day) -> Breach? {
  require schedule.contract.has(day)
  claim (result is none) == is_earned_by_rule(schedule, day)

  if is_earned(schedule, day) { return none }
  days_needed = count.days_needed(schedule, day) else return :no_breaks_here
  :unearned(Shortfall { days_on_site: count_on(schedule, day), days_needed })
}

// The trip is on its station's flights, and it's earned if it's a rest break.
pub spec fn keeps_rules(schedule: Schedule, trip: Trip) -> Bool {
  schedule.contract.postings.any(posting => {
    posting.first <= trip.leaves <= posting.last and is_on_flights(trip, posting.station)
  }) and (not trip.is_rest() or is_earned_by_rule(schedule, trip.leaves))
}

// Trips that have begun are history, so a later change of policy can't make them wrong.
pub fn is_sound(schedule: Schedule, today: Day) -> Bool {
  claim if result {
    every trip in schedule.trips { trip.has_begun(today) or keeps_rules(schedule, trip) }
  }

  schedule.trips.all(trip => trip.has_begun(today) or breach(schedule, trip) is none)
}
