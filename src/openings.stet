// Turns a wish for a trip into flights, and finds the dates on which it can be booked.
import ./contract { Contract }
import ./cover { Clash, Partner, first_day_off }
import ./days { Day, weekday_of }
import ./policy { Station, TravelDays }
import ./schedule { Obstacle, Purpose, Schedule, Trip }
import ./travel_rules { Breach, breach, next_flight }

// When to come back. `days` and `full_break` take the first flight after that many days away.
pub type Stay = until(Day) | days(Int) | full_break

pub data Wish {
  id: Text,
  purpose: Purpose,
  stay: Stay,
  travel_days: TravelDays? = none,  // Without this, it takes its station's.
}

// The same trip on other dates.
pub fn wish_for(trip: Trip) -> Wish {
  Wish { id: trip.id, purpose: trip.purpose, stay: :days(trip.days_away()) }
}

// Why a change can't be made. `contradicts` has a trip that has begun, and that a new contract has
// no room for.
pub type Refusal =
  | back_too_soon
  | no_room(Obstacle)
  | breach(Breach)
  | clash(Clash)
  | contradicts(Trip)

pub fn Wish.leaving_on(self, leaves: Day, contract: Contract) -> Trip {
  claim if succeeds { result.id == @id and result.leaves == leaves }

  if not contract.has(leaves) { fail Refusal.no_room(:outside_contract) }
  station = contract.posting_on(leaves).station
  travel_days = @travel_days else station.travel_days
  gets_there = leaves + travel_days
  flies_back = match @stay {
    :until(day) => day
    :days(days) if @purpose is :rest =>
      next_flight(station.flights_back, gets_there + min(days, break_days(station)))
    :days(days) => next_flight(station.flights_back, gets_there + days)
    :full_break => next_flight(station.flights_back, gets_there + break_days(station))
  }

  if flies_back < gets_there { fail Refusal.back_too_soon }
  Trip { id: @id, purpose: @purpose, leaves, flies_back, travel_days }
}

fn break_days(station: Station) -> Int {
  station.rest?.break_days else fail Refusal.breach(:no_breaks_here)
}

// Returns the first of the trip's days on which a partner is off site too.
pub fn trip_clash(trip: Trip, partners: [Partner]) -> Clash? {
  clashes = partners.filter_map(partner => {
    Clash {
      partner: partner.name,
      day: try first_day_off(partner.schedule, trip.leaves, trip.last()),
    }
  })

  clashes.min_by(clash => clash.day)
}

// Says why a coming trip can't be added to the schedule, if it can't. It doesn't look at what the
// trip would do to later breaks.
pub fn refusal(schedule: Schedule, trip: Trip, partners: [Partner]) -> Refusal? {
  if schedule.obstacle(trip) is some(obstacle) { return :no_room(obstacle) }
  if breach(schedule, trip) is some(found) { return :breach(found) }
  trip_clash(trip, partners).map(clash => :clash(clash))
}

// Returns the earliest form of the trip, from `since` on, that the person's own schedule has no
// objection to, and that `suits`.
pub fn first_opening(schedule: Schedule, wish: Wish, since: Int, suits: fn(Trip) -> Bool) -> Trip? {
  for posting in schedule.contract.postings {
    for day in max(since, posting.arrives())..=posting.last {
      if not posting.station.flights_out.has(weekday_of(day)) { continue }
      trip = wish.leaving_on(day, schedule.contract) catch Refusal(_) { continue }
      if refusal(schedule, trip, []) is none and suits(trip) { return trip }
    }
  }

  none
}
