// A person's trips as a change of policy finds them, before any is pushed. Fitting always starts
// again from a draft, so a trip that was pushed in one round can go back in the next.
import ./contract { Contract }
import ./days { Day }
import ./schedule { Schedule, Trip }
import ./travel_rules { has_flight }

pub data Draft {
  trips: List<Trip>,

  // The trip that was to leave today has had its flight taken away, so it never left.
  lost_todays_flight: Bool = false,
}

pub fn Draft.has_left(self, trip: Trip, today: Day) -> Bool {
  trip.has_left(today, @lost_todays_flight)
}

pub spec fn Draft.is_yet_to_leave(self, trip: Trip, today: Day) -> Bool {
  trip.is_yet_to_leave(today, @lost_todays_flight)
}

// The two differ only in trips that are yet to leave.
pub spec fn Draft.agrees_on_what_left(self, other: Draft, today: Day) -> Bool {
  @lost_todays_flight == other.lost_todays_flight and every trip: Trip {
    @is_yet_to_leave(trip, today) or @trips.has(trip) == other.trips.has(trip)
  }
}

// The trip that never left could be given a flight today after all. No change of flights does that,
// but the code that fits trips can't know it.
pub spec fn Draft.could_still_leave_today(self, contract: Contract, today: Day) -> Bool {
  @lost_todays_flight
    and contract.postings.any(
      posting => posting.first <= today <= posting.last and has_flight(posting.station, :out, today)
    )
}

// The schedule's trips that have begun are exactly those of the draft that have left.
pub spec fn Draft.matches_begun_trips(self, schedule: Schedule, today: Day) -> Bool {
  every trip: Trip {
    (schedule.trips.has(trip) and trip.leaves <= today)
      == (@trips.has(trip) and not @is_yet_to_leave(trip, today))
  }
}
