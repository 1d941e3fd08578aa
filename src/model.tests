// A slow, plain version of the rules, which crosses off a calendar a day at a time. It reads the
// stored fields, and calls none of the code that it checks.
import ./contract { Posting }
import ./days { date_of }
import ./policy { FlightDays }
import ./schedule { Trip }

pub data Plan { postings: List<Posting>, trips: List<Trip> }

pub fn last_day(trip: Trip) -> Int { trip.flies_back + trip.travel_days - 1 }

fn takes_up(trip: Trip, day: Int) -> Bool { trip.leaves <= day <= last_day(trip) }

fn is_in_transit(posting: Posting, day: Int) -> Bool {
  posting.first <= day < posting.first + posting.travel_days
}

fn restarts(trip: Trip) -> Bool {
  :absence(_, rule) = trip.purpose else return true
  days_away = trip.flies_back - trip.leaves - trip.travel_days
  rule.count == :restarts or (rule.restarts_from_days is some(limit) and days_away >= limit)
}

fn flies(flights: FlightDays, day: Int) -> Bool {
  flights.any(weekday => Int(weekday) + 1 == date_of(day).weekday())
}

pub fn Plan.posting(self, day: Int) -> read Posting? {
  @postings.first_where(posting => posting.first <= day <= posting.last)
}

pub fn Plan.is_off(self, day: Int) -> Bool {
  @trips.any(trip => takes_up(trip, day)) or @postings.any(posting => is_in_transit(posting, day))
}

pub fn Plan.count(self, morning: Int) -> Int {
  var count = 0
  for posting in @postings {
    for day in posting.first..min(posting.last + 1, morning) {
      if @trips.first_where(trip => takes_up(trip, day)) is some(trip) {
        if restarts(trip) { count = 0 }
      } else if is_in_transit(posting, day) {
        if posting.effect == :restarts { count = 0 }
      } else if posting.station.rest is not none {
        count += 1
      }
    }
  }

  count
}

pub fn Plan.has_earned(self, day: Int) -> Bool {
  @posting(day)?.station.rest is some(rule) and @count(day) >= rule.interval_weeks * 7
}

// Returns the full break that leaves on this day, whether or not it's allowed.
pub fn Plan.full_break(self, leaves: Int) -> Trip? {
  station = (try @posting(leaves)).station
  var flies_back = leaves + station.travel_days + (try station.rest).break_days
  while not flies(station.flights_back, flies_back) { flies_back += 1 }
  Trip { id: "", purpose: :rest, leaves, flies_back, travel_days: station.travel_days }
}

pub fn Plan.without(self, id: Str) -> Plan {
  Plan { ..self, trips: @trips.filter(trip => trip.id != id) }
}

// Whether a coming trip, which isn't in the plan, is allowed beside what is.
pub fn Plan.allows(self, trip: Trip, partners: [Plan]) -> Bool {
  posting = @posting(trip.leaves) else return false
  station = posting.station
  if not flies(station.flights_out, trip.leaves) { return false }
  if not flies(station.flights_back, trip.flies_back) { return false }
  if trip.travel_days != station.travel_days { return false }
  for day in trip.leaves..=last_day(trip) {
    if day > posting.last or @is_off(day) or partners.any(plan => plan.is_off(day)) { return false }
  }

  if trip.purpose is not :rest { return true }
  (some(rule), some(full)) = (station.rest, @full_break(trip.leaves)) else return false
  days_left = @postings[@postings.size - 1].last - last_day(trip)
  trip.flies_back <= full.flies_back
    and days_left >= rule.min_days_left
    and @has_earned(trip.leaves)
}

// Returns the full break that leaves on this day, if it's allowed and costs no later break.
pub fn Plan.free_break(self, leaves: Int, partners: [Plan]) -> Trip? {
  trip = try @full_break(leaves)
  if not @allows(trip, partners) { return none }
  after = Plan { ..self, trips: @trips + [trip] }
  later = @trips.filter(other => other.purpose is :rest and other.leaves > leaves)
  if later.all(other => after.has_earned(other.leaves)) { trip } else { none }
}
