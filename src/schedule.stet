// One person's contract and trips. The type keeps them from overlapping.
import server/store
import ./contract { Contract, Posting }
import ./days { Day }
import ./flights { Way }
import ./policy { AbsenceRule, Effect, TravelDays, rest_kind }

// An absence has a copy of its kind's rule, which stays as it is once the trip has begun.
pub type Purpose = rest | absence(kind: Text, rule: AbsenceRule)

// A round trip from the station: travel out, days away, and travel back.
pub data Trip {
  id: Text,
  purpose: Purpose,
  leaves: Day,
  flies_back: Day,
  travel_days: TravelDays,

  // Its days away when a request last gave `flies_back` or changed its kind. It's none for a break
  // that has had neither.
  days_asked: Size?,

  // An officer entered its departure on that day or later, so it has really left, flight or not.
  is_recorded: Bool = false,
} where leaves + travel_days <= flies_back

pub Trip is store.Row {
  version = 2

  fn upgrade(take old: TripV1) -> Trip {
    Trip {
      id: old.id,
      purpose: old.purpose,
      leaves: old.leaves,
      flies_back: old.flies_back,
      travel_days: old.travel_days,
      days_asked: old.flies_back - old.leaves - old.travel_days,
    }
  }
}

// A trip as it was saved before it had `days_asked`.
data TripV1 { id: Text, purpose: Purpose, leaves: Day, flies_back: Day, travel_days: TravelDays }
  where leaves + travel_days <= flies_back

pub TripV1 is store.Row

pub fn Trip.is_rest(self) -> Bool { @purpose is :rest }

// What requests and replies call its purpose.
pub fn Trip.kind(self) -> Str {
  match @purpose {
    :rest => rest_kind
    :absence(kind, _) => kind
  }
}

pub fn Trip.has_begun(self, today: Day) -> Bool { @leaves <= today }

// A trip that has begun has left, unless it was to leave today, and a change has just taken that
// flight away.
pub fn Trip.has_left(self, today: Day, lost_todays_flight: Bool) -> Bool {
  if lost_todays_flight { @leaves < today } else { @has_begun(today) }
}

pub spec fn Trip.is_yet_to_leave(self, today: Day, lost_todays_flight: Bool) -> Bool {
  @leaves > today or (@leaves == today and lost_todays_flight)
}

// Returns the trip as it's kept when a request gives its departure. Only an officer can give one
// that isn't still to come.
pub fn Trip.as_entered(self, today: Day) -> Trip { Trip { ..self, is_recorded: @has_begun(today) } }

pub spec fn Trip.is_coming_break(self, today: Day) -> Bool { @purpose is :rest and @leaves > today }

pub fn Trip.flies_on(self, way: Way) -> Day {
  if way is :out { @leaves } else { @flies_back }
}

pub fn Trip.first_day_away(self) -> Int { @leaves + @travel_days }

pub fn Trip.days_away(self) -> Int { @flies_back - @first_day_away() }

// The last day of travel.
pub fn Trip.last(self) -> Int { @flies_back + @travel_days - 1 }

pub fn Trip.effect(self) -> Effect {
  match @purpose {
    :rest => :restarts
    :absence(_, rule) => rule.effect(@days_away())
  }
}

pub fn Trip.is_within(self, posting: Posting) -> Bool {
  posting.arrives() <= @leaves and @last() <= posting.last
}

pub spec fn Trip.is_clear_of(self, other: Trip) -> Bool {
  @last() < other.leaves or other.last() < @leaves
}

pub spec fn has_distinct_ids(trips: [Trip]) -> Bool {
  every j in 0..trips.size {
    every i in 0..j { trips[i].id != trips[j].id }
  }
}

pub type Schedule { pub readonly contract: Contract, pub readonly trips: List<Trip> = [] }
  // The trips are in order, and no two share a day.
  // allow(slow-guard): a person has a few hundred trips at most.
  claim every j in 0..@trips.size {
    every i in 0..j { @trips[i].last() < @trips[j].leaves }
  }
  // No trip shares a day with a transfer, or has one outside the contract.
  // allow(slow-guard): the same, and a few dozen postings.
  claim every trip in @trips { @contract.postings.any(posting => trip.is_within(posting)) }

pub Schedule is store.Row

pub fn Schedule.new(take contract: Contract) -> Schedule { Schedule { contract } }

// This is `whole`, perhaps with some of its trips left out.
pub spec fn Schedule.is_part_of(self, whole: Schedule) -> Bool {
  @contract == whole.contract and every trip in @trips { whole.trips.has(trip) }
}

// Why there's no room for a trip.
pub type Obstacle = outside_contract | crosses_transfer | overlaps(Trip)

pub spec fn Schedule.has_room(self, trip: Trip) -> Bool {
  @contract.postings.any(posting => trip.is_within(posting))
    and every other in @trips { other.is_clear_of(trip) }
}

pub fn Schedule.obstacle(self, trip: Trip) -> Obstacle? {
  claim (result is none) == @has_room(trip)

  if not @contract.has(trip.leaves) or not @contract.has(trip.last()) { return :outside_contract }
  if not trip.is_within(@contract.posting_on(trip.leaves)) { return :crosses_transfer }
  next = try @trips.get(@trips_over_before(trip.leaves))
  if next.leaves <= trip.last() { :overlaps(next) } else { none }
}

// Returns how many trips are over before `day`, which is also the position of the next one.
pub fn Schedule.trips_over_before(self, day: Int) -> Int {
  claim 0 <= result <= @trips.size
  claim every i in 0..@trips.size { (@trips[i].last() < day) == (i < result) }

  @trips.partition_point(trip => trip.last() < day)
}

pub fn Schedule.add(edit self, trip: Trip) {
  require @obstacle(trip) is none
  claim @contract == old @contract
  claim @trips.size == (old @trips).size + 1 and @trips.has(trip)
  claim every other in old @trips { @trips.has(other) }
  claim every other in @trips { other == trip or (old @trips).has(other) }
  claim if has_distinct_ids(old @trips) and every other in old @trips { other.id != trip.id } {
    has_distinct_ids(@trips)
  }

  @trips.insert(@trips_over_before(trip.leaves), trip)
}

pub fn Schedule.retain(edit self, keeps: fn(Trip) -> Bool) { @trips.retain(keeps) }

pub fn Schedule.trip(self, id: Str) -> read Trip? { @trips.first_where(trip => trip.id == id) }

pub fn Schedule.begun_trips(self, today: Day) -> List<Trip> {
  @trips.filter(trip => trip.has_begun(today))
}

// Returns the trip's dates alone, which are all that a deputy may learn of it.
pub fn Trip.outline(self) -> Trip {
  Trip {
    id: "",
    purpose: :rest,
    leaves: @leaves,
    flies_back: @flies_back,
    travel_days: @travel_days,
    days_asked: none,
    is_recorded: false,
  }
}

pub fn Schedule.outline(self) -> Schedule {
  claim result.contract == @contract and result.trips == @trips.map(trip => trip.outline())

  Schedule { contract: @contract, trips: @trips.map(trip => trip.outline()) }
}
