// A slow, plain version of the rules, which crosses off a calendar a day at a time. It reads the
// stored fields, and calls none of the code that it checks.
import ./contract { Posting }
import ./days { date_of }
import ./flights { Way }
import ./policy { AbsenceRule, Station }
import ./schedule { Purpose, Trip }

pub data Plan { postings: List<Posting>, trips: List<Trip> }

pub fn last_day(trip: Trip) -> Int { trip.flies_back + trip.travel_days - 1 }

fn takes_up(trip: Trip, day: Int) -> Bool { trip.leaves <= day <= last_day(trip) }

fn is_in_transit(posting: Posting, day: Int) -> Bool {
  posting.first <= day < posting.first + posting.travel_days
}

fn restarts(trip: Trip) -> Bool {
  :absence(_, rule) = trip.purpose else return true
  days_away = trip.flies_back - trip.leaves - trip.travel_days
  rule.count == :restarts or (rule.restarts_from_days is some(limit) and days_away >= limit)
}

pub fn flies(station: Station, way: Way, day: Int) -> Bool {
  dated = if way == :out { station.dated_out } else { station.dated_back }
  if dated.letters.get(day - dated.first) is some(word) and word != 'u' { return word == 'e' }
  weekdays = if way == :out { station.flights_out } else { station.flights_back }
  weekdays.any(weekday => Int(weekday) + 1 == date_of(day).weekday())
}

pub fn Plan.posting(self, day: Int) -> read Posting? {
  @postings.first_where(posting => posting.first <= day <= posting.last)
}

pub fn Plan.is_off(self, day: Int) -> Bool {
  @trips.any(trip => takes_up(trip, day)) or @postings.any(posting => is_in_transit(posting, day))
}

pub fn Plan.count(self, morning: Int) -> Int {
  var count = 0
  for posting in @postings {
    for day in posting.first..min(posting.last + 1, morning) {
      if @trips.first_where(trip => takes_up(trip, day)) is some(trip) {
        if restarts(trip) { count = 0 }
      } else if is_in_transit(posting, day) {
        if posting.effect == :restarts { count = 0 }
      } else if posting.station.rest is not none {
        count += 1
      } else if posting.station.breaks_ended is some(ended) and day < ended {
        count += 1
      }
    }
  }

  count
}

pub fn Plan.has_earned(self, day: Int) -> Bool {
  @posting(day)?.station.rest is some(rule) and @count(day) >= rule.interval_weeks * 7
}

// Returns the full break that leaves on this day, whether or not it's allowed.
pub fn Plan.full_break(self, leaves: Int) -> Trip? {
  station = (try @posting(leaves)).station
  var flies_back = leaves + station.travel_days + (try station.rest).break_days
  while not flies(station, :back, flies_back) { flies_back += 1 }
  Trip {
    id: "",
    purpose: :rest,
    leaves,
    flies_back,
    travel_days: station.travel_days,
    days_asked: none,
  }
}

pub fn Plan.without(self, id: Str) -> Plan {
  Plan { ..self, trips: @trips.filter(trip => trip.id != id) }
}

fn Plan.end(self) -> Int { @postings[@postings.size - 1].last }

// Whether the person would otherwise be at one station on all the trip's days, and no partner is
// off site.
fn Plan.has_room(self, trip: Trip, partners: [Plan]) -> Bool {
  posting = @posting(trip.leaves) else return false
  for day in trip.leaves..=last_day(trip) {
    if day > posting.last or @is_off(day) or partners.any(plan => plan.is_off(day)) { return false }
  }

  true
}

pub fn Plan.is_on_site_for(self, trip: Trip) -> Bool {
  every day in trip.leaves..=last_day(trip) { not @is_off(day) }
}

// Whether a coming trip, which isn't in the plan, is allowed beside what is.
pub fn Plan.allows(self, trip: Trip, partners: [Plan]) -> Bool {
  station = @posting(trip.leaves)?.station else return false
  if not flies(station, :out, trip.leaves) { return false }
  if not flies(station, :back, trip.flies_back) { return false }
  if trip.travel_days != station.travel_days or not @has_room(trip, partners) { return false }
  if trip.purpose is not :rest { return true }
  (some(rule), some(full)) = (station.rest, @full_break(trip.leaves)) else return false
  days_left = @end() - last_day(trip)
  trip.flies_back <= full.flies_back
    and days_left >= rule.min_days_left
    and @has_earned(trip.leaves)
}

// Returns the full break that leaves on this day, if it's allowed and costs no later break.
pub fn Plan.free_break(self, leaves: Int, partners: [Plan]) -> Trip? {
  trip = try @full_break(leaves)
  if not @allows(trip, partners) { return none }
  after = Plan { ..self, trips: @trips + [trip] }
  later = @trips.filter(other => other.purpose is :rest and other.leaves > leaves)
  if later.all(other => after.has_earned(other.leaves)) { trip } else { none }
}

// Returns the same trip as it would be if it left on this day, whether or not that's allowed.
fn Plan.shifted(self, trip: Trip, leaves: Int) -> Trip? {
  station = (try @posting(leaves)).station
  travel_days = station.travel_days
  var days_away: Int = trip.days_asked else (try station.rest).break_days
  if trip.purpose is :rest { days_away = min(days_away, (try station.rest).break_days) }
  var flies_back = leaves + travel_days + days_away
  while not flies(station, :back, flies_back) { flies_back += 1 }
  Trip { ..trip, leaves, flies_back, travel_days }
}

// Returns the trip that a move or a correction asks for.
pub fn Plan.moved(self, was: Trip, leaves: Int, flies_back: Int?, today: Int) -> Trip? {
  posting = try @posting(leaves)
  is_correction = was.leaves <= today and leaves <= today
  entered = Trip { ..was, is_recorded: leaves <= today }
  back = flies_back else return if is_correction { none } else { @shifted(entered, leaves) }
  keeps_travel = is_correction and @posting(was.leaves)?.station_name == posting.station_name
  travel_days = if keeps_travel { was.travel_days } else { posting.station.travel_days }
  if back < leaves + travel_days { return none }
  Trip { ..entered, leaves, flies_back: back, travel_days, days_asked: back - leaves - travel_days }
}

// Tries each trip on its own dates, and then on every day to the contract's end.
fn Plan.put_back(edit self, trips: [Trip], partners: [Plan]) {
  var previous_leaves = 0
  for trip in trips {
    var options: List<Trip> = [trip]
    for day in trip.leaves..=@end() { options.push(@shifted(trip, day) else continue) }
    chosen = options.first_where(each => each.leaves > previous_leaves and @allows(each, partners))
      else continue
    previous_leaves = chosen.leaves
    @trips.push(chosen)
  }

  @trips.sort_by(trip => trip.leaves)
}

// Returns the plan once a trip is booked, moved, recorded or corrected, or none if it's refused.
pub fn Plan.after_booking(self, trip: Trip, partners: [Plan], today: Int) -> Plan? {
  var after = @without(trip.id)
  later_breaks = after.trips.filter(
    other => other.purpose is :rest and other.leaves >= trip.leaves and other.leaves > today
  )
  after.trips.retain(other => not later_breaks.has(other))

  if trip.leaves > today {
    if not after.allows(trip, partners) { return none }
  } else {
    breaks = @trips.filter(was => was.purpose is :rest)
    is_new_break = not breaks.any(was => was.id == trip.id and was.leaves == trip.leaves)
    if trip.purpose is :rest and is_new_break and not after.has_earned(trip.leaves) { return none }
    if not after.has_room(trip, []) { return none }
    for day in trip.leaves..=last_day(trip) {
      is_added = not @trips.any(was => was.id == trip.id and takes_up(was, day))
      if is_added and partners.any(plan => plan.is_off(day)) { return none }
    }
  }

  after.trips.push(trip)
  after.put_back(later_breaks, partners)
  after
}

// Returns the plan once one of its trips is for this purpose, or none if that's refused.
pub fn Plan.with_purpose(self, was: Trip, purpose: Purpose, partners: [Plan], today: Int) -> Plan? {
  is_same_kind = match (was.purpose, purpose) {
    (:rest, :rest) => true
    (:absence(kind, _), :absence(new_kind, _)) => kind == new_kind
    else => false
  }

  if is_same_kind { return self }
  days_asked = was.flies_back - was.leaves - was.travel_days
  @after_booking(Trip { ..was, purpose, days_asked }, partners, today)
}

// Returns the plan once its trips are fitted to its postings, or none if that's refused.
pub fn Plan.refitted(self, partners: [Plan], today: Int, never_left: Text? = none) -> Plan? {
  coming = @trips.filter(trip => trip.leaves > today or trip.id == never_left)
  var after = Plan { postings: @postings, trips: [] }
  for trip in @trips.filter(each => not coming.has(each)) {
    if not after.has_room(trip, []) { return none }
    after.trips.push(trip)
  }

  for day in today..=@end() {
    if after.is_off(day) and partners.any(plan => plan.is_off(day)) { return none }
  }

  absences = coming.filter(trip => trip.purpose is not :rest)
  staying = absences.filter(trip => after.allows(trip, partners))
  after.trips.extend(staying)
  after.put_back(absences.filter(trip => not staying.has(trip)), partners)
  after.put_back(coming.filter(trip => trip.purpose is :rest), partners)
  after
}

// Returns the plan once it has a new contract, or none if that's refused.
pub fn Plan.with_contract(self, postings: [Posting], partners: [Plan], today: Int) -> Plan? {
  after = try Plan { postings, trips: @trips }.refitted(partners, today)
  for day in postings[0].first..today {
    if after.is_off(day) and not @is_off(day) and partners.any(plan => plan.is_off(day)) {
      return none
    }
  }

  after
}

// Whether a trip of the `earlier` plan has lost its dates, though nothing of the person's own
// stands in their way, and nor does one of the partners' `stranded` trips.
pub fn Plan.gave_way(self, trip: Trip, earlier: Plan, stranded: [Trip] = []) -> Bool {
  if @trips.has(trip) { return false }
  ahead = @trips.filter(now => {
    now.purpose is :rest and earlier.trips.any(was => was.id == now.id and was.leaves < trip.leaves)
  })

  absences = @without(trip.id).trips.filter(now => now.purpose is not :rest)
  ahead.all(now => now.leaves < trip.leaves)
    and Plan { ..self, trips: ahead + absences }.allows(trip, [
      Plan { postings: [], trips: stranded },
    ])
}

// Returns the plan with this policy in it, before any trip has moved.
pub fn Plan.under(
  self,
  stations: Map<Text, Station>,
  absences: Map<Text, AbsenceRule>,
  today: Int,
  never_left: Text? = none,
) -> Plan {
  Plan {
    postings: @postings.map(each => Posting { ..each, station: stations[each.station_name] }),
    trips: @trips.map(trip => match trip.purpose {
      :absence(kind, _) if trip.leaves > today or trip.id == never_left => Trip {
        ..trip,
        purpose: :absence(kind, absences[kind]),
      }
      else => trip
    }),
  }
}

// The stations after a change, and the first day whose flights it can take away.
pub data Timetable { stations: Map<Text, Station>, since: Int }

// Whether this plan's trip has a flight that way, which the timetable takes away.
pub fn Plan.loses_flight(self, trip: Trip, way: Way, new: Timetable) -> Bool {
  posting = @posting(trip.leaves) else panic("a trip is in its contract")
  day = if way == :out { trip.leaves } else { trip.flies_back }
  day >= new.since
    and flies(posting.station, way, day)
    and not flies(new.stations[posting.station_name], way, day)
}

// Returns the id of the trip that was to leave today, if the timetable takes its flight away.
pub fn Plan.never_left(self, new: Timetable, today: Int) -> Text? {
  @trips.first_where(trip => {
    trip.leaves == today and not trip.is_recorded and @loses_flight(trip, :out, new)
  })?.id
}

// Returns the plan once a trip that has left, and has lost its flight back, has waited for the
// next.
pub fn Plan.after_waiting(self, new: Timetable, today: Int) -> Plan {
  var after = copy self
  for edit trip in after.trips {
    if trip.leaves > today or trip.id == @never_left(new, today) { continue }
    if not @loses_flight(trip, :back, new) { continue }
    station = new.stations[@posting(trip.leaves)?.station_name else panic("it's in the contract")]
    while not flies(station, :back, trip.flies_back) { trip.flies_back += 1 }
  }

  after
}

// Returns the plan once each coming trip has taken the first earlier flight back that's added, by
// which it has had its days away.
pub fn Plan.with_sooner_returns(self, new: Timetable, today: Int) -> Plan {
  var after = copy self
  for edit trip in after.trips {
    if trip.leaves <= today { continue }
    posting = @posting(trip.leaves) else panic("a trip is in its contract")
    station = new.stations[posting.station_name]
    for day in trip.leaves + trip.travel_days..trip.flies_back {
      days_away = day - trip.leaves - trip.travel_days
      has_had_enough = (trip.days_asked is some(asked) and days_away >= asked)
        or (trip.purpose is :rest and station.rest is some(rule) and days_away >= rule.break_days)
      if has_had_enough and flies(station, :back, day) and not flies(posting.station, :back, day) {
        trip.flies_back = day
        break
      }
    }
  }

  after
}

pub type Hindrance = contract_ends | own_transfer | partners_transfer(day: Int)

// Says what the days that have been added since the `earlier` plan run into, apart from trips.
pub fn Plan.hindrance(self, earlier: Plan, partners: [Plan]) -> Hindrance? {
  var added = List<Int>()
  for at, trip in @trips {
    for day in last_day(earlier.trips[at]) + 1..=last_day(trip) { added.push(day) }
  }

  if added.any(day => day > @end()) { return :contract_ends }
  if added.any(day => @is_transferring(day)) { return :own_transfer }
  :partners_transfer(try added.first_where(day => partners.any(plan => plan.is_transferring(day))))
}

fn Plan.is_transferring(self, day: Int) -> Bool {
  @postings.any(posting => is_in_transit(posting, day))
}
