// The agency's rules, as a benefits officer enters them.
import json { Json }
import server/store
import ./days { Day, weekday_of }
import ./flights { DatedFlights, FlightChange, FlightStatus, Way }

// What a station, a kind of absence or a person is called, in paths and in bodies.
pub type Name = Text
  where is_name(it), "must be 1 to 64 of a-z, 0-9, '-', '_' and '.', and begin with a letter"

fn is_name(text: Str) -> Bool {
  1 <= text.size <= 64
    and text[0] is 'a'..='z'
    and text.bytes.all(byte => byte is 'a'..='z' | '0'..='9' | '-' | '_' | '.')
}

pub type Weekday = mon | tue | wed | thu | fri | sat | sun
pub type FlightDays = List<Weekday> where 1 <= it.size <= 7, "must list 1 to 7 weekdays"
pub type Weeks = Int where 1 <= it <= 104
pub type BreakDays = Int where 1 <= it <= 90
pub type TravelDays = Int where 1 <= it <= 14
pub type DayCount = Int where 0 <= it <= 366

pub data RestRule {
  interval_weeks: Weeks,        // The time on site that earns a break.
  break_days: BreakDays,        // The days away in a full break, without its travel.
  min_days_left: DayCount = 0,  // How much of the contract has to remain after a break.
}

pub data Station {
  rest: RestRule?,              // It's none at a station that earns no rest breaks.
  travel_days: TravelDays = 1,  // Each way, beginning on the day of the flight.
  flights_out: FlightDays,
  flights_back: FlightDays,
  breaks_ended: Day? = none,  // The day that its `rest` was taken away, if it had one.
  dated_out: DatedFlights = DatedFlights {},
  dated_back: DatedFlights = DatedFlights {},
}

pub Station is Json {
  writes_null = true
  skip breaks_ended
  skip dated_out
  skip dated_back
}

pub Station is store.Row

// Being on site here on this day counts toward a break.
pub spec fn Station.counts(self, day: Int) -> Bool {
  @rest is not none or (@breaks_ended is some(ended) and day < ended)
}

// Returns the station that an officer sent, as it's kept in place of the one that `was` there.
pub fn Station.replacing(self, was: Station?, today: Day) -> Station {
  ended: Day? = if was?.rest is none { was?.breaks_ended } else { today }
  Station {
    ..self,
    breaks_ended: if @rest is none { ended } else { none },
    dated_out: was?.dated_out else DatedFlights {},
    dated_back: was?.dated_back else DatedFlights {},
  }
}

fn Station.is_weekly(self, way: Way, day: Day) -> Bool {
  match way {
    :out => @flights_out.has(weekday_of(day))
    :back => @flights_back.has(weekday_of(day))
  }
}

pub fn Station.flies(self, way: Way, day: Day) -> Bool {
  word = if way is :out { @dated_out.on(day) } else { @dated_back.on(day) }
  word is :extra or (word is :usual and @is_weekly(way, day))
}

// Returns none if no flight runs, and no weekly one would have.
pub fn Station.flight_status(self, way: Way, day: Day) -> FlightStatus? {
  match (@is_weekly(way, day), @flies(way, day)) {
    (true, true) => :usual
    (true, false) => :canceled
    (false, true) => :extra
    (false, false) => none
  }
}

pub fn Station.with_flights(self, change: FlightChange) -> Station {
  var changed = copy self
  if change.out is some(word) { changed.dated_out.set(change.first, change.last, word) }
  if change.back is some(word) { changed.dated_back.set(change.first, change.last, word) }
  changed
}

// What time off site does to the count of days toward the next break.
pub type Effect = pauses | restarts

// A kind of travel other than a rest break, such as annual leave.
pub data AbsenceRule {
  count: Effect,
  restarts_from_days: DayCount? = none,  // An absence of at least this many days away restarts it.
}

pub AbsenceRule is Json

// The kind of trip that a rest break is. No other absence may have this name.
pub const rest_kind = "rest"

pub fn AbsenceRule.effect(self, days_away: Int) -> Effect {
  if @restarts_from_days is some(limit) and days_away >= limit { :restarts } else { @count }
}

expect AbsenceRule { count: :pauses, restarts_from_days: 10 }.effect(9) == :pauses
expect AbsenceRule { count: :pauses, restarts_from_days: 10 }.effect(10) == :restarts
expect AbsenceRule { count: :restarts, restarts_from_days: 10 }.effect(9) == :restarts
