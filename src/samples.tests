// Values that the tests of the rules share.
import time
import ./schedule { Schedule, Trip }
import ./contract { Contract, Transfer }
import ./cover { Partner }
import ./days { Day, day_of }
import ./policy { AbsenceRule, Effect, RestRule, Station }

// Returns the day that's `offset` days after Monday 2027-03-01.
pub fn on(offset: Int) -> Day { day_of(time.Date { year: 2027, month: 3, day: 1 }) + offset }

// A break from here takes Monday to Sunday, after four weeks on site.
pub const camp = Station {
  rest: RestRule { interval_weeks: 4, break_days: 5 },
  flights_out: [:mon],
  flights_back: [:sun],
}

pub const town = Station {
  rest: RestRule { interval_weeks: 6, break_days: 5, min_days_left: 14 },
  travel_days: 2,
  flights_out: [:tue, :fri],
  flights_back: [:mon, :thu],
}

pub const capital = Station { rest: none, flights_out: [:mon, :fri], flights_back: [:mon, :fri] }

// A contract at the camp that begins on day 0.
pub fn at_camp(length: Int) -> Contract {
  Contract.of(on(0), on(length - 1), "camp", camp) else panic("a contract has a day")
}

// A transfer that takes two days.
pub fn transfer(offset: Int, station: Station, effect: Effect = :pauses) -> Transfer {
  Transfer { leaves: on(offset), station_name: "next", station, travel_days: 2, effect }
}

// A full break from the camp.
pub fn rest(id: Str, offset: Int) -> Trip {
  Trip {
    id,
    purpose: :rest,
    leaves: on(offset),
    flies_back: on(offset + 6),
    travel_days: 1,
    days_asked: none,
  }
}

// A week's leave from the camp.
pub fn leave(id: Str, offset: Int, effect: Effect = :pauses) -> Trip {
  Trip {
    ..rest(id, offset),
    purpose: :absence("leave", AbsenceRule { count: effect }),
    days_asked: 5,
  }
}

pub fn schedule_of(take contract: Contract, trips: [Trip]) -> Schedule {
  var schedule = Schedule(contract)
  for trip in trips { schedule.add(trip) }
  schedule
}

pub fn partner(name: Str, trips: [Trip]) -> Partner {
  Partner { name, schedule: schedule_of(at_camp(200), trips) }
}
