// The bodies of requests. A value that's none is left out, and every date is written in full.
import json { Json }

data Rest { interval_weeks: Int, break_days: Int, min_days_left: Int? }

data Station is Json {
  rest: Rest?,
  travel_days: Int?,
  flights_out: List<Text>,
  flights_back: List<Text>,
}

pub const every_day: List<Text> = ["mon", "tue", "wed", "thu", "fri", "sat", "sun"]

// By default, a break takes Monday to Sunday, after four weeks on site.
pub fn station(
  has_breaks: Bool = true,
  interval_weeks: Int = 4,
  break_days: Int = 5,
  min_days_left: Int? = none,
  travel_days: Int? = none,
  flights_out: List<Text> = ["mon"],
  flights_back: List<Text> = ["sun"],
) -> Text {
  json.encode(Station {
    rest: if has_breaks { Rest { interval_weeks, break_days, min_days_left } } else { none },
    travel_days,
    flights_out,
    flights_back,
  })
}

data Absence is Json { count: Text, restarts_from_days: Int? }

pub fn absence(count: Str, restarts_from_days: Int? = none) -> Text {
  json.encode(Absence { count, restarts_from_days })
}

data Flights is Json { from: Text, to: Text?, out: Text?, back: Text? }

pub fn flights(from: Str, to: Text? = none, out: Text? = none, back: Text? = none) -> Text {
  json.encode(Flights { from, to, out, back })
}

pub data Transfer { leaves: Text, to: Text, travel_days: Int?, count: Text }

pub fn transfer(leaves: Str, to: Str, travel_days: Int? = none, count: Str = "pauses") -> Transfer {
  Transfer { leaves, to, travel_days, count }
}

data Contract is Json { start: Text, end: Text, station: Text, transfers: List<Transfer>? }

pub fn contract(
  start: Str = "2027-03-01",
  end: Str = "2027-06-30",
  at: Str = "camp",
  transfers: List<Transfer>? = none,
) -> Text {
  json.encode(Contract { start, end, station: at, transfers })
}

pub const half_year = contract(end: "2027-08-31")

// The last break that fits this contract leaves on 10 May.
pub const spring = contract(end: "2027-05-22")

data Trip is Json { kind: Text, leaves: Text, flies_back: Text? }

pub fn trip(kind: Str, leaves: Str, flies_back: Text? = none) -> Text {
  json.encode(Trip { kind, leaves, flies_back })
}

data NewDates is Json { leaves: Text, flies_back: Text? }

pub fn new_dates(leaves: Str, flies_back: Text? = none) -> Text {
  json.encode(NewDates { leaves, flies_back })
}

pub fn new_kind(kind: Str) -> Text { json.object().put("kind", kind).finish() }
