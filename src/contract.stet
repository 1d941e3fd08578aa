// A contract is a run of postings, with no day left out and none shared.
import server/store
import ./days { Day }
import ./policy { Effect, Station }

pub type TransferDays = Int where 0 <= it <= 14

// A stay at one station. After a transfer, it begins with the days of traveling there.
pub data Posting {
  station_name: Text,
  station: Station,  // A copy of the policy, so that a contract can be judged by itself.
  first: Day,
  last: Day,
  travel_days: TransferDays = 0,
  effect: Effect = :pauses,  // What those days do to the count.
} where first + travel_days <= last

// The first day on site.
pub fn Posting.arrives(self) -> Day { @first + @travel_days }

pub type Contract { pub readonly postings: List<Posting> }
  claim @postings.size >= 1
  claim every i in 1..@postings.size { @postings[i].first == @postings[i - 1].last + 1 }
  // allow(slow-guard): a request can give a contract only a few dozen postings.
  claim every j in 0..@postings.size {
    every i in 0..j { @postings[i].last < @postings[j].first }
  }

pub Contract is store.Row

// Returns none if `end` is before `start`.
pub fn Contract.of(start: Day, end: Day, station_name: Str, station: Station) -> Contract? {
  if end < start { return none }
  Contract { postings: [Posting { station_name, station, first: start, last: end }] }
}

pub fn Contract.start(self) -> Day { @postings[0].first }

pub fn Contract.end(self) -> Day { @postings[@postings.size - 1].last }

pub fn Contract.has(self, day: Int) -> Bool { @start() <= day <= @end() }

pub fn Contract.posting_on(self, day: Int) -> read Posting {
  require @has(day)
  claim @postings.has(result) and result.first <= day <= result.last

  @postings[@postings.partition_point(posting => posting.last < day)]
}

pub data Transfer {
  leaves: Day,
  station_name: Text,
  station: Station,
  travel_days: TransferDays,
  effect: Effect,
}

// Adds a transfer after all the others. Returns false unless it leaves at least one day on site at
// each end.
pub fn Contract.add_transfer(edit self, transfer: Transfer) -> Bool {
  claim @start() == (old self).start() and @end() == (old self).end()

  Transfer { leaves, station_name, station, travel_days, effect } = transfer
  latest = @postings.size - 1
  end = @end()
  if leaves <= @postings[latest].arrives() or leaves + travel_days > end { return false }
  @postings[latest].last = leaves - 1
  @postings.push(Posting { station_name, station, first: leaves, last: end, travel_days, effect })
  true
}

pub fn Contract.set_stations(edit self, by_name: fn(Str) -> Station) {
  @postings =
    @postings.map(posting => Posting { ..posting, station: by_name(posting.station_name) })
}

// The two differ in nothing but their copies of the stations.
pub spec fn Contract.has_terms_of(self, other: Contract) -> Bool {
  @postings.size == other.postings.size and every i in 0..@postings.size {
    @postings[i] == Posting { ..other.postings[i], station: @postings[i].station }
  }
}
