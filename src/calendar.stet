// Where a person is on each day of their contract, and what that day does to their count.
import ./policy { Effect }
import ./schedule { Schedule, Trip }

pub type Place = on_site | traveling | away

// `runs_until` has the first day that doesn't count, since a station's breaks can end on any day.
pub type Tick = runs_until(Int) | pauses | restarts

// These say what the words mean. The code below is proved against them.
pub spec fn is_traveling(schedule: Schedule, day: Int) -> Bool {
  schedule.contract.postings.any(posting => posting.first <= day < posting.arrives())
    or schedule.trips.any(
      trip => trip.leaves <= day < trip.first_day_away() or trip.flies_back <= day <= trip.last()
    )
}

pub spec fn is_away(schedule: Schedule, day: Int) -> Bool {
  schedule.trips.any(trip => trip.first_day_away() <= day < trip.flies_back)
}

pub spec fn is_on_site(schedule: Schedule, day: Int) -> Bool {
  schedule.contract.postings.any(posting => posting.arrives() <= day <= posting.last)
    and not schedule.trips.any(trip => trip.leaves <= day <= trip.last())
}

// The day is spent in this place, and in neither of the others.
pub spec fn is_only(schedule: Schedule, day: Int, place: Place) -> Bool {
  is_on_site(schedule, day) == (place is :on_site)
    and is_traveling(schedule, day) == (place is :traveling)
    and is_away(schedule, day) == (place is :away)
}

// The day counts toward a break: it's spent on site, at a station that has breaks, or before
// they were ended.
pub spec fn is_counted(schedule: Schedule, day: Int) -> Bool {
  is_on_site(schedule, day)
    and schedule.contract.postings.any(
      posting => posting.first <= day <= posting.last and posting.station.counts(day)
    )
}

pub spec fn is_restart(schedule: Schedule, day: Int) -> Bool {
  schedule.contract.postings.any(
    posting => posting.effect is :restarts and posting.first <= day < posting.arrives()
  ) or schedule.trips.any(trip => trip.effect() is :restarts and trip.leaves <= day <= trip.last())
}

// A run of days that are all spent in the same way.
pub data Stretch { first: Int, last: Int, place: Place, clock: Tick }

pub fn stretch_on(schedule: Schedule, day: Int) -> Stretch {
  require schedule.contract.has(day)
  claim schedule.contract.start() <= result.first <= day <= result.last <= schedule.contract.end()
  claim every each in result.first..=result.last { is_only(schedule, each, result.place) }
  claim every each in result.first..=result.last {
    is_counted(schedule, each) == (result.clock is :runs_until(stop) and each < stop)
      and is_restart(schedule, each) == (result.clock is :restarts)
  }

  posting = schedule.contract.posting_on(day)
  if day < posting.arrives() {
    return Stretch {
      first: posting.first,
      last: posting.arrives() - 1,
      place: :traveling,
      clock: tick_of(posting.effect),
    }
  }

  at = schedule.trips_over_before(day)
  var first: Int = posting.arrives(), last: Int = posting.last
  if at > 0 { first = max(first, schedule.trips[at - 1].last() + 1) }
  if schedule.trips.get(at) is some(trip) {
    if trip.leaves <= day { return part_of_trip(trip, day) }
    last = min(last, trip.leaves - 1)
  }

  clock: Tick = match (posting.station.rest, posting.station.breaks_ended) {
    (some(_), _) => :runs_until(last + 1)
    (none, some(ended)) => :runs_until(ended)
    (none, none) => :pauses
  }

  Stretch { first, last, place: :on_site, clock }
}

fn part_of_trip(trip: Trip, day: Int) -> Stretch {
  clock = tick_of(trip.effect())
  if day < trip.first_day_away() {
    Stretch { first: trip.leaves, last: trip.first_day_away() - 1, place: :traveling, clock }
  } else if day < trip.flies_back {
    Stretch { first: trip.first_day_away(), last: trip.flies_back - 1, place: :away, clock }
  } else {
    Stretch { first: trip.flies_back, last: trip.last(), place: :traveling, clock }
  }
}

table tick_of(effect: Effect) -> Tick {
  :pauses   => :pauses
  :restarts => :restarts
}

pub fn Stretch.length(self) -> Int { @last - @first + 1 }

// Returns the whole contract, in order.
pub fn stretches(schedule: Schedule) -> List<Stretch> {
  // They follow each other from the contract's first day to its last, and each is right.
  claim result.size >= 1
  claim result[0].first == schedule.contract.start()
  claim result[result.size - 1].last == schedule.contract.end()
  claim every i in 1..result.size { result[i].first == result[i - 1].last + 1 }
  claim every stretch in result { is_right(schedule, stretch) }

  var found = List<Stretch>(), day: Int = schedule.contract.start()
  while day <= schedule.contract.end() {
    invariant if found.size == 0 {
      day == schedule.contract.start()
    } else {
      found[0].first == schedule.contract.start() and found[found.size - 1].last == day - 1
    }

    stretch = stretch_on(schedule, day)
    found.push(Stretch { ..stretch, first: day })
    day = stretch.last + 1
  }

  found
}

spec fn is_right(schedule: Schedule, stretch: Stretch) -> Bool {
  stretch.first <= stretch.last
    and every day in stretch.first..=stretch.last { is_only(schedule, day, stretch.place) }
}

pub fn days_spent(among: [Stretch], place: Place) -> Int {
  among.sum(stretch => if stretch.place == place { stretch.length() } else { 0 })
}
