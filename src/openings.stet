// Turns a wish for a trip into flights, and finds the dates on which it can be booked.
import ./contract { Contract }
import ./count { is_earned_by_rule }
import ./cover { Clash, Partner, first_day_off, is_apart_from, is_off_site }
import ./days { Day }
import ./policy { Station, TravelDays }
import ./schedule { Obstacle, Purpose, Schedule, Trip }
import ./travel_rules { Breach, breach, is_next_flight_back, keeps_rules, next_flight_back }

// When to come back. `days` and `full_break` take the first flight after that many days away.
pub type Stay = until(Day) | days(Int) | full_break

fn Stay.days_asked(self, gets_there: Int) -> Int? {
  match self {
    :until(day) => day - gets_there
    :days(days) => days
    :full_break => none
  }
}

pub data Wish {
  id: Text,
  purpose: Purpose,
  stay: Stay,
  travel_days: TravelDays? = none,  // Without this, it takes its station's.
}

// The same trip on other dates, without any days that it now spends waiting for its flight back.
pub fn wish_for(trip: Trip) -> Wish {
  stay: Stay = if trip.days_asked is some(days) { :days(days) } else { :full_break }
  Wish { id: trip.id, purpose: trip.purpose, stay }
}

// Why a change can't be made. `contradicts` has a trip that has begun, and that a new contract has
// no room for.
pub type Refusal =
  | back_too_soon
  | no_room(Obstacle)
  | breach(Breach)
  | clash(Clash)
  | contradicts(Trip)

// The trip is what this wish comes to, on the day that it leaves.
pub spec fn Wish.is_met_by(self, trip: Trip, contract: Contract) -> Bool {
  trip.id == @id
    and trip.purpose == @purpose
    and not trip.is_recorded
    and contract.postings.any(posting => {
      posting.first <= trip.leaves <= posting.last
        and trip.travel_days == (@travel_days else posting.station.travel_days)
        and comes_back_as(@stay, trip, posting.station)
        and trip.days_asked == @stay.days_asked(trip.first_day_away())
    })
}

spec fn comes_back_as(stay: Stay, trip: Trip, station: Station) -> Bool {
  match stay {
    :until(day) => trip.flies_back == day
    :days(days) if trip.is_rest() =>
      station.rest is some(rule) and comes_back_after(min(days, rule.break_days), trip, station)
    :days(days) => comes_back_after(days, trip, station)
    :full_break => station.rest is some(rule) and comes_back_after(rule.break_days, trip, station)
  }
}

spec fn comes_back_after(days_away: Int, trip: Trip, station: Station) -> Bool {
  is_next_flight_back(station, trip.first_day_away() + days_away, trip.flies_back)
}

// However often a trip is pushed, it asks for what it did at first.
pub proof fn pushing_keeps_the_wish(was: Trip, now: Trip, contract: Contract) {
  require wish_for(was).is_met_by(now, contract)
  claim wish_for(now) == wish_for(was)
}

pub fn Wish.leaving_on(self, leaves: Day, contract: Contract) -> Trip {
  claim if succeeds { result.leaves == leaves and @is_met_by(result, contract) }
  claim every trip: Trip {
    if trip.leaves == leaves and @is_met_by(trip, contract) { succeeds and result == trip }
  }

  if not contract.has(leaves) { fail Refusal.no_room(:outside_contract) }
  station = contract.posting_on(leaves).station
  travel_days = @travel_days else station.travel_days
  gets_there = leaves + travel_days
  flies_back = match @stay {
    :until(day) => day
    :days(days) if @purpose is :rest =>
      next_flight_back(station, gets_there + min(days, break_days(station)))
    :days(days) => next_flight_back(station, gets_there + days)
    :full_break => next_flight_back(station, gets_there + break_days(station))
  }

  if flies_back < gets_there { fail Refusal.back_too_soon }
  Trip {
    id: @id,
    purpose: @purpose,
    leaves,
    flies_back,
    travel_days,
    days_asked: @stay.days_asked(gets_there),
  }
}

fn break_days(station: Station) -> Int {
  station.rest?.break_days else fail Refusal.breach(:no_breaks_here)
}

// No partner is off site on any of the trip's days.
pub spec fn is_covered(trip: Trip, partners: [Partner]) -> Bool {
  every partner in partners {
    every day in trip.leaves..=trip.last() { not is_off_site(partner.schedule, day) }
  }
}

// The trip has this day, and the one that it replaces didn't.
pub spec fn is_added_day(day: Int, trip: Trip, replaced: Trip?) -> Bool {
  trip.leaves <= day <= trip.last()
    and not (replaced is some(was) and was.leaves <= day <= was.last())
}

pub spec fn are_added_days_covered(trip: Trip, replaced: Trip?, partners: [Partner]) -> Bool {
  every partner in partners {
    every day: Int {
      not (is_added_day(day, trip, replaced) and is_off_site(partner.schedule, day))
    }
  }
}

pub proof fn stays_apart(before: Schedule, after: Schedule, partners: [Partner], today: Day) {
  require after.contract == before.contract
  require every trip in after.trips {
    before.trips.has(trip) or are_added_days_covered(trip, before.trip(trip.id), partners)
  }

  claim if is_apart_from(before, partners, today) { is_apart_from(after, partners, today) }
}

// This stops at the first partner who is off site, so it suits a search better than `trip_clash`.
pub fn has_cover(trip: Trip, partners: [Partner]) -> Bool {
  claim result == is_covered(trip, partners)

  partners.all(partner => first_day_off(partner.schedule, trip.leaves, trip.last()) is none)
}

// Returns the first of the trip's days on which a partner is off site too, leaving out the days of
// any trip that it replaces.
pub fn trip_clash(trip: Trip, partners: [Partner], replaced: Trip? = none) -> Clash? {
  claim (result is none) == are_added_days_covered(trip, replaced, partners)
  claim if result is some(clash) { is_added_day(clash.day, trip, replaced) }

  clashes = partners.filter_map(partner => {
    Clash { partner: partner.name, day: try first_added_day_off(partner.schedule, trip, replaced) }
  })

  clashes.min_by(clash => clash.day)
}

fn first_added_day_off(schedule: Schedule, trip: Trip, replaced: Trip?) -> Day? {
  was = replaced else return first_day_off(schedule, trip.leaves, trip.last())
  first_day_off(schedule, trip.leaves, min(trip.last(), was.leaves - 1))
    else first_day_off(schedule, max(trip.leaves, was.last() + 1), trip.last())
}

pub spec fn is_allowed(schedule: Schedule, trip: Trip, partners: [Partner]) -> Bool {
  schedule.has_room(trip) and keeps_rules(schedule, trip) and is_covered(trip, partners)
}

// Says why a coming trip can't be added to the schedule, if it can't. It doesn't look at what the
// trip would do to later breaks.
pub fn refusal(schedule: Schedule, trip: Trip, partners: [Partner]) -> Refusal? {
  claim (result is none) == is_allowed(schedule, trip, partners)

  if schedule.obstacle(trip) is some(obstacle) { return :no_room(obstacle) }
  if breach(schedule, trip) is some(found) { return :breach(found) }
  trip_clash(trip, partners).map(clash => :clash(clash))
}

spec fn is_opening(schedule: Schedule, wish: Wish, since: Int, trip: Trip) -> Bool {
  trip.leaves >= since
    and wish.is_met_by(trip, schedule.contract)
    and schedule.has_room(trip)
    and keeps_rules(schedule, trip)
}

// Returns the earliest form of the trip, from `since` on, that the person's own schedule has no
// objection to, and that `suits`.
pub fn first_opening(schedule: Schedule, wish: Wish, since: Int, suits: fn(Trip) -> Bool) -> Trip? {
  claim if result is some(trip) { is_opening(schedule, wish, since, trip) and suits(trip) }
  claim every option: Trip {
    if is_opening(schedule, wish, since, option) and suits(option) {
      result is some(trip) and trip.leaves <= option.leaves
    }
  }

  for at, posting in schedule.contract.postings {
    invariant every option: Trip {
      if at > 0 and is_opening(schedule, wish, since, option) and suits(option) {
        option.leaves > schedule.contract.postings[at - 1].last
      }
    }

    // The count can go back through hundreds of trips. So it's looked at last, and if it's short,
    // not again until it could have caught up.
    var unearned_until = 0
    for day in max(since, posting.arrives())..posting.last + 1 {
      invariant every early in day..min(unearned_until, posting.last + 1) {
        not is_earned_by_rule(schedule, early)
      }

      invariant unearned_until == 0 or wish.purpose is :rest
      invariant every option: Trip {
        if is_opening(schedule, wish, since, option) and suits(option) { option.leaves >= day }
      }

      if day < unearned_until or not posting.station.flies(:out, day) { continue }
      trip = wish.leaving_on(day, schedule.contract) catch Refusal(_) { continue }
      if schedule.obstacle(trip) is not none or not suits(trip) { continue }
      found = breach(schedule, trip) else return trip
      if found is :unearned(shortfall) {
        unearned_until = day + shortfall.days_needed - shortfall.days_on_site
        prove every early in day..min(unearned_until, posting.last + 1) {
          not is_earned_by_rule(schedule, early)
        } by {
          count.grows_a_day_at_a_time(schedule, schedule.contract.start(), day, early)
        }
      }
    }
  }

  none
}
