// Fits people's saved trips to a policy that has changed.
import ./booking { KnockOn }
import ./contract { Contract }
import ./days { Day }
import ./holds { Holds }
import ./schedule { Purpose, Schedule, Trip, has_distinct_ids }
import ./state { State }
import ./travel_rules { has_flight }

// A person's trips before any is pushed, and the last day on which one of them can have left.
pub data Unmoved { trips: List<Trip>, left_by: Day }

// There's no flight on which one of the trips that haven't left could still leave by today.
pub spec fn Unmoved.is_grounded(self, contract: Contract, today: Day) -> Bool {
  @left_by <= today and every posting in contract.postings {
    every day in @left_by + 1..=today {
      not (posting.first <= day <= posting.last and has_flight(posting.station, :out, day))
    }
  }
}

// The schedule's trips that have begun are exactly those of these that have left.
pub spec fn Unmoved.is_past_of(self, schedule: Schedule, today: Day) -> Bool {
  every trip: Trip {
    (schedule.trips.has(trip) and trip.leaves <= today)
      == (@trips.has(trip) and trip.leaves <= @left_by)
  }
}

// Nothing of this person's has changed but their coming trips.
pub spec fn keeps_past(before: State, after: State, name: Str, today: Day) -> Bool {
  match (before.schedule_of(name), after.schedule_of(name)) {
    (some(was), some(now)) => now.has_past_of(was, today)
    (none, none) => true
    else => false
  }
}

// Returns the contract and the trips with today's policy in them, before any trip is pushed.
fn with_todays_policy(state: State, contract: Contract, was: Unmoved) -> (Contract, Unmoved) {
  claim state.is_current_by_rule(result.0, result.1.trips, was.left_by)
  claim result.0.has_terms_of(contract) and result.1.left_by == was.left_by
  claim every trip: Trip {
    trip.leaves > was.left_by or result.1.trips.has(trip) == was.trips.has(trip)
  }

  claim if has_distinct_ids(was.trips) { has_distinct_ids(result.1.trips) }

  var current = copy contract
  current.set_stations(name => state.stations.get(name) else panic("no station is deleted"))
  trips = was.trips.map(trip => {
    if trip.has_begun(was.left_by) { return trip }
    purpose: Purpose = match trip.purpose {
      :absence(kind, _) =>
        :absence(kind, state.absences.get(kind) else panic("no kind of absence is deleted"))
      :rest => :rest
    }

    Trip { ..trip, purpose }
  })

  (current, Unmoved { trips, left_by: was.left_by })
}

// Copies today's policy to each person in turn, and fits their trips to it. Anyone who is in
// `given` is fitted from those trips, in place of the ones that are saved. Returns the people whose
// dates have changed, in order of name, with the trips that they were fitted from.
pub fn fit_everyone(
  edit state: State,
  given: Map<Text, Unmoved>,
  today: Day,
) -> Map<Text, Unmoved> {
  claim if (old state).is_safe(today) and are_usable(given, today) {
    state.is_valid(today) and can_go_back(state, result, today)
  }

  claim every name: Text { is_fitted(old state, state, name, given.get(name), today) }

  var unmoved = Map<Text, Unmoved>()
  names = state.people.all().keys()
  for done, name in names {
    invariant if (old state).is_safe(today) and are_usable(given, today) {
      state.is_safe(today) and can_go_back(state, unmoved, today)
    }

    invariant every other: Text { state.people.row(other) is none or names.has(other) }
    invariant if are_usable(given, today) {
      every i in 0..done {
        state.people.row(names[i]) is some(person)
          and state.is_current_by_rule(person.schedule.contract, person.schedule.trips, today)
      }
    }

    invariant every other: Text {
      if names[..done].has(other) {
        is_fitted(old state, state, other, given.get(other), today)
      } else {
        state.people.row(other) == (old state).people.row(other) and not unmoved.has(other)
      }
    }

    invariant every other: Text {
      if given.get(other) is some(asked) and unmoved.get(other) is some(own) {
        own.left_by == asked.left_by and every trip: Trip {
          trip.leaves > own.left_by or own.trips.has(trip) == asked.trips.has(trip)
        }
      }
    }

    schedule = state.person(name).schedule
    saved = Unmoved { trips: schedule.trips, left_by: today }
    (contract, own) = with_todays_policy(state, schedule.contract, given.get(name) else saved)
    if contract == schedule.contract and own == saved { continue }

    found = refit(edit state, name, contract, own, today)

    // Even if nothing was pushed, a partner may have gone around dates that have now changed.
    if found.is_empty() and dates_of(own.trips) == dates_of(saved.trips) { continue }
    unmoved[name] = own
  }

  unmoved
}

fn dates_of(trips: [Trip]) -> List<Trip> { trips.map(trip => trip.outline()) }

// The person's contract has the same terms, and their past is the one that was given.
pub spec fn is_fitted(before: State, after: State, name: Str, given: Unmoved?, today: Day) -> Bool {
  match (before.schedule_of(name), after.schedule_of(name)) {
    (some(was), some(now)) => now.contract.has_terms_of(was.contract)
      and (given is not some(own)
        or not own.is_grounded(now.contract, today)
        or own.is_past_of(now, today))
    (none, none) => true
    else => false
  }
}

// Fitting this person again can't change their past.
spec fn has_settled_past(state: State, name: Str, own: Unmoved?, today: Day) -> Bool {
  own is not some(unmoved)
    or (state.schedule_of(name) is some(schedule)
      and unmoved.is_grounded(schedule.contract, today)
      and unmoved.is_past_of(schedule, today))
}

pub spec fn keeps_settled_pasts(
  before: State,
  after: State,
  unmoved: Map<Text, Unmoved>,
  today: Day,
) -> Bool {
  every name: Text {
    after.schedule_of(name)?.contract == before.schedule_of(name)?.contract
      and (not has_settled_past(before, name, unmoved.get(name), today)
        or keeps_past(before, after, name, today))
  }
}

pub spec fn are_usable(given: Map<Text, Unmoved>, today: Day) -> Bool {
  every _, own in given { own.left_by <= today and has_distinct_ids(own.trips) }
}

pub spec fn can_go_back(state: State, unmoved: Map<Text, Unmoved>, today: Day) -> Bool {
  every _, own in unmoved {
    own.left_by <= today
      and has_distinct_ids(own.trips)
      and every trip in own.trips { state.has_rule_of(trip, own.left_by) }
  }
}

// Takes the partners' coming trips out of this one's way. They get other dates when they're fitted
// again.
pub fn clear_dates(edit state: State, partners: [Text], trip: Trip, today: Day) {
  claim if (old state).is_safe(today) { state.is_safe(today) }
  claim if (old state).is_valid(today) { state.is_valid(today) }
  claim every name: Text { keeps_past(old state, state, name, today) }

  for name in partners {
    state.cancel_trips(
      name,
      other => today < other.leaves <= trip.last() and trip.leaves <= other.last(),
    )
  }
}

pub fn refit(
  edit state: State,
  name: Str,
  contract: Contract,
  own: Unmoved,
  today: Day,
  holds: Holds = Holds(),
) -> List<KnockOn> {
  claim if (old state).is_safe(today) and own.left_by <= today and has_distinct_ids(own.trips) {
    state.is_safe(today)
  }

  claim state.people.differs_only_at(old state.people, name)
  claim (old state).schedule_of(name) is not none
    and state.schedule_of(name) is some(now)
    and now.contract == contract
    and (not own.is_grounded(contract, today) or own.is_past_of(now, today))
  claim if own.left_by <= today and state.is_current_by_rule(contract, own.trips, own.left_by) {
    state.people.row(name) is some(person)
      and state.is_current_by_rule(person.schedule.contract, person.schedule.trips, today)
  }

  partners = state.partners(name) + holds.of(state.partner_names(name))
  proposal = booking.replan(contract, own.trips, partners, own.left_by, today) catch _ {
    panic("a policy moves no transfer, and a stranded trip has been given room")
  }

  // The route asks for consent at the end, so that a refusal can list everyone's trips.
  schedule = proposal.accept(true) catch _ { panic("it was allowed to reschedule") }
  state.save(name, state.person(name), schedule)
  proposal.knock_ons
}
