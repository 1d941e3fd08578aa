// Fits people's saved trips to a policy that has changed.
import ./booking { KnockOn }
import ./contract { Contract }
import ./days { Day }
import ./draft { Draft }
import ./holds { Holds }
import ./schedule { Purpose, Trip, has_distinct_ids }
import ./state { State }

// Copies today's policy to each person in turn, and fits their trips to it. Anyone who is in
// `given` is fitted from that draft, in place of the trips that are saved. Returns the drafts of
// the people whose dates have changed, in order of name.
pub fn fit_everyone(edit state: State, given: Map<Text, Draft>, today: Day) -> Map<Text, Draft> {
  claim if (old state).is_safe(today) and all_have_distinct_ids(given) {
    state.is_valid(today) and can_refit_from(state, result, today)
  }

  claim every name: Text {
    is_fitted_from_draft(old state, state, name, given.get(name), today)
  }

  claim every name: Text {
    if given.get(name) is some(asked) and result.get(name) is some(draft) {
      draft.agrees_on_what_left(asked, today)
    }
  }

  var moved = Map<Text, Draft>()
  names = state.people.all().keys()
  for done, name in names {
    invariant if (old state).is_safe(today) and all_have_distinct_ids(given) {
      state.is_safe(today) and can_refit_from(state, moved, today)
    }

    invariant every i in 0..done {
      state.people.row(names[i]) is some(person)
        and state.is_current_by_rule(person.schedule.contract, person.schedule.trips, today)
    }

    invariant every other: Text {
      if names[..done].has(other) {
        is_fitted_from_draft(old state, state, other, given.get(other), today)
      } else {
        state.people.row(other) == (old state).people.row(other) and not moved.has(other)
      }
    }

    schedule = state.person(name).schedule
    saved = Draft { trips: schedule.trips }
    contract = with_todays_stations(state, schedule.contract)
    draft = with_todays_rules(state, given.get(name) else saved, today)
    if contract == schedule.contract and draft == saved { continue }

    // Even if nothing was pushed, a partner may have gone around dates that have now changed.
    knock_ons = refit(edit state, name, contract, draft, today)
    if not knock_ons.is_empty() or dates_of(draft.trips) != dates_of(saved.trips) {
      moved[name] = draft
    }
  }

  moved
}

fn dates_of(trips: [Trip]) -> List<Trip> { trips.map(trip => trip.outline()) }

fn with_todays_stations(state: State, contract: Contract) -> Contract {
  claim state.has_stations_of(result) and result.has_terms_of(contract)

  var current = copy contract
  current.set_stations(name => state.stations.get(name) else panic("no station is deleted"))
  current
}

// Gives each absence that's yet to leave today's rule for its kind.
fn with_todays_rules(state: State, draft: Draft, today: Day) -> Draft {
  claim has_todays_rules(state, result, today) and result.agrees_on_what_left(draft, today)
  claim if has_distinct_ids(draft.trips) { has_distinct_ids(result.trips) }

  trips = draft.trips.map(trip => {
    if draft.has_left(trip, today) { return trip }
    purpose: Purpose = match trip.purpose {
      :absence(kind, _) =>
        :absence(kind, state.absences.get(kind) else panic("no kind of absence is deleted"))
      :rest => :rest
    }

    Trip { ..trip, purpose }
  })

  Draft { trips, lost_todays_flight: draft.lost_todays_flight }
}

// Saves one person with this contract, and with the draft's trips pushed to fit it.
pub fn refit(
  edit state: State,
  name: Str,
  contract: Contract,
  draft: Draft,
  today: Day,
  holds: Holds = Holds(),
) -> List<KnockOn> {
  claim if (old state).is_safe(today) and has_distinct_ids(draft.trips) { state.is_safe(today) }
  claim state.people.differs_only_at(old state.people, name)
  claim (old state).schedule_of(name) is not none
    and state.schedule_of(name) is some(now)
    and now.contract == contract
    and (draft.could_still_leave_today(contract, today) or draft.matches_begun_trips(now, today))
  claim if state.has_stations_of(contract) and has_todays_rules(state, draft, today) {
    state.people.row(name) is some(person)
      and state.is_current_by_rule(person.schedule.contract, person.schedule.trips, today)
  }

  partners = state.partners(name) + holds.of(state.partner_names(name))
  proposal = booking.replan(
    contract, draft.trips, partners, today, draft.lost_todays_flight,
  ) catch _ {
    panic("a policy moves no transfer, and a stranded trip has been given room")
  }

  // The route asks for consent at the end, so that a refusal can list everyone's trips.
  schedule = proposal.accept(true) catch _ { panic("it was allowed to reschedule") }
  state.save(name, state.person(name), schedule)
  proposal.knock_ons
}

// Takes the partners' coming trips out of this one's way. They get other dates when they're fitted
// again.
pub fn clear_dates(edit state: State, partners: [Text], trip: Trip, today: Day) {
  claim if (old state).is_safe(today) { state.is_safe(today) }
  claim if (old state).is_valid(today) { state.is_valid(today) }
  claim every name: Text { changes_only_coming_trips(old state, state, name, today) }

  for name in partners {
    state.cancel_trips(
      name,
      other => today < other.leaves <= trip.last() and trip.leaves <= other.last(),
    )
  }
}

pub spec fn all_have_distinct_ids(drafts: Map<Text, Draft>) -> Bool {
  every _, draft in drafts { has_distinct_ids(draft.trips) }
}

pub spec fn has_todays_rules(state: State, draft: Draft, today: Day) -> Bool {
  every trip in draft.trips {
    if draft.is_yet_to_leave(trip, today) and trip.purpose is :absence(kind, rule) {
      state.absences.row(kind) == rule
    }
  }
}

// Fitting people again from these drafts keeps the state valid.
pub spec fn can_refit_from(state: State, drafts: Map<Text, Draft>, today: Day) -> Bool {
  every _, draft in drafts {
    has_distinct_ids(draft.trips) and has_todays_rules(state, draft, today)
  }
}

// The person's contract has the same terms, and their trips that have begun come from their draft,
// if they were given one.
pub spec fn is_fitted_from_draft(
  before: State,
  after: State,
  name: Str,
  given: Draft?,
  today: Day,
) -> Bool {
  match (before.schedule_of(name), after.schedule_of(name)) {
    (some(was), some(now)) => now.contract.has_terms_of(was.contract)
      and (given is not some(draft)
        or draft.could_still_leave_today(now.contract, today)
        or draft.matches_begun_trips(now, today))
    (none, none) => true
    else => false
  }
}

// Nothing of this person's has changed but their coming trips.
pub spec fn changes_only_coming_trips(before: State, after: State, name: Str, today: Day) -> Bool {
  match (before.schedule_of(name), after.schedule_of(name)) {
    (some(was), some(now)) => now.contract == was.contract and every trip: Trip {
      trip.leaves > today or now.trips.has(trip) == was.trips.has(trip)
    }
    (none, none) => true
    else => false
  }
}
