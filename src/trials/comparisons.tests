// Each `try_` function makes one change to the team, and expects just what model.tests says of it.
import ../booking { Fate, KnockOn }
import ../contract { Contract }
import ../days { Day }
import ../flights { FlightChange }
import ../model { Hindrance, Plan, Timetable }
import ../moves
import ../openings { Refusal }
import ../policy { AbsenceRule, Station }
import ../policy_changes { KnockOnsByName }
import ../replies { Consent, knock_on_replies, trip_reply }
import ../schedule { Purpose, Trip }
import ../state { State }
import ../stranding { CantWait }
import ../teams { propose }
import ../trip_changes
import ./team { absence, names, partners_in, plan_of, plans_in, save, station, under_policy }

// The knock-ons for the trips that were moved or canceled.
fn changes(before: Plan, after: Plan) -> List<KnockOn> {
  before.trips.filter(trip => not after.trips.has(trip)).map(trip => KnockOn {
    trip,
    fate: after.trips.first_where(now => now.id == trip.id).map(now => Fate.moved(now))
      else Fate.canceled,
  })
}

// Those, and the ones for breaks that stay and are left unearned.
fn all_knock_ons(before: Plan, after: Plan) -> List<KnockOn> {
  var knock_ons = changes(before, after)
  for kept in before.trips.filter(each => each.purpose is :rest and after.trips.has(each)) {
    day = kept.leaves
    if not after.has_earned(day)
        and (before.has_earned(day) or after.count(day) < before.count(day)) {
      knock_ons.push(KnockOn { trip: kept, fate: :unearned })
    }
  }

  knock_ons.sorted_by(each => each.trip.leaves)
}

pub fn try_booking(edit state: State, who: Int, trip: Trip, today: Day) {
  (name, plans) = (names[who], plans_in(state))
  expected = plans[who].after_booking(trip, partners_in(plans, who), today)
  proposal = propose(state, name, trip, today) catch _ {
    expect expected is none
    return
  }

  after = plan_of(proposal.accept(true))
  expect expected == after
  expect proposal.knock_ons
    == all_knock_ons(plans[who], after).filter(each => each.trip.id != trip.id)
  save(edit state, name, proposal.accept(true))
}

pub fn try_move(edit state: State, who: Int, was: Trip, leaves: Day, flies_back: Day?, today: Day) {
  schedule = state.person(names[who]).schedule
  expected = plan_of(schedule).moved(was, leaves, flies_back, today)
  trip = moves.on_new_dates(state, schedule.contract, was, leaves, flies_back, today) catch _ {
    expect expected is none
    return
  }

  expect expected == Trip { ..trip, purpose: was.purpose }
  expect trip.purpose == match was.purpose {
    :absence(kind, _) if leaves > today => absence(state, kind)
    else => was.purpose
  }

  try_booking(edit state, who, trip, today)
}

pub fn try_kind(edit state: State, who: Int, was: Trip, kind: Str, today: Day) {
  (name, plans) = (names[who], plans_in(state))
  person = state.person(name)
  purpose: Purpose = if kind == "rest" { :rest } else { absence(state, kind) }
  expected = plans[who].with_purpose(was, purpose, partners_in(plans, who), today)
  consent = Consent { reschedule: true }
  reply = trip_changes.save_kind(edit state, name, person, was, kind, consent, today) catch _ {
    expect expected is none and purpose is :rest and plans_in(state) == plans
    return
  }

  after = plans_in(state)[who]
  expect expected == after
  expect after.trips.any(trip => trip.id == was.id and trip_reply(trip) == reply.trip)
  others = all_knock_ons(plans[who], after).filter(each => each.trip.id != was.id)
  expect reply.knock_ons == knock_on_replies(name, others)
}

pub fn try_cancellation(edit state: State, who: Int, id: Str) {
  expected = plans_in(state)[who].without(id)
  state.cancel_trips(names[who], trip => trip.id == id)
  expect plans_in(state)[who] == expected
}

pub fn try_contract(edit state: State, who: Int, contract: Contract, today: Day) {
  (name, plans) = (names[who], plans_in(state))
  expected = plans[who].with_contract(contract.postings, partners_in(plans, who), today)
  before = state.person(name).schedule
  proposal = booking.change_contract(before, contract, state.partners(name), today) catch _ {
    expect expected is none
    return
  }

  after = plan_of(proposal.accept(true))
  expect expected == after
  expect proposal.knock_ons == all_knock_ons(plans[who], after)
  save(edit state, name, proposal.accept(true))
}

pub fn try_absence(edit state: State, kind: Str, rule: AbsenceRule, today: Day) {
  before = plans_in(state)
  knock_ons = policy_changes.set_absence(edit state, kind, rule, today)
  for who, draft in under_policy(state, before, today) {
    expect_fitted(state, who, Fitting { shown: draft, draft }, knock_ons, today)
  }
}

fn timetable_with(state: State, id: Str, changed: Station, since: Int) -> Timetable {
  var stations = state.stations.all().to_map()
  stations[id] = changed
  Timetable { stations, since }
}

pub fn try_station(edit state: State, id: Str, sent: Station, today: Day) {
  new = timetable_with(state, id, sent.replacing(station(state, id), today), today + 1)
  try_timetable(
    edit state,
    new,
    today,
    own => policy_changes.set_station(edit own, id, sent, today),
  )
}

pub fn try_flights(edit state: State, id: Str, change: FlightChange, today: Day) {
  new = timetable_with(state, id, station(state, id).with_flights(change), today)
  try_timetable(
    edit state,
    new,
    today,
    own => policy_changes.set_flights(edit own, id, change, today),
  )
}

fn try_timetable(
  edit state: State,
  new: Timetable,
  today: Day,
  make_change: fn(edit State) -> KnockOnsByName fails CantWait,
) {
  before = plans_in(state)
  absences = state.absences.all().to_map()
  waited = before.map(plan => plan.after_waiting(new, today))
  hindered = List.filled_by(names.size, who => who).filter_map(who => {
    (names[who], try waited[who].hindrance(before[who], partners_in(before, who)))
  })

  stations = state.stations.all().to_map()
  knock_ons = make_change(edit state) catch stuck {
    expect hindered.first() == (stuck.person, hindrance_of(stuck.refusal))
    expect plans_in(state) == before and state.stations.all().to_map() == stations
    return
  }

  expect hindered.is_empty()
  after = plans_in(state)
  for who, was in before {
    never_left = was.never_left(new, today)
    draft =
      waited[who].with_sooner_returns(new, today).under(new.stations, absences, today, never_left)
    stranded = partners_in(after, who)
      .flat_map(plan => plan.trips)
      .filter(trip => trip.leaves <= today and not before.any(plan => plan.trips.has(trip)))
    expect_fitted(state, who, Fitting { shown: was, draft, never_left, stranded }, knock_ons, today)
  }
}

fn hindrance_of(refusal: Refusal) -> Hindrance {
  match refusal {
    :no_room(:outside_contract) => :contract_ends
    :no_room(:crosses_transfer) => :own_transfer
    :clash(clash) => :partners_transfer(clash.day)
    else => panic("nothing else is in a stranded trip's way")
  }
}

// What the model starts from, to say where a change of policy leaves one person's trips.
pub data Fitting {
  shown: Plan,  // Their trips as a knock-on shows that they were.
  draft: Plan,  // Their trips under the new policy, before any is pushed.
  never_left: Text? = none,
  stranded: List<Trip> = [],  // The partners' trips that theirs may give way to.

  // The partners' breaks whose dates a pushed trip may pass over. It takes a very harsh change for
  // a trip's first date to conflict with a break's keeping its own.
  held: List<Trip> = [],
}

// Every pushed trip has its first date and is reported, and none has given way to a partner's.
pub fn expect_fitted(state: State, who: Int, from: Fitting, knock_ons: KnockOnsByName, today: Day) {
  after = plans_in(state)
  partners = partners_in(after, who) + [Plan { postings: [], trips: from.held }]
  expect from.draft.refitted(partners, today, from.never_left) == after[who]
  expect (knock_ons.get(names[who]) else []) == changes(from.shown, after[who])
  for trip in from.draft.trips {
    expect not after[who].gave_way(trip, from.draft, from.stranded)
  }
}
