// Random policies, contracts and bookings for three linked people, compared with model.tests.
import random { Rng }
import server/saved_state
import ./booking { Fate, KnockOn }
import ./contract { Contract, Transfer }
import ./count { count_on }
import ./days { date_of }
import ./flights { FlightChange, FlightStatus }
import ./stranding { CantWait }
import ./model { Hindrance, Plan, Timetable, flies, last_day }
import ./moves
import ./openings { Refusal, Stay, Wish }
import ./policy { AbsenceRule, Effect, FlightDays, RestRule, Station, Weekday }
import ./policy_changes { KnockOnsByName }
import ./replies { Consent, knock_on_replies, trip_reply }
import ./samples { on, rest, schedule_of }
import ./schedule { Purpose, Trip }
import ./state { Person, officer_role }
import ./trip_changes

const names: List<Text> = ["ann", "bo", "cy"]
const station_names: List<Text> = ["camp", "town", "port"]
const kinds: List<Text> = ["leave", "training"]
const horizon = 110

fn any_flights(edit rng: Rng) -> FlightDays {
  List.filled_by(1 + rng.below(5), _ => Weekday.all[rng.below(7)])
}

fn any_station(edit rng: Rng) -> Station {
  rule = RestRule {
    interval_weeks: 1 + rng.below(3),
    break_days: 1 + rng.below(4),
    min_days_left: rng.below(10),
  }

  Station {
    rest: if rng.below(8) == 0 { none } else { rule },
    travel_days: 1 + rng.below(2),
    flights_out: any_flights(edit rng),
    flights_back: any_flights(edit rng),
  }
}

fn any_absence_rule(edit rng: Rng) -> AbsenceRule {
  AbsenceRule { count: Effect.all[rng.below(2)], restarts_from_days: rng.below(12) }
}

fn station(state: State, name: Str) -> Station {
  state.stations.get(name) else panic("it's in the policy")
}

fn absence(state: State, kind: Str) -> Purpose {
  :absence(kind, state.absences.get(kind) else panic("it's in the policy"))
}

fn any_contract(edit rng: Rng, state: State) -> Contract {
  first = station_names[rng.below(station_names.size)]
  var contract = Contract.of(
    on(rng.below(10)),
    on(horizon - rng.below(20)),
    first,
    station(state, first),
  ) else panic("it ends after it starts")
  for _ in 0..rng.below(3) {
    station_name = station_names[rng.below(station_names.size)]
    _ = contract.add_transfer(Transfer {
      leaves: on(rng.below(horizon)),
      station_name,
      station: station(state, station_name),
      travel_days: 1 + rng.below(3),
      effect: Effect.all[rng.below(2)],
    })
  }

  contract
}

fn any_wish(edit rng: Rng, state: State, id: Str, leaves: Day) -> Wish {
  stay: Stay = if rng.below(4) == 0 { :until(leaves + rng.below(10)) } else { :days(rng.below(5)) }
  purpose: Purpose = if rng.below(4) == 0 {
    absence(state, kinds[rng.below(kinds.size)])
  } else {
    :rest
  }

  Wish {
    id,
    purpose,
    stay: if purpose is :rest and rng.below(3) == 0 { :full_break } else { stay },
  }
}

fn plan_of(schedule: Schedule) -> Plan {
  Plan { postings: schedule.contract.postings, trips: schedule.trips }
}

// Bo is the deputy of the other two.
fn partners_in(plans: [Plan], who: Int) -> List<Plan> {
  if who == 1 { [plans[0], plans[2]] } else { [plans[1]] }
}

fn plans_in(state: State) -> List<Plan> { names.map(name => plan_of(state.person(name).schedule)) }

fn save(edit state: State, name: Str, schedule: Schedule) {
  state.people.put(name, Person {
    member_id: name,
    schedule,
    deputy: if name == "bo" { none } else { "bo" },
  })
}

// The knock-ons for the trips that were moved or canceled.
fn changes(before: Plan, after: Plan) -> List<KnockOn> {
  before.trips.filter(trip => not after.trips.has(trip)).map(trip => KnockOn {
    trip,
    fate: after.trips.first_where(now => now.id == trip.id).map(now => Fate.moved(now))
      else Fate.canceled,
  })
}

// Those, and the ones for breaks that stay and are left unearned.
fn all_knock_ons(before: Plan, after: Plan) -> List<KnockOn> {
  var knock_ons = changes(before, after)
  for kept in before.trips.filter(each => each.purpose is :rest and after.trips.has(each)) {
    day = kept.leaves
    if not after.has_earned(day)
        and (before.has_earned(day) or after.count(day) < before.count(day)) {
      knock_ons.push(KnockOn { trip: kept, fate: :unearned })
    }
  }

  knock_ons.sorted_by(each => each.trip.leaves)
}

fn try_booking(edit state: State, who: Int, trip: Trip, today: Day) {
  (name, plans) = (names[who], plans_in(state))
  expected = plans[who].after_booking(trip, partners_in(plans, who), today)
  proposal = propose(state, name, trip, today) catch _ {
    expect expected is none
    return
  }

  after = plan_of(proposal.accept(true))
  expect expected == after
  expect proposal.knock_ons
    == all_knock_ons(plans[who], after).filter(each => each.trip.id != trip.id)
  save(edit state, name, proposal.accept(true))
}

fn try_move(edit rng: Rng, edit state: State, who: Int, today: Day) {
  schedule = state.person(names[who]).schedule
  was = rng.choice(schedule.trips) else return
  leaves = if rng.below(3) == 0 { was.leaves } else { on(rng.below(horizon)) }
  flies_back: Day? = if rng.below(2) == 0 { leaves + rng.below(10) } else { none }
  expected = plan_of(schedule).moved(was, leaves, flies_back, today)
  trip = moves.on_new_dates(state, schedule.contract, was, leaves, flies_back, today) catch _ {
    expect expected is none
    return
  }

  expect expected == Trip { ..trip, purpose: was.purpose }
  expect trip.purpose == match was.purpose {
    :absence(kind, _) if leaves > today => absence(state, kind)
    else => was.purpose
  }

  try_booking(edit state, who, trip, today)
}

fn try_kind(edit rng: Rng, edit state: State, who: Int, today: Day) {
  (name, plans) = (names[who], plans_in(state))
  person = state.person(name)
  was = rng.choice(person.schedule.trips) else return
  kind = kinds.get(rng.below(kinds.size + 1)) else "rest"
  purpose: Purpose = if kind == "rest" { :rest } else { absence(state, kind) }
  expected = plans[who].with_purpose(was, purpose, partners_in(plans, who), today)
  consent = Consent { reschedule: true }
  reply = trip_changes.save_kind(edit state, name, person, was, kind, consent, today) catch _ {
    expect expected is none and purpose is :rest and plans_in(state) == plans
    return
  }

  after = plans_in(state)[who]
  expect expected == after
  expect after.trips.any(trip => trip.id == was.id and trip_reply(trip) == reply.trip)
  others = all_knock_ons(plans[who], after).filter(each => each.trip.id != was.id)
  expect reply.knock_ons == knock_on_replies(name, others)
}

// Records a trip that's over without asking the partners, as if they had only been paired since.
fn record_before_pairing(edit rng: Rng, edit state: State, name: Str, id: Str, today: Day) {
  leaves = today - rng.below(30)
  schedule = state.person(name).schedule
  wish = Wish { id, purpose: absence(state, "leave"), stay: :days(rng.below(5)) }
  trip = wish.leaving_on(leaves, schedule.contract) catch _ { return }
  if last_day(trip) >= today { return }
  recorded = booking.book(schedule, trip, [], today).accept(false) catch _ { return }
  save(edit state, name, recorded)
}

fn try_contract(edit state: State, who: Int, contract: Contract, today: Day) {
  (name, plans) = (names[who], plans_in(state))
  expected = plans[who].with_contract(contract.postings, partners_in(plans, who), today)
  before = state.person(name).schedule
  proposal = booking.change_contract(before, contract, state.partners(name), today) catch _ {
    expect expected is none
    return
  }

  after = plan_of(proposal.accept(true))
  expect expected == after
  expect proposal.knock_ons == all_knock_ons(plans[who], after)
  save(edit state, name, proposal.accept(true))
}

fn under_policy(state: State, plans: [Plan], today: Day) -> List<Plan> {
  (stations, absences) = (state.stations.all().to_map(), state.absences.all().to_map())
  plans.map(plan => plan.under(stations, absences, today))
}

fn change_policy(edit rng: Rng, edit state: State, today: Day) {
  if rng.below(3) == 0 {
    before = plans_in(state)
    (kind, rule) = (kinds[rng.below(kinds.size)], any_absence_rule(edit rng))
    knock_ons = policy_changes.set_absence(edit state, kind, rule, today)
    expect_policy_applied(state, before, knock_ons, today)
  } else {
    (name, changed) = (station_names[rng.below(station_names.size)], any_station(edit rng))
    try_station(edit state, name, changed, today)
  }
}

fn any_word(edit rng: Rng) -> FlightStatus? { FlightStatus.all.get(rng.below(4)) }

fn any_flight_change(edit rng: Rng, first: Day) -> FlightChange {
  FlightChange {
    first,
    last: first + rng.below(12),
    out: any_word(edit rng),
    back: any_word(edit rng),
  }
}

fn timetable_with(state: State, id: Str, changed: Station, since: Int) -> Timetable {
  var stations = state.stations.all().to_map()
  stations[id] = changed
  Timetable { stations, since }
}

fn try_station(edit state: State, id: Str, sent: Station, today: Day) {
  new = timetable_with(state, id, sent.replacing(station(state, id), today), today + 1)
  try_timetable(
    edit state,
    new,
    today,
    own => policy_changes.set_station(edit own, id, sent, today),
  )
}

fn try_flights(edit state: State, id: Str, change: FlightChange, today: Day) {
  new = timetable_with(state, id, station(state, id).with_flights(change), today)
  try_timetable(
    edit state,
    new,
    today,
    own => policy_changes.set_flights(edit own, id, change, today),
  )
}

fn try_timetable(
  edit state: State,
  new: Timetable,
  today: Day,
  make_change: fn(edit State) -> KnockOnsByName fails CantWait,
) {
  before = plans_in(state)
  absences = state.absences.all().to_map()
  waited = before.map(plan => plan.after_waiting(new, today))
  hindered = List.filled_by(names.size, who => who).filter_map(who => {
    (names[who], try waited[who].hindrance(before[who], partners_in(before, who)))
  })

  stations = state.stations.all().to_map()
  knock_ons = make_change(edit state) catch stuck {
    expect hindered.first() == (stuck.person, hindrance_of(stuck.refusal))
    expect plans_in(state) == before and state.stations.all().to_map() == stations
    return
  }

  expect hindered.is_empty()
  after = plans_in(state)
  for who, was in before {
    never_left = was.never_left(new, today)
    unmoved =
      waited[who].with_sooner_returns(new, today).under(new.stations, absences, today, never_left)
    expect unmoved.refitted(partners_in(after, who), today, never_left) == after[who]
    expect (knock_ons.get(names[who]) else []) == changes(was, after[who])

    stranded = partners_in(after, who)
      .flat_map(plan => plan.trips)
      .filter(trip => trip.leaves <= today and not before.any(plan => plan.trips.has(trip)))
    for trip in unmoved.trips { expect not after[who].gave_way(trip, unmoved, stranded) }
  }
}

fn hindrance_of(refusal: Refusal) -> Hindrance {
  match refusal {
    :no_room(:outside_contract) => :contract_ends
    :no_room(:crosses_transfer) => :own_transfer
    :clash(clash) => :partners_transfer(clash.day)
    else => panic("nothing else is in a stranded trip's way")
  }
}

// This and `try_timetable` expect every pushed trip to take its first date. It takes a change as
// harsh as `upset` for that to conflict with a break's keeping its dates.
fn expect_policy_applied(state: State, before: [Plan], knock_ons: KnockOnsByName, today: Day) {
  after = plans_in(state)
  for who, unmoved in under_policy(state, before, today) {
    expect unmoved.refitted(partners_in(after, who), today) == after[who]
    expect (knock_ons.get(names[who]) else []) == changes(unmoved, after[who])
    for trip in unmoved.trips { expect not after[who].gave_way(trip, unmoved) }
  }
}

// The checks on each write mustn't refuse a fair change.
fn expect_store_takes(before: State, after: State, today: Day) {
  var tx = saved_state.fake_tx("olga", date_of(today).start_of_day(), officer_role)
  saved_state.run_rules(before, after, edit tx)
  expect tx.broken_rule is none
}

fn expect_rules_hold(plans: [Plan], today: Day) {
  for who, plan in plans {
    partners = partners_in(plans, who)
    for trip in plan.trips {
      expect trip.leaves <= today or plan.without(trip.id).allows(trip, partners)
    }

    for day in today..=on(horizon) {
      expect not (plan.is_off(day) and partners.any(partner => partner.is_off(day)))
    }
  }
}

// Whatever the change was, nobody is due back after today on a flight that it stopped.
fn expect_no_return_is_lost(before: State, after: State, today: Day) {
  for plan in plans_in(after) {
    for trip in plan.trips.filter(each => each.flies_back > today) {
      id = plan.posting(trip.leaves)?.station_name else panic("it's in the contract")
      expect flies(station(after, id), :back, trip.flies_back)
        or not flies(station(before, id), :back, trip.flies_back)
    }
  }
}

// Whatever the change was, no coming trip that has had its days waits past a flight that it added.
fn expect_no_added_flight_is_missed(before: State, after: State, today: Day) {
  for plan in plans_in(after) {
    for trip in plan.trips.filter(each => each.leaves > today) {
      id = plan.posting(trip.leaves)?.station_name else panic("it's in the contract")
      (was, now) = (station(before, id), station(after, id))
      days = trip.days_asked else now.rest?.break_days else panic("it's a full break")
      for day in trip.leaves + trip.travel_days + days..trip.flies_back {
        expect flies(was, :back, day) or not flies(now, :back, day)
      }
    }
  }
}

// Returns the state after a run of random changes, and the day that it has reached.
fn play(seed: u64) -> (State, Day) {
  var rng = random.new(seed), state = State {}

  // Half of the runs begin partway through the contracts, so that many trips are records.
  var today = on(rng.below(2) * rng.below(horizon / 2))
  for name in station_names { state.stations.put(name, any_station(edit rng)) }
  for kind in kinds { state.absences.put(kind, any_absence_rule(edit rng)) }
  for name in names {
    at = station_names[rng.below(station_names.size)]
    contract = Contract.of(on(0), on(horizon), at, station(state, at)) else panic("it has days")
    save(edit state, name, Schedule(contract))
  }

  for step in 0..rng.below(150) {
    who = rng.below(3)
    name = names[who]
    if rng.below(15) == 0 {
      record_before_pairing(edit rng, edit state, name, "old {step}", today)
    }

    before = copy state
    schedule = state.person(name).schedule
    match rng.below(37) {
      0 => today += rng.below(8)
      1 => if rng.choice(schedule.trips)?.id is some(id) {
        state.cancel_trips(name, trip => trip.id == id)
        expect plans_in(state)[who] == plan_of(schedule).without(id)
      }
      2 | 3 => try_contract(edit state, who, any_contract(edit rng, state), today)
      4 | 5 => change_policy(edit rng, edit state, today)
      6..=13 => try_move(edit rng, edit state, who, today)
      30..=32 => {
        id = station_names[rng.below(station_names.size)]
        first = today + rng.below(2) * rng.below(horizon)
        try_flights(edit state, id, any_flight_change(edit rng, first), today)
      }
      33..=36 => try_kind(edit rng, edit state, who, today)
      else => {
        leaves = on(rng.below(horizon))
        wish = any_wish(edit rng, state, "{step}", leaves)
        trip = wish.leaving_on(leaves, schedule.contract) catch _ { continue }
        try_booking(edit state, who, trip.as_entered(today), today)
      }
    }

    plans = plans_in(state)
    expect plans == under_policy(state, plans, today)
    expect_rules_hold(plans, today)
    expect_no_return_is_lost(before, state, today)
    expect_no_added_flight_is_missed(before, state, today)
    expect_store_takes(before, state, today)
  }

  (state, today)
}

fn free_breaks(plans: [Plan], who: Int, today: Day) -> List<Trip> {
  partners = partners_in(plans, who)
  List
    .filled_by(horizon, i => today + 1 + i)
    .filter_map(day => plans[who].free_break(day, partners))
}

test "bookings keep the rules, and the eligible dates are exactly those that the model allows" (
  seed: u64,
) {
  set_time_limit(120s)
  (state, today) = play(seed)
  plans = plans_in(state)
  for who, name in names {
    eligible = eligible_breaks(state, name, today + 1, on(horizon))
    expect eligible.map(each => each.trip) == free_breaks(plans, who, today)
  }
}

test "all the projected breaks can be booked together, and leave room for no more" (seed: u64) {
  set_time_limit(120s)
  (state, today) = play(seed)
  var plans = plans_in(state)
  for who, name in names {
    for i, each in projected_breaks(state, name, state.person(name).schedule, today) {
      Projected { trip, earned_on } = each
      expect trip.leaves > today and plans[who].full_break(trip.leaves) == trip
      plans[who].trips.push(Trip { ..trip, id: "projected {i}" })

      posting = plans[who].posting(trip.leaves) else panic("it's in the contract")
      expect plans[who].has_earned(earned_on) and earned_on <= trip.leaves
      expect earned_on == posting.first + posting.travel_days
        or not plans[who].has_earned(earned_on - 1)
    }
  }

  expect_rules_hold(plans, today)
  for who in 0..3 { expect free_breaks(plans, who, today).is_empty() }
}

test "ending a station's breaks changes nobody's count for today or an earlier day" (seed: u64) {
  set_time_limit(120s)
  (played, first_day) = play(seed)
  var state = copy played

  // Each station is sent twice, on different days.
  for step, id in station_names + station_names {
    (before, today) = (copy state, first_day + 3 * step)
    _ = policy_changes.set_station(
      edit state,
      id,
      Station { ..station(state, id), rest: none },
      today,
    )
    for name in names {
      (was, now) = (before.person(name).schedule, state.person(name).schedule)
      for day in was.contract.start()..=min(today, was.contract.end()) {
        expect count_on(now, day) == count_on(was, day)
      }
    }
  }
}

// Everyone takes a little leave, and then each break soon after it's earned.
fn busy_team(edit rng: Rng, camp: Station) -> State {
  var state = State {}
  state.stations.put("camp", camp)
  state.absences.put("leave", AbsenceRule { count: :pauses })
  for name in names {
    contract = Contract.of(on(rng.below(10)), on(horizon), "camp", camp) else panic("it has days")
    save(edit state, name, Schedule(contract))
  }

  for step in 0..30 {
    name = names[step % names.size]
    schedule = state.person(name).schedule
    trip = if step < 12 {
      wish = Wish { id: "{step}", purpose: absence(state, "leave"), stay: :days(rng.below(3)) }
      wish.leaving_on(on(rng.below(horizon)), schedule.contract) catch _ { continue }
    } else {
      since = schedule.trips.last_where(each => each.is_rest())?.leaves else on(0)
      soonest = eligible_breaks(state, name, since, on(horizon))
      Trip { ..(rng.choice(soonest.first_items(8))?.trip else continue), id: "{step}" }
    }

    proposal = propose(state, name, trip, on(-1)) catch _ { continue }
    save(edit state, name, proposal.accept(false))
  }

  state
}

test "when a longer interval pushes a busy team's breaks, none gives way to a partner's" (
  seed: u64,
) {
  set_time_limit(120s)
  var rng = random.new(seed)
  rule = RestRule { interval_weeks: 1 + rng.below(2), break_days: 1 + rng.below(4) }
  camp = Station { ..any_station(edit rng), rest: rule }
  var state = busy_team(edit rng, camp)
  longer = Station { ..camp, rest: RestRule { ..rule, interval_weeks: rule.interval_weeks + 1 } }
  try_station(edit state, "camp", longer, on(-1))
}

// Everyone has a few short trips, far enough apart that a pushed one may pass the next or not.
fn sparse_team(edit rng: Rng, camp: Station) -> State {
  var state = State {}
  state.stations.put("camp", camp)
  state.absences.put("leave", AbsenceRule { count: :pauses })
  state.absences.put("training", AbsenceRule { count: :restarts })
  for name in names {
    contract = Contract.of(on(rng.below(10)), on(horizon), "camp", camp) else panic("it has days")
    save(edit state, name, Schedule(contract))
  }

  for step in 0..60 {
    name = names[step % names.size]
    wish = if step < 12 {
      Wish { id: "{step}", purpose: absence(state, kinds[rng.below(2)]), stay: :days(rng.below(8)) }
    } else {
      Wish { id: "{step}", purpose: :rest, stay: :full_break }
    }

    leaves = on(rng.below(if step < 12 { horizon / 3 } else { horizon }))
    trip = wish.leaving_on(leaves, state.person(name).schedule.contract) catch _ { continue }
    save(edit state, name, propose(state, name, trip, on(-1)).accept(false) catch _ { continue })
  }

  state
}

// Makes the breaks far longer, or closes the way out for weeks, so that most trips are pushed.
fn upset(edit rng: Rng, edit state: State) -> KnockOnsByName {
  if rng.below(4) == 0 {
    closure = FlightChange { first: on(0), last: on(10 + rng.below(40)), out: :canceled }
    return policy_changes.set_flights(edit state, "camp", closure, on(-1))
  }

  rule = RestRule { interval_weeks: 2 + rng.below(2), break_days: 5 + rng.below(25) }
  longer = Station { ..station(state, "camp"), rest: rule }
  policy_changes.set_station(edit state, "camp", longer, on(-1))
}

fn expect_upset_spares_breaks(edit rng: Rng) {
  daily: FlightDays = copy Weekday.all[..]
  camp = Station {
    rest: RestRule { interval_weeks: 1, break_days: 1 + rng.below(2) },
    flights_out: if rng.below(2) == 0 { daily } else { any_flights(edit rng) },
    flights_back: daily,
  }

  var state = sparse_team(edit rng, camp)
  before = plans_in(state)
  knock_ons = upset(edit rng, edit state)
  after = plans_in(state)
  expect_rules_hold(after, on(-1))
  for who, unmoved in under_policy(state, before, on(-1)) {
    expect (knock_ons.get(names[who]) else []) == changes(unmoved, after[who])
    for trip in unmoved.trips { expect not after[who].gave_way(trip, unmoved) }

    // A pushed trip passes over no free date, but for those that a partner's break has lost.
    lost = partners_in(before, who)
      .flat_map(plan => plan.trips)
      .filter(trip => trip.is_rest() and after[who].is_on_site_for(trip))
    held = Plan { postings: [], trips: lost }
    expect unmoved.refitted(partners_in(after, who) + [held], on(-1)) == after[who]
  }
}

test "however far a change pushes a team's trips, none loses its dates to a partner's alone" (
  seed: u64,
) {
  set_time_limit(120s)
  var rng = random.new(seed)

  // Only about one team in a hundred has a break that's displaced more than once.
  for _ in 0..30 { expect_upset_spares_breaks(edit rng) }
}

// Ann and Bo have breaks of one day, which then become 22 days after three weeks. Returns the plans
// from before that, and the knock-ons.
fn lengthen_breaks(edit state: State, anns: [Int], bos: [Int]) -> (List<Plan>, KnockOnsByName) {
  daily: FlightDays = copy Weekday.all[..]
  rule = RestRule { interval_weeks: 1, break_days: 1 }
  camp = Station { rest: rule, flights_out: daily, flights_back: daily }
  state.stations.put("camp", camp)
  contract = Contract.of(on(0), on(91), "camp", camp) else panic("it has days")
  for name, offsets in Map.of_pairs([("ann", copy anns), ("bo", copy bos), ("cy", [])]) {
    trips = offsets.map(offset => Trip { ..rest("{offset}", offset), flies_back: on(offset + 2) })
    save(edit state, name, schedule_of(contract, trips))
  }

  before = plans_in(state)
  longer = Station { ..camp, rest: RestRule { interval_weeks: 3, break_days: 22 } }
  (before, policy_changes.set_station(edit state, "camp", longer, on(-1)))
}

test "a pushed break takes its first date, if a break that was in the way loses its own anyway" {
  var state = State {}
  (before, knock_ons) = lengthen_breaks(edit state, [10, 33, 80], [15, 28, 70])
  expect_policy_applied(state, before, knock_ons, on(-1))
}

// On day 21, Ann's first break would leave her last one earned. Bo's first would then have no date,
// and his second would have lost day 35 to hers alone.
test "a pushed break goes later than its first date, if that would displace a deputy's" {
  var state = State {}
  _ = lengthen_breaks(edit state, [7, 21, 67], [11, 35, 81])
  expect plans_in(state).map(plan => plan.trips.map(trip => trip.leaves - on(0)))
    == [[38], [62], []]
}

// Makes changes on days when one of a busy team's trips leaves or is about to fly back.
fn disrupt_busy_team(seed: u64, change: fn(edit Rng, edit State, Day)) {
  var rng = random.new(seed)
  rule = RestRule { interval_weeks: 1 + rng.below(2), break_days: 1 + rng.below(4) }
  var state = busy_team(edit rng, Station { ..any_station(edit rng), rest: rule }), today = on(0)
  for _ in 0..5 {
    trips = plans_in(state).flat_map(plan => plan.trips.filter(trip => trip.flies_back >= today))
    trip = rng.choice(trips.sorted_by(each => each.leaves).first_items(3)) else return
    today = max(today, if rng.below(2) == 0 { trip.leaves } else { trip.flies_back - rng.below(2) })

    // An officer may confirm a departure, by a correction that gives the same dates.
    owner = plans_in(state).find_where(plan => plan.trips.has(trip)) else panic("it's theirs")
    if rng.below(3) == 0 {
      try_booking(edit state, owner, trip.as_entered(today), today)
    }

    // Someone may be given a transfer that's soon.
    if rng.below(3) == 0 {
      who = rng.below(3)
      var contract = state.person(names[who]).schedule.contract
      _ = contract.add_transfer(Transfer {
        leaves: last_day(trip) + 1 + rng.below(10),
        station_name: "camp",
        station: station(state, "camp"),
        travel_days: 1,
        effect: :pauses,
      })

      try_contract(edit state, who, contract, today)
    }

    before = copy state
    change(edit rng, edit state, today)
    expect_rules_hold(plans_in(state), today)
    expect_no_return_is_lost(before, state, today)
    expect_no_added_flight_is_missed(before, state, today)
    expect_store_takes(before, state, today)
  }
}

test "changing flights on a day of one of a busy team's trips does what the model says" (
  seed: u64,
) {
  set_time_limit(120s)
  disrupt_busy_team(seed, (rng, state, today) => {
    try_flights(edit state, "camp", any_flight_change(edit rng, today + rng.below(2)), today)
  })
}

test "changing a station while one of a busy team is away does what the model says" (seed: u64) {
  set_time_limit(120s)
  disrupt_busy_team(seed, (rng, state, today) => {
    changed = if rng.below(2) == 0 {
      any_station(edit rng)
    } else {
      Station { ..station(state, "camp"), flights_back: any_flights(edit rng) }
    }

    try_station(edit state, "camp", changed, today)
  })
}

test "changing the kinds of a busy team's trips does what the model says" (seed: u64) {
  set_time_limit(120s)
  var rng = random.new(seed)
  rule = RestRule { interval_weeks: 1 + rng.below(2), break_days: 1 + rng.below(4) }
  var state = busy_team(edit rng, Station { ..any_station(edit rng), rest: rule }), today = on(0)
  for _ in 0..10 {
    today += rng.below(15)
    for kind in kinds {
      _ = policy_changes.set_absence(edit state, kind, any_absence_rule(edit rng), today)
    }

    before = copy state
    try_kind(edit rng, edit state, rng.below(3), today)
    expect_rules_hold(plans_in(state), today)
    expect_store_takes(before, state, today)
  }
}

// Returns a trip of another kind and id, which does the same to the count.
fn disguised(trip: Trip) -> Trip {
  purpose: Purpose = if trip.is_rest() {
    :rest
  } else {
    :absence("medical", AbsenceRule { count: trip.effect() })
  }

  Trip { ..trip, id: "other {trip.id}", purpose, days_asked: trip.days_away() }
}

test "a projection doesn't depend on which kinds of absence the rest of the team take" (seed: u64) {
  set_time_limit(120s)
  (state, today) = play(seed)
  for asker in names {
    var changed = copy state
    for name in names.filter(each => each != asker) {
      schedule = state.person(name).schedule
      save(
        edit changed,
        name,
        schedule_of(schedule.contract, schedule.trips.map(trip => disguised(trip))),
      )
    }

    own = state.person(asker).schedule
    expect projected_breaks(changed, asker, own, today)
      == projected_breaks(state, asker, own, today)
  }
}
