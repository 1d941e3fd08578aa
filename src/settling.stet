// After a change of policy, a pushed trip may have gone around a partner's, or been canceled for
// it, which then moved too. So people choose again, in rounds, until nobody's trips change.
//
// A break is displaced if it has lost its dates to nothing but a partner's pushed trip. Each remedy
// for that comes only after the one before it:
//   1. `reclaim_breaks` takes the dates back at once, but only the first time.
//   2. `hold_displaced` keeps partners off them, if it's still displaced once everyone has chosen.
//   3. `Holds.release_unused` lets them go again, if the break can't use them after all.
//   4. If that has it displaced yet again, `hold_displaced` holds them for good.
//
// The rounds end, since that's all that one break can do. Otherwise nobody takes the dates that a
// person has, so the first of their trips to change always gets a better one.
import ./booking { KnockOn }
import ./days { Day }
import ./draft { Draft }
import ./holds { Holds }
import ./refitting { can_refit_from, changes_only_coming_trips, clear_dates, refit }
import ./schedule { Trip }
import ./state { State }
import ./travel_rules { breach }

type Remedies {
  reclaimed: Set<Trip> = Set(),
  to_hold: Map<Text, Trip> = Map(),  // Each person's first break that reclaiming hasn't helped.
  holds: Holds = Holds(),
}

// Fits people again from their drafts, whenever a partner's have changed.
pub fn settle(edit state: State, drafts: Map<Text, Draft>, today: Day) {
  claim stays_valid(old state, state, drafts, today)
  claim respects_drafts(old state, state, drafts, today)

  var waiting = partners_of(state, drafts.keys()), remedies = Remedies {}
  give_up_pushed_dates(edit state, waiting, drafts)
  while not waiting.is_empty() {
    invariant respects_drafts(old state, state, drafts, today)

    var changed = choose_in_turn(edit state, edit remedies, waiting, drafts, today)

    // A hold can cost a pushed trip its first date, so it waits until nothing else would change.
    if changed.is_empty() { changed = hold_displaced(edit state, edit remedies, today) }
    if changed.is_empty() { changed = remedies.holds.release_unused(state) }
    waiting = partners_of(state, changed)
  }
}

spec fn stays_valid(before: State, after: State, drafts: Map<Text, Draft>, today: Day) -> Bool {
  if before.is_valid(today) and can_refit_from(before, drafts, today) {
    after.is_valid(today) and can_refit_from(after, drafts, today)
  } else {
    true
  }
}

// No contract has changed, and nor have the trips that have begun, wherever those were already what
// the person's draft says.
spec fn respects_drafts(before: State, after: State, drafts: Map<Text, Draft>, today: Day) -> Bool {
  every name: Text {
    after.schedule_of(name)?.contract == before.schedule_of(name)?.contract
      and (changes_only_coming_trips(before, after, name, today)
        or (drafts.get(name) is some(draft)
          and before.schedule_of(name) is some(was)
          and (draft.could_still_leave_today(was.contract, today)
            or not draft.matches_begun_trips(was, today))))
  }
}

fn partners_of(state: State, names: [Text]) -> List<Text> {
  Set.of(names.flat_map(name => state.partner_names(name))).keys().sorted()
}

// Without this fresh start, partners would inch forward past each other for dozens of rounds.
fn give_up_pushed_dates(edit state: State, names: [Text], drafts: Map<Text, Draft>) {
  claim every today: Day { stays_valid(old state, state, drafts, today) }
  claim every today: Day { respects_drafts(old state, state, drafts, today) }

  for name in names {
    trips = Set.of(drafts.get(name)?.trips else continue)
    state.cancel_trips(name, trip => not trips.has(trip))
  }
}

// Plays one round. Like each remedy, it returns the people whose partners have to choose again.
fn choose_in_turn(
  edit state: State,
  edit remedies: Remedies,
  names: [Text],
  drafts: Map<Text, Draft>,
  today: Day,
) -> List<Text> {
  claim stays_valid(old state, state, drafts, today)
  claim respects_drafts(old state, state, drafts, today)

  var changed = List<Text>()
  for name in names {
    invariant stays_valid(old state, state, drafts, today)
    invariant respects_drafts(old state, state, drafts, today)

    draft = drafts.get(name) else continue
    before = state.person(name).schedule
    knock_ons = refit(edit state, name, before.contract, draft, today, remedies.holds)
    if state.person(name).schedule != before { changed.push(name) }
    changed.append(reclaim_breaks(edit state, edit remedies, name, drafts, knock_ons, today))
  }

  changed
}

// Gives a person's displaced breaks their dates back, in order. It stops at one that has had them
// back before, which is left for `hold_displaced`.
fn reclaim_breaks(
  edit state: State,
  edit remedies: Remedies,
  name: Str,
  drafts: Map<Text, Draft>,
  knock_ons: [KnockOn],
  today: Day,
) -> List<Text> {
  claim stays_valid(old state, state, drafts, today)
  claim respects_drafts(old state, state, drafts, today)

  _ = remedies.to_hold.swap_remove(name)
  var changed = List<Text>(), displaced = displaced_break(state, name, knock_ons, today)
  while displaced is some(trip) {
    invariant stays_valid(old state, state, drafts, today)
    invariant respects_drafts(old state, state, drafts, today)

    if remedies.reclaimed.has(trip) {
      remedies.to_hold[name] = trip
      break
    }

    remedies.reclaimed.add(trip)
    changed.append(take_back(edit state, name, trip, today))
    contract = state.person(name).schedule.contract
    remaining = refit(edit state, name, contract, drafts[name], today, remedies.holds)
    displaced = displaced_break(state, name, remaining, today)
  }

  changed
}

fn hold_displaced(edit state: State, edit remedies: Remedies, today: Day) -> List<Text> {
  claim if (old state).is_valid(today) { state.is_valid(today) }
  claim every name: Text { changes_only_coming_trips(old state, state, name, today) }

  var changed = List<Text>()
  for name, trip in remedies.to_hold {
    remedies.holds.add(state, name, trip)
    changed.append(take_back(edit state, name, trip, today))
  }

  changed
}

// The partners were apart from this break before the change, so only their pushed trips are in its
// way.
fn take_back(edit state: State, name: Str, trip: Trip, today: Day) -> List<Text> {
  partners = state.partner_names(name)
  clear_dates(edit state, partners, trip, today)
  partners + [name]
}

// Returns the first of these knock-ons' breaks that's displaced.
fn displaced_break(state: State, name: Str, knock_ons: [KnockOn], today: Day) -> Trip? {
  schedule = state.person(name).schedule
  var absences = copy schedule, since = 0
  absences.retain(trip => not trip.is_rest())
  for knock_on in knock_ons.filter(each => each.trip.is_rest()) {
    KnockOn { trip, fate } = knock_on
    if trip.leaves >= since
        and absences.obstacle(trip) is none
        and breach(schedule, trip) is none
        and not has_stranded_partner(state, name, trip.leaves, today) {
      return trip
    }

    if fate is :moved(now) { since = now.last() + 1 }
  }

  none
}

// Whether a partner's trip that has begun now reaches this day.
fn has_stranded_partner(state: State, name: Str, day: Day, today: Day) -> Bool {
  state.partner_names(name).any(partner => {
    state.person(partner).schedule.trips.any(trip => trip.has_begun(today) and day <= trip.last())
  })
}
