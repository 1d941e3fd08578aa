// After a change of policy, a pushed trip may have gone around a partner's, or been canceled for
// it, which then moved too. So people choose again, in rounds, until nobody's trips change.
//
// A break is displaced if it has lost its dates to nothing but a partner's pushed trip. Each remedy
// for that comes only after the one before it:
//   1. `reclaim_breaks` takes the dates back at once, but only the first time.
//   2. `hold_displaced` keeps partners off them, if it's still displaced once everyone has chosen.
//   3. `Holds.release_unused` lets them go again, if the break can't use them after all.
//   4. If that has it displaced yet again, `hold_displaced` holds them for good.
//
// The rounds end, since that's all that one break can do. Otherwise nobody takes the dates that a
// person has, so the first of their trips to change always gets a better one.
import ./booking { KnockOn }
import ./days { Day }
import ./holds { Holds }
import ./refitting { Unmoved, can_go_back, clear_dates, keeps_past, keeps_settled_pasts, refit }
import ./schedule { Trip }
import ./state { State }
import ./travel_rules { breach }

type Remedies {
  reclaimed: Set<Trip> = Set(),
  to_hold: Map<Text, Trip> = Map(),  // Each person's first break that reclaiming hasn't helped.
  holds: Holds = Holds(),
}

// Fits people again from their `unmoved` trips, whenever a partner's have changed.
pub fn settle(edit state: State, unmoved: Map<Text, Unmoved>, today: Day) {
  claim if (old state).is_valid(today) and can_go_back(old state, unmoved, today) {
    state.is_valid(today)
  }

  claim keeps_settled_pasts(old state, state, unmoved, today)

  var waiting = partners_of(state, unmoved.keys()), remedies = Remedies {}
  give_up_pushed_dates(edit state, waiting, unmoved)
  while not waiting.is_empty() {
    var changed = choose_in_turn(edit state, edit remedies, waiting, unmoved, today)

    // A hold can cost a pushed trip its first date, so it waits until nothing else would change.
    if changed.is_empty() { changed = hold_displaced(edit state, edit remedies, today) }
    if changed.is_empty() { changed = remedies.holds.release_unused(state) }
    waiting = partners_of(state, changed)
  }
}

fn partners_of(state: State, names: [Text]) -> List<Text> {
  Set.of(names.flat_map(name => state.partner_names(name))).keys().sorted()
}

// Without this fresh start, partners would inch forward past each other for dozens of rounds.
fn give_up_pushed_dates(edit state: State, names: [Text], unmoved: Map<Text, Unmoved>) {
  for name in names {
    trips = Set.of(unmoved.get(name)?.trips else continue)
    state.cancel_trips(name, trip => not trips.has(trip))
  }
}

// Plays one round. Like each remedy, it returns the people whose partners have to choose again.
fn choose_in_turn(
  edit state: State,
  edit remedies: Remedies,
  names: [Text],
  unmoved: Map<Text, Unmoved>,
  today: Day,
) -> List<Text> {
  var changed = List<Text>()
  for name in names {
    own = unmoved.get(name) else continue
    before = state.person(name).schedule
    knock_ons = refit(edit state, name, before.contract, own, today, remedies.holds)
    if state.person(name).schedule != before { changed.push(name) }
    changed.append(reclaim_breaks(edit state, edit remedies, name, own, knock_ons, today))
  }

  changed
}

// Gives a person's displaced breaks their dates back, in order. It stops at one that has had them
// back before, which is left for `hold_displaced`.
fn reclaim_breaks(
  edit state: State,
  edit remedies: Remedies,
  name: Str,
  own: Unmoved,
  knock_ons: [KnockOn],
  today: Day,
) -> List<Text> {
  _ = remedies.to_hold.swap_remove(name)
  var changed = List<Text>(), displaced = displaced_break(state, name, knock_ons, today)
  while displaced is some(trip) {
    if remedies.reclaimed.has(trip) {
      remedies.to_hold[name] = trip
      break
    }

    remedies.reclaimed.add(trip)
    changed.append(take_back(edit state, name, trip, today))
    contract = state.person(name).schedule.contract
    remaining = refit(edit state, name, contract, own, today, remedies.holds)
    displaced = displaced_break(state, name, remaining, today)
  }

  changed
}

fn hold_displaced(edit state: State, edit remedies: Remedies, today: Day) -> List<Text> {
  claim if (old state).is_valid(today) { state.is_valid(today) }
  claim every name: Text { keeps_past(old state, state, name, today) }

  var changed = List<Text>()
  for name, trip in remedies.to_hold {
    remedies.holds.add(state, name, trip)
    changed.append(take_back(edit state, name, trip, today))
  }

  changed
}

// The partners were apart from this break before the change, so only their pushed trips are in its
// way.
fn take_back(edit state: State, name: Str, trip: Trip, today: Day) -> List<Text> {
  partners = state.partner_names(name)
  clear_dates(edit state, partners, trip, today)
  partners + [name]
}

// Returns the first of these knock-ons' breaks that's displaced.
fn displaced_break(state: State, name: Str, knock_ons: [KnockOn], today: Day) -> Trip? {
  schedule = state.person(name).schedule
  var absences = copy schedule, since = 0
  absences.retain(trip => not trip.is_rest())
  for knock_on in knock_ons.filter(each => each.trip.is_rest()) {
    KnockOn { trip, fate } = knock_on
    if trip.leaves >= since
        and absences.obstacle(trip) is none
        and breach(schedule, trip) is none
        and not has_stranded_partner(state, name, trip.leaves, today) {
      return trip
    }

    if fate is :moved(now) { since = now.last() + 1 }
  }

  none
}

// Whether a partner's trip that has begun now reaches this day.
fn has_stranded_partner(state: State, name: Str, day: Day, today: Day) -> Bool {
  state.partner_names(name).any(partner => {
    state.person(partner).schedule.trips.any(trip => trip.has_begun(today) and day <= trip.last())
  })
}
