// The stored data, and the rules that every change to it has to pass.
import server/saved_state { Tx }
import server/store
import ./contract { Contract }
import ./cover {
  Clash, Partner, added_clash, are_apart, first_shared_day, is_apart_from, is_off_site,
  schedule_clash,
}
import ./days { Day, day_at }
import ./policy { AbsenceRule, Station }
import ./schedule { Schedule, Trip, has_distinct_ids }
import ./travel_rules { fewer_trips_keep_rules, is_sound, is_sound_by_rule }

pub const officer_role = 1

// Someone who has a contract. They're kept under the name of their account.
pub data Person { member_id: Text, schedule: Schedule, deputy: Text? = none }

pub data PersonIndexes { deputy: store.Index<Text> }

pub PersonIndexes is store.Indexes<Text, Person> {
  fn add_keys(edit self, _name: Text, person: Person) {
    if person.deputy is some(deputy) { @deputy.add(deputy) }
  }
}

pub type State {
  pub stations: store.Table<Text, Station> = store.Table(),
  pub absences: store.Table<Text, AbsenceRule> = store.Table(),
  pub people: store.Table<Text, Person, store.InMemory, PersonIndexes> = store.Table(),
}

pub State is store.Tables

pub const database = saved_state.Database<State>.new()

// Everyone's coming trips keep their station's rules, their coming breaks are earned, and they're
// never off site with their deputy from today on.
pub spec fn State.is_safe(self, today: Day) -> Bool {
  every name: Text {
    if @people.row(name) is some(person) {
      is_sound_by_rule(person.schedule, today)
        and has_distinct_ids(person.schedule.trips)
        and (person.deputy is not some(deputy)
          or (deputy != name
            and @people.row(deputy) is some(other)
            and are_apart(person.schedule, other.schedule, today)))
    }
  }
}

// Those rules are judged by copies of the policy, which are all up to date.
pub spec fn State.has_one_policy(self, today: Day) -> Bool {
  every name: Text {
    if @people.row(name) is some(person) {
      @is_current_by_rule(person.schedule.contract, person.schedule.trips, today)
    }
  }
}

pub spec fn State.is_current_by_rule(self, contract: Contract, trips: [Trip], today: Day) -> Bool {
  @has_stations_of(contract) and every trip in trips { @has_rule_of(trip, today) }
}

pub spec fn State.has_stations_of(self, contract: Contract) -> Bool {
  every posting in contract.postings { @stations.row(posting.station_name) == posting.station }
}

// A trip that has begun keeps the copy that it had.
pub spec fn State.has_rule_of(self, trip: Trip, today: Day) -> Bool {
  trip.leaves <= today or trip.purpose is not :absence(kind, rule) or @absences.row(kind) == rule
}

// This is true of a new server, and neither time nor any route can make it false. The claim for
// routes is at the top of `State.rules`.
pub spec fn State.is_valid(self, today: Day) -> Bool { @is_safe(today) and @has_one_policy(today) }

pub proof fn new_state_is_valid(today: Day) { claim State {}.is_valid(today) }

pub proof fn time_keeps_it_valid(state: State, today: Day, later: Day) {
  require state.is_valid(today), today <= later
  claim state.is_valid(later)
}

pub spec fn State.schedule_of(self, name: Str) -> Schedule? { @people.row(name)?.schedule }

// Returns someone whose name came from a stored row, such as a deputy.
pub fn State.person(self, name: Str) -> Person {
  @people.get(name) else panic("a rule keeps a deputy from being removed alone")
}

// The people whose deputy this person is.
pub fn State.covered_by(self, name: Str) -> List<Text> {
  claim every other: Text { result.has(other) == @is_deputy_of(name, other) }
  claim result.strictly_sorted((a, b) => a < b)

  @people.all_with_key(it => it.deputy, name).keys()
}

spec fn State.is_deputy_of(self, deputy: Str, name: Str) -> Bool {
  @people.row(name)?.deputy is some(found) and found == deputy
}

spec fn State.are_partners(self, one: Str, other: Str) -> Bool {
  @is_deputy_of(one, other) or @is_deputy_of(other, one)
}

pub fn State.partner_names(self, name: Str) -> List<Text> {
  claim every other: Text { result.has(other) == @are_partners(name, other) }

  var names = @covered_by(name)
  if @people.get(name)?.deputy is some(deputy) { names.push_unique(deputy) }
  names
}

// The code that books one person's trips isn't told what another's are for.
pub fn State.partner(self, name: Str) -> Partner {
  claim result.name == name
  claim @people.row(name) is some(person)
    and result.schedule == person.schedule.outline()
    and every day: Int {
      is_off_site(result.schedule, day) == is_off_site(person.schedule, day)
    }

  Partner { name, schedule: @person(name).schedule.outline() }
}

pub fn State.partners(self, name: Str) -> List<Partner> {
  claim result.map(partner => partner.name) == @partner_names(name)
  claim every partner in result {
    @people.row(partner.name) is some(person) and partner.schedule == person.schedule.outline()
  }

  claim every schedule: Schedule {
    every today: Day {
      is_apart_from(schedule, result, today) == @is_apart_from_partners(name, schedule, today)
    }
  }

  @partner_names(name).map(each => @partner(each))
}

// Saves a person with a new schedule.
pub fn State.save(edit self, name: Str, person: Person, schedule: Schedule) {
  proved require person.deputy == @people.row(name)?.deputy
  claim @people.row(name) == Person { ..person, schedule }
  claim @people.differs_only_at(old @people, name)
  claim every today: Day {
    if (old self).is_safe(today)
        and is_sound_by_rule(schedule, today)
        and has_distinct_ids(schedule.trips)
        and (old self).is_apart_from_partners(name, schedule, today) {
      @is_safe(today)
    }
  }

  @people.put(name, Person { ..person, schedule })
}

pub spec fn State.is_apart_from_partners(self, name: Str, schedule: Schedule, today: Day) -> Bool {
  every other: Text {
    if @are_partners(name, other) and @people.row(other) is some(partner) {
      are_apart(schedule, partner.schedule, today)
    }
  }
}

// This turns days off site into days on site, so it can't leave a later break unearned.
pub fn State.cancel_trips(edit self, name: Str, cancels: fn(Trip) -> Bool) {
  claim @people.differs_only_at(old @people, name)
  claim (old self).schedule_of(name) is some(was)
    and @schedule_of(name) is some(now)
    and now.contract == was.contract
    and every trip: Trip {
      now.trips.has(trip) == (was.trips.has(trip) and not cancels(trip))
    }

  claim every today: Day {
    if (old self).is_safe(today) { @is_safe(today) }
  }

  claim every today: Day {
    if (old self).is_valid(today) { @is_valid(today) }
  }

  person = @person(name)
  var schedule = copy person.schedule
  schedule.retain(trip => not cancels(trip))
  proof fewer_trips_keep_rules(schedule, person.schedule)
  @save(name, person, schedule)
}

// Refuses with a day on which both would be off site, if there's one to come.
pub fn State.set_deputy(edit self, name: Str, deputy: Str, today: Day) -> Clash? {
  require deputy != name
  claim if (old self).is_valid(today) { @is_valid(today) }

  (person, partner) = (@person(name), @partner(deputy))
  if first_shared_day(person.schedule, partner.schedule, today) is some(day) {
    return Clash { partner: deputy, day }
  }

  @people.put(name, Person { ..person, deputy })
  none
}

pub fn State.remove_person(edit self, name: Str) {
  claim every today: Day {
    if (old self).is_valid(today) { @is_valid(today) }
  }

  names = @covered_by(name)
  for done, covered in names {
    invariant every today: Day {
      if (old self).is_valid(today) { @is_valid(today) }
    }

    invariant every other: Text {
      if @is_deputy_of(name, other) { names[done..].has(other) }
    }

    _ = @people.update(covered, person => { person.deputy = none })
  }

  @people.remove(name)
}

fn State.is_current(self, schedule: Schedule, today: Day) -> Bool {
  claim result == @is_current_by_rule(schedule.contract, schedule.trips, today)

  schedule.contract.postings.all(posting => @stations.get(posting.station_name) == posting.station)
    and schedule.trips.all(trip => {
      trip.has_begun(today)
        or trip.purpose is not :absence(kind, rule)
        or @absences.get(kind) == rule
    })
}

pub State is saved_state.Stored {
  keeps_members = true

  // The routes refuse these changes themselves. This is for the day that one has a bug.
  fn rules(before: State, after: State, edit tx: Tx) {
    // A new table won't compile until it's listed here.
    State { stations, absences, people } = after

    today = day_at(tx.now)
    if not tx.skips_proof {
      proved require if before.is_valid(today) { after.is_valid(today) }
    }

    is_officer = tx.role >= officer_role
    is_same_policy = stations.all_changes(before.stations, (_, _, _) => false)
      and absences.all_changes(before.absences, (_, _, _) => false)
    tx.guard_rule("only an officer sets the policy", is_officer or is_same_policy)

    tx.guard_rule(
      "staff can change only their own trips that haven't begun",
      is_officer
        or people.all_changes(
          before.people,
          (_, was, now) => is_own_trip_change(was, now, tx.user_id, today),
        ),
    )

    deputies_exist = people.all_changes(before.people, (name, _, now) => match now {
      some(person) => person.deputy is not some(deputy) or (deputy != name and people.has(deputy))
      none => people.count_by(it => it.deputy, name) == 0
    })

    tx.guard_rule("a deputy is someone else who has a contract", deputies_exist)
    if not deputies_exist { return }

    // The next rule judges by these copies.
    tx.guard_rule(
      "every contract and coming trip has today's policy",
      if is_same_policy {
        people.all_new_values(
          before.people,
          person => person.schedule,
          schedule => after.is_current(schedule, today),
        )
      } else {
        people.all().keys().all(name => after.is_current(after.person(name).schedule, today))
      },
    )

    tx.guard_rule(
      "every coming trip keeps its station's rules, and every coming break is earned",
      people.all_new_values(
        before.people,
        person => person.schedule,
        schedule => is_sound(schedule, today),
      ),
    )

    tx.guard_rule(
      "a person and their deputy are never off site together",
      people.all_changes(before.people, (name, _, now) => {
        now is not some(person)
          or schedule_clash(person.schedule, after.partners(name), today) is none
      }),
    )

    tx.guard_rule(
      "no change to the past puts a person off site together with their deputy",
      people.all_changes(before.people, (name, was, now) => {
        (some(old_row), some(row)) = (was, now) else return true
        added_clash(old_row.schedule, row.schedule, after.partners(name)) is none
      }),
    )
  }
}

fn is_own_trip_change(before: Person?, after: Person?, user_id: Str, today: Day) -> Bool {
  (some(was), some(now)) = (before, after) else return false
  was.member_id == user_id
    and now == Person { ..was, schedule: now.schedule }
    and now.schedule.contract == was.schedule.contract
    and now.schedule.begun_trips(today) == was.schedule.begun_trips(today)
}
