// The stored data, and the rules that every change to it has to pass.
import server/saved_state { Tx }
import server/store
import ./cover { Partner, schedule_clash }
import ./days { Day, day_at }
import ./policy { AbsenceRule, Station }
import ./schedule { Schedule }
import ./travel_rules { is_sound }

pub const officer_role = 1

// Someone who has a contract. They're kept under the name of their account.
pub data Person { member_id: Text, schedule: Schedule, deputy: Text? = none }

pub data PersonIndexes { deputy: store.Index<Text> }

pub PersonIndexes is store.Indexes<Text, Person> {
  fn add_keys(edit self, _name: Text, person: Person) {
    if person.deputy is some(deputy) { @deputy.add(deputy) }
  }
}

pub type State {
  pub stations: store.Table<Text, Station> = store.Table(),
  pub absences: store.Table<Text, AbsenceRule> = store.Table(),
  pub people: store.Table<Text, Person, store.InMemory, PersonIndexes> = store.Table(),
}

pub State is store.Tables

pub const database = saved_state.Database<State>.new()

// Returns someone whose name came from a stored row, such as a deputy.
pub fn State.person(self, name: Str) -> Person {
  @people.get(name) else panic("a rule keeps a deputy from being removed alone")
}

// The people whose deputy this person is.
pub fn State.covered_by(self, name: Str) -> List<Text> {
  @people.all_with_key(it => it.deputy, name).keys()
}

pub fn State.partner_names(self, name: Str) -> List<Text> {
  var names = @covered_by(name)
  if @people.get(name)?.deputy is some(deputy) { names.push_unique(deputy) }
  names
}

pub fn State.partners(self, name: Str) -> List<Partner> {
  @partner_names(name).map(each => Partner { name: each, schedule: @person(each).schedule })
}

pub fn State.remove_person(edit self, name: Str) {
  for covered in @covered_by(name) {
    _ = @people.update(covered, person => { person.deputy = none })
  }

  @people.remove(name)
}

// Whether the schedule's copies of the policy are up to date. A trip that has begun keeps its own.
fn State.is_current(self, schedule: Schedule, today: Day) -> Bool {
  schedule.contract.postings.all(posting => @stations.get(posting.station_name) == posting.station)
    and schedule.trips.all(trip => {
      trip.has_begun(today)
        or trip.purpose is not :absence(kind, rule)
        or @absences.get(kind) == rule
    })
}

pub State is saved_state.Stored {
  keeps_members = true

  // The routes refuse these changes themselves. This is for the day that one has a bug.
  fn rules(before: State, after: State, edit tx: Tx) {
    // A new table won't compile until it's listed here.
    State { stations, absences, people } = after

    today = day_at(tx.now)
    is_officer = tx.role >= officer_role
    is_same_policy = stations.all_changes(before.stations, (_, _, _) => false)
      and absences.all_changes(before.absences, (_, _, _) => false)
    tx.guard_rule("only an officer sets the policy", is_officer or is_same_policy)

    tx.guard_rule(
      "staff can change only their own trips that haven't begun",
      is_officer
        or people.all_changes(
          before.people,
          (_, was, now) => is_own_trip_change(was, now, tx.user_id, today),
        ),
    )

    deputies_exist = people.all_changes(before.people, (name, _, now) => match now {
      some(person) => person.deputy is not some(deputy) or (deputy != name and people.has(deputy))
      none => people.count_by(it => it.deputy, name) == 0
    })

    tx.guard_rule("a deputy is someone else who has a contract", deputies_exist)
    if not deputies_exist { return }

    // The next rule judges by these copies.
    tx.guard_rule(
      "every contract and coming trip has today's policy",
      if is_same_policy {
        people.all_new_values(
          before.people,
          person => person.schedule,
          schedule => after.is_current(schedule, today),
        )
      } else {
        people.all().keys().all(name => after.is_current(after.person(name).schedule, today))
      },
    )

    tx.guard_rule(
      "every coming trip keeps its station's rules, and every coming break is earned",
      people.all_new_values(
        before.people,
        person => person.schedule,
        schedule => is_sound(schedule, today),
      ),
    )

    tx.guard_rule(
      "a person and their deputy are never off site together",
      people.all_changes(before.people, (name, _, now) => {
        now is not some(person)
          or schedule_clash(person.schedule, after.partners(name), today) is none
      }),
    )
  }
}

fn is_own_trip_change(before: Person?, after: Person?, user_id: Str, today: Day) -> Bool {
  (some(was), some(now)) = (before, after) else return false
  was.member_id == user_id
    and now == Person { ..was, schedule: now.schedule }
    and now.schedule.contract == was.schedule.contract
    and now.schedule.begun_trips(today) == was.schedule.begun_trips(today)
}
