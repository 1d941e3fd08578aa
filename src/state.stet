// The stored data, and the rules that every change to it has to pass.
import server/saved_state { Tx }
import server/store
import ./days { day_at }
import ./policy { AbsenceRule, Station }
import ./schedule { Schedule }
import ./travel_rules { is_sound }

pub const officer_role = 1

// Someone who has a contract. They're kept under the name of their account.
pub data Person { member_id: Text, schedule: Schedule }

pub type State {
  pub stations: store.Table<Text, Station> = store.Table(),
  pub absences: store.Table<Text, AbsenceRule> = store.Table(),
  pub people: store.Table<Text, Person> = store.Table(),
}

pub State is store.Tables

pub const database = saved_state.Database<State>.new()

pub fn State.remove_person(edit self, name: Str) { @people.remove(name) }

pub State is saved_state.Stored {
  keeps_members = true

  // The routes refuse these changes themselves. This is for the day that one has a bug.
  fn rules(before: State, after: State, edit tx: Tx) {
    // A new table won't compile until it's listed here.
    State { stations, absences, people } = after

    is_officer = tx.role >= officer_role
    tx.guard_rule(
      "only an officer sets the policy",
      stations.all_changes(before.stations, (_, _, _) => is_officer)
        and absences.all_changes(before.absences, (_, _, _) => is_officer),
    )

    tx.guard_rule(
      "staff can change only their own trips",
      is_officer
        or people.all_changes(
          before.people,
          (_, was, now) => is_own_trip_change(was, now, tx.user_id),
        ),
    )

    today = day_at(tx.now)
    tx.guard_rule(
      "every coming trip keeps its station's rules, and every coming break is earned",
      people.all_new_values(
        before.people,
        person => person.schedule,
        schedule => is_sound(schedule, today),
      ),
    )
  }
}

fn is_own_trip_change(before: Person?, after: Person?, user_id: Str) -> Bool {
  (some(was), some(now)) = (before, after) else return false
  was.member_id == user_id
    and now == Person { ..was, schedule: now.schedule }
    and now.schedule.contract == was.schedule.contract
}
