// The stored data, and the rules that every change to it has to pass.
import server/saved_state { Tx }
import server/store
import ./policy { AbsenceRule, Station }

pub const officer_role = 1

pub type State {
  pub stations: store.Table<Text, Station> = store.Table(),
  pub absences: store.Table<Text, AbsenceRule> = store.Table(),
}

pub State is store.Tables

pub const database = saved_state.Database<State>.new()

pub State is saved_state.Stored {
  keeps_members = true

  // The routes refuse these changes themselves. This is for the day that one has a bug.
  fn rules(before: State, after: State, edit tx: Tx) {
    State { stations, absences } = after  // A new table won't compile until it's listed here.

    is_officer = tx.role >= officer_role
    tx.guard_rule(
      "only an officer sets the policy",
      stations.all_changes(before.stations, (_, _, _) => is_officer)
        and absences.all_changes(before.absences, (_, _, _) => is_officer),
    )
  }
}
