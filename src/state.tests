// These tests break each rule in `State.rules` on purpose. The routes never do, so nothing else
// would notice if a rule were weakened or removed.

fn is_allowed(before: State, user_id: Str, role: Int, make_edit: fn(edit State)) -> Bool {
  var after = copy before, tx = saved_state.fake_tx(user_id, Moment.epoch(), role)
  make_edit(edit after)
  saved_state.run_rules(before, after, edit tx)
  tx.broken_rule is none
}

test "only an officer sets the policy" {
  camp = Station { rest: none, flights_out: [:mon], flights_back: [:mon] }
  expect is_allowed(State {}, "olga", officer_role, state => state.stations.put("camp", camp))
  expect not is_allowed(State {}, "ann", 0, state => state.stations.put("camp", camp))

  leave = AbsenceRule { count: :pauses }
  expect is_allowed(State {}, "olga", officer_role, state => state.absences.put("leave", leave))
  expect not is_allowed(State {}, "ann", 0, state => state.absences.put("leave", leave))
}
