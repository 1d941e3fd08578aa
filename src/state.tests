// These tests break each rule in `State.rules` on purpose. The routes never do, so nothing else
// would notice if a rule were weakened or removed.
import ./samples { at_camp, camp, leave, on, rest, schedule_of }
import ./schedule { Trip }
import ./days { date_of }

fn is_allowed(before: State, user_id: Str, role: Int, make_edit: fn(edit State)) -> Bool {
  var after = copy before, tx = saved_state.fake_tx(user_id, date_of(on(0)).start_of_day(), role)
  make_edit(edit after)
  saved_state.run_rules(before, after, edit tx)
  tx.broken_rule is none
}

test "only an officer sets the policy" {
  expect is_allowed(State {}, "olga", officer_role, state => state.stations.put("camp", camp))
  expect not is_allowed(State {}, "ann", 0, state => state.stations.put("camp", camp))

  leave = AbsenceRule { count: :pauses }
  expect is_allowed(State {}, "olga", officer_role, state => state.absences.put("leave", leave))
  expect not is_allowed(State {}, "ann", 0, state => state.absences.put("leave", leave))
}

fn put_person(edit state: State, name: Str, trips: [Trip], contract_days: Int = 200) {
  state.people.put(name, Person {
    member_id: name,
    schedule: schedule_of(at_camp(contract_days), trips),
  })
}

test "staff can change only their own trips that haven't begun" {
  var before = State {}
  put_person(edit before, "ann", [])
  expect is_allowed(before, "ann", 0, state => put_person(edit state, "ann", [leave("a", 7)]))
  expect not is_allowed(before, "bo", 0, state => put_person(edit state, "ann", [leave("a", 7)]))
  expect not is_allowed(before, "ann", 0, state => put_person(edit state, "ann", [], 300))
  expect not is_allowed(before, "ann", 0, state => put_person(edit state, "ann", [leave("a", 0)]))
  expect not is_allowed(before, "ann", 0, state => state.remove_person("ann"))
  expect not is_allowed(before, "bo", 0, state => put_person(edit state, "bo", []))
}

fn officer_may_give_ann(before: State, trips: [Trip]) -> Bool {
  is_allowed(before, "olga", officer_role, state => put_person(edit state, "ann", trips))
}

test "not even an officer can save a coming break that's unearned, or a trip with no flight" {
  expect officer_may_give_ann(State {}, [rest("a", 28)])
  expect not officer_may_give_ann(State {}, [leave("b", 7), rest("a", 28)])
  expect not officer_may_give_ann(State {}, [leave("b", 8)])
}

fn set_deputy(edit state: State, name: Str, deputy: Str) {
  expect state.people.update(name, person => { person.deputy = deputy })
}

test "a deputy is someone else who has a contract" {
  var before = State {}
  for name in ["ann", "bo"] { put_person(edit before, name, []) }
  for (deputy, expected) in [("bo", true), ("ann", false), ("cy", false)] {
    expect is_allowed(before, "olga", officer_role, state => set_deputy(edit state, "ann", deputy))
      == expected
  }

  set_deputy(edit before, "ann", "bo")
  expect is_allowed(before, "olga", officer_role, state => state.remove_person("bo"))
  expect not is_allowed(before, "olga", officer_role, state => state.people.remove("bo"))
}

test "a person and their deputy are never off site together" {
  var before = State {}
  for name in ["ann", "bo"] { put_person(edit before, name, [leave("a", 7)]) }
  expect not is_allowed(before, "olga", officer_role, state => set_deputy(edit state, "ann", "bo"))

  put_person(edit before, "ann", [])
  set_deputy(edit before, "bo", "ann")
  expect officer_may_give_ann(before, [leave("a", 14)])
  expect not officer_may_give_ann(before, [leave("a", 7)])
}
