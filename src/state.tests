// These tests break each rule in `State.rules` on purpose. The routes never do, so nothing else
// would notice if a rule were weakened or removed.
import ./samples { at_camp, camp, leave, on, rest, schedule_of, town }
import ./schedule { Trip }
import ./days { date_of }

fn is_allowed(before: State, user_id: Str, role: Int, make_edit: fn(edit State)) -> Bool {
  var after = copy before, tx = saved_state.fake_tx(user_id, date_of(on(0)).start_of_day(), role)
  make_edit(edit after)
  saved_state.run_rules(before, after, edit tx)
  tx.broken_rule is none
}

test "only an officer sets the policy" {
  expect is_allowed(State {}, "olga", officer_role, state => state.stations.put("camp", camp))
  expect not is_allowed(State {}, "ann", 0, state => state.stations.put("camp", camp))

  leave = AbsenceRule { count: :pauses }
  expect is_allowed(State {}, "olga", officer_role, state => state.absences.put("leave", leave))
  expect not is_allowed(State {}, "ann", 0, state => state.absences.put("leave", leave))
}

fn with_policy() -> State {
  var state = State {}
  state.stations.put("camp", camp)
  state.absences.put("leave", AbsenceRule { count: :pauses })
  state
}

fn put_person(edit state: State, name: Str, trips: [Trip], contract_days: Int = 200) {
  state.people.put(name, Person {
    member_id: name,
    schedule: schedule_of(at_camp(contract_days), trips),
  })
}

test "staff can change only their own trips that haven't begun" {
  var before = with_policy()
  put_person(edit before, "ann", [])
  expect is_allowed(before, "ann", 0, state => put_person(edit state, "ann", [leave("a", 7)]))
  expect not is_allowed(before, "bo", 0, state => put_person(edit state, "ann", [leave("a", 7)]))
  expect not is_allowed(before, "ann", 0, state => put_person(edit state, "ann", [], 300))
  expect not is_allowed(before, "ann", 0, state => put_person(edit state, "ann", [leave("a", 0)]))
  expect not is_allowed(before, "ann", 0, state => state.remove_person("ann"))
  expect not is_allowed(before, "bo", 0, state => put_person(edit state, "bo", []))
}

fn officer_may_give_ann(before: State, trips: [Trip]) -> Bool {
  is_allowed(before, "olga", officer_role, state => put_person(edit state, "ann", trips))
}

test "not even an officer can save a coming break that's unearned, or a trip with no flight" {
  expect officer_may_give_ann(with_policy(), [rest("a", 28)])
  expect not officer_may_give_ann(with_policy(), [leave("b", 7), rest("a", 28)])
  expect not officer_may_give_ann(with_policy(), [leave("b", 8)])
}

test "a contract or a coming trip can't be saved with a policy of its own" {
  expect not officer_may_give_ann(State {}, [])
  expect not officer_may_give_ann(with_policy(), [leave("a", 7, :restarts)])
  expect officer_may_give_ann(with_policy(), [leave("a", 0, :restarts)])

  var changed = with_policy()
  changed.stations.put("camp", town)
  expect not officer_may_give_ann(changed, [])
}

test "the policy can't change without its copies, except in trips that have begun" {
  for (offset, has_begun) in [(0, true), (7, false)] {
    var before = with_policy()
    put_person(edit before, "ann", [leave("a", offset)])
    expect is_allowed(before, "olga", officer_role, state => state.stations.put("town", town))
    expect not is_allowed(before, "olga", officer_role, state => state.stations.put("camp", town))
    expect not is_allowed(before, "olga", officer_role, state => state.stations.remove("camp"))

    rule = AbsenceRule { count: :restarts }
    expect is_allowed(before, "olga", officer_role, state => state.absences.put("leave", rule))
      == has_begun
  }
}

fn set_deputy(edit state: State, name: Str, deputy: Str) {
  expect state.people.update(name, person => { person.deputy = deputy })
}

test "a deputy is someone else who has a contract" {
  var before = with_policy()
  for name in ["ann", "bo"] { put_person(edit before, name, []) }
  for (deputy, expected) in [("bo", true), ("ann", false), ("cy", false)] {
    expect is_allowed(before, "olga", officer_role, state => set_deputy(edit state, "ann", deputy))
      == expected
  }

  set_deputy(edit before, "ann", "bo")
  expect is_allowed(before, "olga", officer_role, state => state.remove_person("bo"))
  expect not is_allowed(before, "olga", officer_role, state => state.people.remove("bo"))
}

test "a person and their deputy are never off site together" {
  var before = with_policy()
  for name in ["ann", "bo"] { put_person(edit before, name, [leave("a", 7)]) }
  expect not is_allowed(before, "olga", officer_role, state => set_deputy(edit state, "ann", "bo"))

  put_person(edit before, "ann", [])
  set_deputy(edit before, "bo", "ann")
  expect officer_may_give_ann(before, [leave("a", 14)])
  expect not officer_may_give_ann(before, [leave("a", 7)])
}

test "a day that deputies shared in the past may stay, but none can be added" {
  var before = with_policy()
  contract = Contract.of(on(-50), on(50), "camp", camp) else panic("it has days")
  for (name, offset) in [("ann", -24), ("bo", -20)] {
    before.people.put(name, Person {
      member_id: name,
      schedule: schedule_of(contract, [leave("a", offset)]),
    })
  }

  set_deputy(edit before, "bo", "ann")
  for (offset, expected) in [(-25, true), (-23, false)] {
    schedule = schedule_of(contract, [leave("a", offset)])
    ann = Person { member_id: "ann", schedule }
    expect is_allowed(before, "olga", officer_role, state => state.people.put("ann", ann))
      == expected
  }
}
