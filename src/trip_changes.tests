import random
import ./policy_changes
import ./samples { on }
import ./trials/draws { any_absence_rule, busy_team }
import ./trials/invariants { expect_invariants }
import ./trials/runs { change_any_kind }
import ./trials/team { kinds }

test "changing the kinds of a busy team's trips does what the model says" (seed: u64) {
  set_time_limit(120s)
  var rng = random.new(seed)
  var state = busy_team(edit rng), today = on(0)
  for _ in 0..10 {
    today += rng.below(15)
    for kind in kinds {
      _ = policy_changes.set_absence(edit state, kind, any_absence_rule(edit rng), today)
    }

    before = copy state
    who = rng.below(3)
    change_any_kind(edit rng, edit state, who, today)
    expect_invariants(before, state, today)
  }
}
