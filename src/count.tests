import ./samples { at_camp, camp, capital, leave, on, rest, schedule_of, town, transfer }

test "a break is earned on the morning after the last week on site" {
  schedule = Schedule(at_camp(100))
  expect count_on(schedule, on(0)) == 0
  expect not is_earned(schedule, on(27)) and is_earned(schedule, on(28))
}

test "a break restarts the count, and spare days aren't kept" {
  schedule = schedule_of(at_camp(100), [rest("a", 35)])
  expect count_on(schedule, on(35)) == 35 and count_on(schedule, on(42)) == 0
  expect not is_earned(schedule, on(69)) and is_earned(schedule, on(70))
}

test "other travel pauses or restarts the count, travel days included" {
  expect count_on(schedule_of(at_camp(100), [leave("a", 7)]), on(20)) == 13
  expect count_on(schedule_of(at_camp(100), [leave("a", 7, :restarts)]), on(20)) == 6
}

test "a transfer carries the count to the new station's interval, or restarts it" {
  var carried = at_camp(100), restarted = at_camp(100)
  expect carried.add_transfer(transfer(30, town))
  expect not is_earned(Schedule(carried), on(43)) and is_earned(Schedule(carried), on(44))
  expect restarted.add_transfer(transfer(30, town, :restarts))
  expect count_on(Schedule(restarted), on(44)) == 12
}

test "days at a station without breaks don't count, and no break leaves from there" {
  var contract = at_camp(100)
  expect contract.add_transfer(transfer(30, capital)) and contract.add_transfer(transfer(60, camp))
  schedule = Schedule(contract)
  expect not is_earned(schedule, on(40))
  expect count_on(schedule, on(63)) == 31
}
