import ./samples { at_camp, leave, on, schedule_of, town, transfer }

fn on_leave(offset: Int) -> Schedule { schedule_of(at_camp(100), [leave("a", offset)]) }

test "one person may leave the day after the other is back, but they can't share a travel day" {
  expect first_shared_day(on_leave(7), on_leave(14), on(0)) is none
  expect first_shared_day(on_leave(7), on_leave(13), on(0)) == on(13)
  expect first_shared_day(on_leave(13), on_leave(7), on(0)) == on(13)
}

test "the days of a transfer are travel days too" {
  var contract = at_camp(100)
  expect contract.add_transfer(transfer(6, town))
  expect first_shared_day(Schedule(contract), on_leave(7), on(0)) == on(7)
}

test "days that are past, or outside a contract, don't clash" {
  expect first_shared_day(on_leave(7), on_leave(7), on(13)) == on(13)
  expect first_shared_day(on_leave(7), on_leave(7), on(14)) is none
  expect first_shared_day(on_leave(14), Schedule(at_camp(10)), on(0)) is none
}
