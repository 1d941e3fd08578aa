import ./samples { at_camp, camp, leave, on, rest, schedule_of, town, transfer }

fn offsets(breaks: [Projected]) -> List<Int> { breaks.map(each => each.trip.leaves - on(0)) }

fn alone(schedule: Schedule, today: Int = 0) -> List<Projected> {
  project([Teammate { schedule, partners: [] }], on(today))[0]
}

test "each break restarts the clock for the next, until the contract ends" {
  expect offsets(alone(Schedule(at_camp(140)))) == [28, 63, 98, 133]
  expect offsets(alone(Schedule(at_camp(139)))) == [28, 63, 98]
}

test "an overdue break takes the next flight after today" {
  breaks = alone(schedule_of(at_camp(100), [leave("a", 35)]), today: 42)
  expect offsets(breaks) == [49, 84] and breaks[0].earned_on == on(28)
}

test "a break that falls due as leave begins was earned then, and not after it" {
  breaks = alone(schedule_of(at_camp(100), [leave("a", 28)]))
  expect breaks[0].earned_on == on(28) and breaks[0].trip.leaves == on(35)

  later = alone(schedule_of(at_camp(100), [leave("a", 28)]), today: 35)
  expect later[0].earned_on == on(28) and later[0].trip.leaves == on(42)
}

test "the cycle follows a transfer to the new interval and flights" {
  var contract = at_camp(163)
  expect contract.add_transfer(transfer(60, town))
  breaks = alone(Schedule(contract))
  expect offsets(breaks) == [28, 81, 137] and breaks[1].earned_on == on(79)
}

test "a break that's earned before a transfer is due on arrival" {
  var contract = at_camp(60)
  expect contract.add_transfer(transfer(30, camp))
  expect alone(Schedule(contract)).map(each => (each.earned_on, each.trip.leaves))
    == [(on(32), on(35))]
}

test "a projected break never leaves a booked one unearned" {
  expect offsets(alone(schedule_of(at_camp(100), [rest("a", 56)]))) == [91]
  expect offsets(alone(schedule_of(at_camp(100), [rest("a", 63)]))) == [28]
}

test "deputies are staggered" {
  schedule = Schedule(at_camp(110))
  team =
    project([Teammate { schedule, partners: [1] }, Teammate { schedule, partners: [0] }], on(0))
  expect offsets(team[0]) == [28, 63, 98] and offsets(team[1]) == [35, 70]
}

test "the deputy of many isn't kept on site by their taking turns" {
  // One of the five is due in every week.
  var team = List<Teammate>()
  for who in 0..5 {
    team.push(Teammate {
      schedule: schedule_of(at_camp(200), [leave("a", 7 * who, :restarts)]),
      partners: [5],
    })
  }

  team.push(Teammate {
    schedule: schedule_of(at_camp(200), [leave("a", 35, :restarts)]),
    partners: [0, 1, 2, 3, 4],
  })

  expect project(team, on(0))[5].size >= 3
}
