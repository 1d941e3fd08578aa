import ./samples { at_camp, on, rest, schedule_of, town, transfer }

test "a contract is divided among on site, traveling and away" {
  var contract = at_camp(100)
  expect contract.add_transfer(transfer(40, town))
  found = stretches(schedule_of(contract, [rest("a", 28)]))
  expect found.map(stretch => (stretch.first - on(0), stretch.length(), stretch.place)) == [
    (0, 28, :on_site),
    (28, 1, :traveling),
    (29, 5, :away),
    (34, 1, :traveling),
    (35, 5, :on_site),
    (40, 2, :traveling),
    (42, 58, :on_site),
  ]
}
