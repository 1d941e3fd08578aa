import ./samples { at_camp, leave, on, rest, schedule_of, town, transfer }

test "trips are kept in order, and may touch but not overlap" {
  schedule = schedule_of(at_camp(100), [rest("b", 35), leave("c", 42), leave("a", 28)])
  expect schedule.trips.map(trip => trip.id) == ["a", "b", "c"]
  expect schedule.obstacle(leave("d", 22)) == :overlaps(leave("a", 28))
  expect schedule.obstacle(leave("d", 48)) == :overlaps(leave("c", 42))
}

test "a trip stays inside one posting" {
  var contract = at_camp(100)
  expect contract.add_transfer(transfer(40, town))
  schedule = Schedule(contract)
  for offset in [0, 33, 42, 93] { expect schedule.obstacle(leave("a", offset)) is none }
  for offset in [34, 41] {
    expect schedule.obstacle(leave("a", offset)) == :crosses_transfer
  }

  for offset in [-1, 94] {
    expect schedule.obstacle(leave("a", offset)) == :outside_contract
  }
}

test "a trip that an older version saved remembers its present days away" (saved: TripV1) {
  trip = Trip.upgrade(saved)
  Trip { id, purpose, leaves, flies_back, travel_days, days_asked, is_recorded } = trip
  expect TripV1 { id, purpose, leaves, flies_back, travel_days } == saved
  expect days_asked == trip.days_away() and not is_recorded
}
