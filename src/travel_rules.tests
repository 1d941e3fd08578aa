import ./flights { FlightChange }
import ./samples { at_camp, camp, capital, leave, on, rest, schedule_of, town, transfer }

test "a trip flies out and back on the station's days" {
  schedule = Schedule(at_camp(100))
  expect breach(schedule, leave("a", 7)) is none
  expect breach(schedule, Trip { ..leave("a", 7), leaves: on(8) }) == :no_flight_out
  expect breach(schedule, Trip { ..leave("a", 7), flies_back: on(14) }) == :no_flight_back
  expect breach(schedule, Trip { ..leave("a", 7), travel_days: 2 }) == :wrong_travel_time
}

test "a canceled flight can't be taken, and an extra one can" {
  station = camp
    .with_flights(FlightChange { first: on(28), last: on(34), out: :canceled, back: :canceled })
    .with_flights(FlightChange { first: on(29), last: on(29), out: :extra })
    .with_flights(FlightChange { first: on(36), last: on(36), back: :extra })
  var contract = at_camp(100)
  contract.set_stations(_ => station)
  schedule = Schedule(contract)
  expect breach(schedule, rest("a", 28)) == :no_flight_out
  expect breach(schedule, Trip { ..rest("a", 29), flies_back: on(34) }) == :no_flight_back
  expect breach(schedule, Trip { ..rest("a", 29), flies_back: on(36) }) is none
  expect breach(schedule, Trip { ..rest("a", 29), flies_back: on(41) }) == :too_long
}

test "a break has to be earned, at a station that has breaks" {
  var contract = at_camp(100)
  expect contract.add_transfer(transfer(50, capital))
  schedule = Schedule(contract)
  expect breach(schedule, rest("a", 28)) is none
  expect breach(schedule, rest("a", 21))
    == :unearned(Shortfall { days_on_site: 21, days_needed: 28 })
  expect breach(schedule, Trip { ..rest("a", 56), flies_back: on(60) }) == :no_breaks_here
}

// From a Friday, its five days away end on a Thursday, and the next flight back is on Monday.
fn from_town(offset: Int) -> Trip {
  Trip { ..rest("a", offset), flies_back: on(offset + 10), travel_days: 2 }
}

test "a break ends with the first flight after its days away, or an earlier one" {
  var contract = at_camp(100)
  expect contract.add_transfer(transfer(1, town))
  schedule = Schedule(contract)
  expect breach(schedule, from_town(46)) is none
  expect breach(schedule, Trip { ..from_town(46), flies_back: on(52) }) is none
  expect breach(schedule, Trip { ..from_town(46), flies_back: on(59) }) == :too_long
}

test "a break leaves enough of the contract to come back to" {
  for (length, expected) in [(72, none), (71, some(Breach.too_near_end))] {
    var contract = at_camp(length)
    expect contract.add_transfer(transfer(1, town))
    expect breach(Schedule(contract), from_town(46)) == expected
  }
}

test "only trips that haven't begun are judged" {
  schedule = schedule_of(at_camp(100), [rest("early", 21)])
  expect not is_sound(schedule, on(20))
  expect is_sound(schedule, on(21))
}
