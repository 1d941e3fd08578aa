import ./samples { at_camp, capital, leave, on, partner, rest, schedule_of, town, transfer }

const full_break = Wish { id: "a", purpose: :rest, stay: :full_break }

test "a full break comes back on the first flight after its days away" {
  expect full_break.leaving_on(on(28), at_camp(100)) == rest("a", 28)

  var contract = at_camp(100)
  expect contract.add_transfer(transfer(1, town))
  expect full_break.leaving_on(on(46), contract).flies_back == on(56)
}

test "a trip can't come back before it has arrived, or leave outside the contract" {
  expect Wish { ..full_break, stay: :until(on(28)) }.leaving_on(
    on(28),
    at_camp(100),
  ) fails :back_too_soon
  expect full_break.leaving_on(on(100), at_camp(100)) fails :no_room(:outside_contract)
}

test "a trip that's moved keeps its days away, but a break gets no more than a full one" {
  fortnight = Trip { ..leave("a", 7), flies_back: on(20), days_asked: 12 }
  expect wish_for(fortnight).leaving_on(on(28), at_camp(100)).flies_back == on(41)
  expect wish_for(Trip { ..fortnight, purpose: :rest }).leaving_on(on(28), at_camp(100))
    == Trip { ..rest("a", 28), days_asked: 12 }
}

test "the first opening waits for the count, the person's own trips and their partners" {
  free = Schedule(at_camp(100))
  expect first_opening(free, full_break, on(1), _ => true) == rest("a", 28)
  expect first_opening(schedule_of(at_camp(100), [leave("b", 28)]), full_break, on(1), _ => true)
    == rest("a", 35)
  partners = [partner("bo", [leave("b", 28)]), partner("cy", [leave("c", 35)])]
  expect first_opening(free, full_break, on(1), trip => trip_clash(trip, partners) is none)
    == rest("a", 42)
}

test "there's no opening once the contract or the breaks run out" {
  expect first_opening(Schedule(at_camp(35)), full_break, on(1), _ => true) == rest("a", 28)
  expect first_opening(Schedule(at_camp(34)), full_break, on(1), _ => true) is none

  var contract = at_camp(100)
  expect contract.add_transfer(transfer(34, capital))
  expect first_opening(Schedule(contract), full_break, on(1), _ => true) is none
}
