import ./samples { at_camp, camp, on, town, transfer }

test "a contract may be one day long, but no shorter" {
  expect Contract.of(on(0), on(0), "camp", camp) is not none
  expect Contract.of(on(1), on(0), "camp", camp) is none
}

test "a transfer ends one posting and begins the next" {
  var contract = at_camp(100)
  expect contract.add_transfer(transfer(40, town))
  expect contract.posting_on(on(39)).station == camp
  expect contract.posting_on(on(40)).station == town
  expect contract.posting_on(on(99)).arrives() == on(42)
}

test "a transfer leaves a day on site at each end" {
  var contract = at_camp(100)
  expect not contract.add_transfer(transfer(0, town))
  expect not contract.add_transfer(transfer(98, town))
  expect contract.add_transfer(transfer(1, town))
  expect not contract.add_transfer(transfer(3, camp))
  expect contract.add_transfer(transfer(97, camp))
}
