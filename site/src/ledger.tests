import ./samples { hold_of }

test "a hold that overlaps another reserves nothing" {
  var ledger = Ledger()
  expect ledger.reserve(hold_of("Ada", [1, 2]))
  expect not ledger.reserve(hold_of("Ben", [2, 3]))
  expect not ledger.is_reserved(SlabId { block: 1, number: 3 })
  expect ledger.hold_on(SlabId { block: 1, number: 2 })?.customer == "Ada"
}

test "releasing a hold twice leaves the next customer's alone" {
  var ledger = Ledger()
  expect ledger.reserve(hold_of("Ada", [1, 2]))
  ledger.release(hold_of("Ada", [1, 2]))
  expect ledger.reserve(hold_of("Ben", [1, 2]))
  ledger.release(hold_of("Ada", [1, 2]))
  expect ledger.holds == [hold_of("Ben", [1, 2])]
}

test "a saved ledger that promises a slab twice isn't read" {
  var ledger = Ledger()
  expect ledger.reserve(hold_of("Ada", [1])) and ledger.reserve(hold_of("Ben", [2]))
  saved = json.encode(ledger)
  expect json.try_decode<Ledger>(saved) == ledger
  expect json.try_decode<Ledger>(saved.replace(`"number":2`, `"number":1`)) is none
}
