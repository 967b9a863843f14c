import ./ledger { Offer }

test "each introduction has a stage of its own, and the newest comes first" {
  var ledger = Ledger(List.filled(6, Offer { allowance: 4 }))
  for target in 2..=5 { expect ledger.draft([0, 1, target]) }
  ledger.agree(0)
  ledger.agree(1)
  ledger.cancel(2)
  ledger.call_off(4)
  expect introductions_in(ledger).map(one => "{one.target()} {one.stage().name}")
    == ["5 under_way", "4 called_off", "3 broken", "2 made"]
}
