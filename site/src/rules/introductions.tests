import ./ledger { Offer }

test "each introduction has a stage of its own, and the newest comes first" {
  var ledger = Ledger(List.filled(7, Offer { allowance: 5 }))
  for target in 2..=6 { expect ledger.draft([0, 1, target]) }
  ledger.agree(0)
  ledger.agree(1)
  ledger.cancel(2)
  ledger.call_off(4)
  ledger.agree(8)
  ledger.decline(9)
  expect introductions_in(ledger).map(one => "{one.target()} {one.stage().name}")
    == ["6 declined", "5 under_way", "4 called_off", "3 broken", "2 made"]
}
