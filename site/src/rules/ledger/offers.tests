test "an allowance stays between what's used and the most allowed" {
  var ledger = ledger_of([2, 2])
  expect ledger.draft([0, 1])
  expect not ledger.set_allowance(1, 0) and not ledger.set_allowance(1, 7)
  expect ledger.set_allowance(1, 1) and not ledger.can_ask(1)
  expect ledger.set_allowance(1, 6) and ledger.left(1) == 5
}

test "changing an allowance doesn't opt anyone back in" {
  var ledger = ledger_of([2, 2])
  ledger.set_opted_out(1, true)
  expect ledger.set_allowance(1, 5)
  expect ledger.offers == [Offer { allowance: 2 }, Offer { allowance: 5, is_opted_out: true }]
}

test "opting out cancels the requests to and from a go-between, but not their own" {
  var ledger = ledger_of([2, 2, 2, 2])
  expect ledger.draft([0, 1, 2, 3]) and ledger.draft([1, 0])
  ledger.set_opted_out(1, true)
  expect ledger.requests.map(request => request.status)
    == [:canceled, :canceled, :waiting, :waiting]
  expect all_left(ledger) == [1, 2, 2, 1]
}

test "a graduate who has opted out can still be helped" {
  var ledger = ledger_of([2, 2, 2])
  ledger.set_opted_out(0, true)
  expect ledger.draft([0, 1, 2])
  ledger.cancel(0)
  expect ledger.restore(0) and ledger.is_next(0)
}
