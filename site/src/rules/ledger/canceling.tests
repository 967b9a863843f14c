test "canceling twice gives back only one" {
  var ledger = ledger_of([2, 2, 2, 2])
  expect ledger.draft([0, 1, 2]) and ledger.draft([0, 1, 3])
  ledger.cancel(0)
  ledger.cancel(0)
  expect all_left(ledger) == [2, 1, 1, 1]
}

test "yeses can be canceled only from the end of their own chain" {
  var ledger = ledger_of([2, 2, 2, 2])
  expect ledger.draft([0, 1, 2, 3]) and ledger.draft([1, 0])
  for id in 0..4 { ledger.agree(id) }
  for id in 0..2 { ledger.cancel(id) }
  expect all_left(ledger) == [1, 1, 1, 1]
  for id in reverse 0..3 { ledger.cancel(id) }
  expect all_left(ledger) == [1, 2, 2, 2]
}

test "helpers agree in order, and calling off leaves their favors counted" {
  var ledger = ledger_of([2, 2, 2, 2])
  expect ledger.draft([0, 1, 2, 3]) and ledger.draft([1, 2])
  ledger.agree(1)
  ledger.agree(0)
  ledger.call_off(0)
  expect ledger.requests.map(request => request.status) == [:agreed, :canceled, :canceled, :waiting]
  expect all_left(ledger) == [2, 1, 1, 2]
}

test "calling off one route to a person leaves the graduate's other routes to them" {
  var ledger = twins([(:waiting, :canceled), (:waiting, :canceled), (:waiting, :waiting)])
  ledger.call_off(2)
  expect ledger.requests.map(request => request.status)
    == [:waiting, :canceled, :canceled, :canceled, :waiting, :waiting]
  expect all_left(ledger) == [3, 1, 2]
}
