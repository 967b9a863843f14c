test "only a request that's ready to send can get a no, which settles its whole introduction" {
  var ledger = ledger_of([2, 2, 2, 2])
  expect ledger.draft([0, 1, 2, 3])
  ledger.decline(1)
  ledger.agree(0)
  ledger.decline(0)
  expect statuses(ledger) == [:agreed, :waiting, :waiting]

  ledger.decline(1)
  for id in 0..3 {
    ledger.cancel(id)
    expect not ledger.restore(id)
  }

  expect statuses(ledger) == [:agreed, :declined, :canceled] and all_left(ledger) == [2, 1, 1, 2]
  expect ledger.draft([0, 1, 3])
}

test "a no cancels what else its helper had to answer for that graduate, and nothing more" {
  var ledger = ledger_of([4, 4, 4, 4, 4])
  expect ledger.draft([0, 1, 2]) and ledger.draft([0, 1, 3]) and ledger.draft([0, 1, 4])
  expect ledger.draft([2, 1])
  ledger.agree(0)
  ledger.decline(2)
  expect statuses(ledger)
    == [:agreed, :waiting, :declined, :canceled, :canceled, :waiting, :waiting]
  expect all_left(ledger) == [4, 1, 3, 4, 3] and ledger.is_next(1)
  expect not ledger.restore(4)
    and ledger.obstacle_to(ledger.requests[4]) == :cannot_ask(1, :said_no(0))
}

test "someone who said no can be asked for others, and for that graduate only in a new term" {
  var ledger = ledger_of([3, 3, 3])
  expect ledger.draft([0, 1])
  ledger.decline(0)
  expect not ledger.draft([0, 1]) and not ledger.draft([0, 1, 2]) and not ledger.draft([0, 2, 1])
  expect ledger.draft([2, 1])
  ledger.start_term()
  expect ledger.draft([0, 1])
}

test "a later yes that the first release saved stands after a no, so nobody is asked twice" {
  var ledger = twins([(:waiting, :agreed)])
  ledger.decline(0)
  ledger.cancel(1)
  expect statuses(ledger) == [:declined, :agreed] and not ledger.draft([0, 2])
}
