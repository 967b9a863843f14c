test "a request is restored beside a twin only if that has been called off or declined" {
  (first, last, is_called_off) = each(
    (Status.waiting, Status.waiting, false),
    (Status.agreed, Status.waiting, false),
    (Status.waiting, Status.canceled, false),
    (Status.canceled, Status.waiting, false),
    (Status.agreed, Status.agreed, false),
    (Status.agreed, Status.canceled, true),
    (Status.canceled, Status.agreed, true),
    (Status.canceled, Status.canceled, true),
    (Status.agreed, Status.declined, true),
  )
  var ledger = twins([(:canceled, :canceled), (first, last)])
  expect ledger.obstacle_to(ledger.requests[0])
    == if is_called_off { none } else { some(Obstacle.twin(0, 2)) }
  expect ledger.restore(0) == is_called_off
}

test "a request can't be restored once its allowance has gone to another" {
  var ledger = ledger_of([1, 1, 1])
  expect ledger.draft([0, 1])
  ledger.cancel(0)
  expect ledger.draft([2, 1])
  expect not ledger.restore(0)
    and ledger.obstacle_to(ledger.requests[0]) == :cannot_ask(1, :used_up)
  ledger.cancel(1)
  expect ledger.restore(0) and not ledger.restore(0)
}

test "restoring can't ask someone twice to meet the same seeker" {
  var ledger = ledger_of([3, 3])
  expect ledger.draft([0, 1])
  ledger.cancel(0)
  expect ledger.draft([0, 1])
  expect ledger.obstacle_to(ledger.requests[0]) == :already_meeting(1)
}
