test "a chain takes one from each helper, and nothing from the seeker" {
  var ledger = ledger_of([2, 2, 3, 1])
  expect ledger.draft([0, 2, 3])
  expect ledger.requests.map(request => (request.sender, request.helper)) == [(0, 2), (2, 3)]
  expect all_left(ledger) == [2, 2, 2, 0]
}

test "a chain that can't be drafted in full takes nothing" {
  var ledger = ledger_of([2, 2, 0, 2, 2])
  ledger.set_opted_out(4, true)
  refused: List<List<MemberId>> = [
    [],
    [0],
    [0, 1, 2, 3],
    [0, 1, 4, 3],
    [0, 1, 3, 1],
    [0, 1, 0],
    [0, 9],
  ]
  for chain in refused { expect not ledger.draft(chain) }
  expect ledger.requests.is_empty()
}

test "nobody is asked twice to meet the same seeker" {
  var ledger = ledger_of([3, 3, 3, 3])
  expect ledger.draft([0, 1, 3])
  expect not ledger.draft([0, 2, 3])
  expect ledger.draft([2, 1, 3])
  ledger.call_off(0)
  expect ledger.draft([0, 2, 3])
}

test "a graduate gets no second introduction to someone while the first has a waiting request" {
  var ledger = ledger_of([3, 3, 3, 3])
  expect ledger.draft([0, 1, 3])
  ledger.cancel(1)
  expect not ledger.draft([0, 2, 3]) and not ledger.draft([0, 3])
  expect ledger.draft([2, 3]) and ledger.draft([0, 3, 2])
  ledger.cancel(0)
  expect ledger.draft([0, 2, 3])
}
