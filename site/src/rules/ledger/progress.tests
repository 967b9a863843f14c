test "a restored request is held while it leads to someone who said yes and then opted out" {
  var ledger = ledger_of([2, 2, 2, 2])
  expect ledger.draft([0, 1, 2, 3])
  for id in 0..3 { ledger.agree(id) }
  ledger.requests[0].status = :canceled  // The first release allowed this.
  expect ledger.restore(0)
  member = each(2, 3)
  ledger.set_opted_out(member, true)
  expect ledger.opted_out_ahead(0) == member and not ledger.is_next(0)
  ledger.set_opted_out(member, false)
  expect ledger.is_next(0)
}

test "a chain goes on if a go-between opts out after passing it on" {
  var ledger = ledger_of([2, 2, 2, 2])
  expect ledger.draft([0, 1, 2, 3])
  for id in 0..2 { ledger.agree(id) }
  ledger.set_opted_out(1, true)
  expect ledger.is_next(2)
}
