test "a no is the excuse ahead of an opt-out, and an opt-out ahead of a spent allowance" {
  var ledger = ledger_of([1, 1, 1])
  expect ledger.excuse_of(0, 1) is none
  expect ledger.draft([0, 1])
  ledger.decline(0)
  expect ledger.excuse_of(2, 1) == :used_up
  ledger.set_opted_out(1, true)
  expect ledger.excuse_of(2, 1) == :opted_out and ledger.excuse_of(0, 1) == :said_no(0)
}
