test "a follow-up is drafted only to a go-between who said yes to that graduate before a no" {
  var ledger = ledger_of([4, 4, 4, 4, 4])
  expect ledger.draft([0, 1, 2, 3])
  for id in 0..2 { ledger.agree(id) }
  yes = Yes { term: 0, id: 1 }
  expect not ledger.draft([0, 2, 4], from: yes)

  ledger.decline(2)
  refused: List<List<MemberId>> = [[0, 2], [0, 1, 4], [1, 2, 4], [0, 2, 3]]
  for chain in refused { expect not ledger.draft(chain, from: yes) }
  for (term, id) in [(1, 1), (0, -1), (0, 2), (0, 3), (0, Int.max_value())] {
    expect ledger.giver_of(Yes { term, id }, 0) is none
  }

  expect ledger.draft([0, 2, 4], from: yes) and all_left(ledger) == [4, 3, 2, 3, 3]
  expect ledger.requests.map(request => request.is_follow_up) == [false, false, false, true, false]
}
