// Each part has its own tests, which share these helpers. The tests here mix all of the changes.
fn ledger_of(allowances: [Allowance]) -> Ledger {
  Ledger(allowances.map(allowance => Offer { allowance }))
}

fn all_left(ledger: Ledger) -> List<Int> {
  List.filled_by(ledger.offers.size, id => ledger.left(id))
}

// Member 0 has been introduced to 2 by way of 1, once for each pair of statuses. The first release
// saved some of these that can no longer come about.
fn twins(introductions: [(Status, Status)]) -> Ledger {
  var requests = List<Request>()
  for (first, last) in introductions {
    request = Request { introduction: requests.size, seeker: 0, target: 2, sender: 0, helper: 1 }
    requests.push(Request { ..request, status: first })
    requests.push(Request { ..request, sender: 1, helper: 2, status: last })
  }

  Ledger { offers: List.filled(3, Offer { allowance: 3 }), requests }
}

fn statuses(ledger: Ledger) -> List<Status> { ledger.requests.map(request => request.status) }

// Member 1 has said yes and 2 no, and member 0 has carried on from that yes.
fn carried_on() -> Ledger {
  var ledger = ledger_of([4, 4, 4, 4, 4])
  expect ledger.draft([0, 1, 2])
  ledger.agree(0)
  ledger.decline(1)
  expect ledger.draft([0, 1, 3], from: Yes { term: 0, id: 0 })
  ledger
}

type Person = Size where it < 4

type Deed =
  | draft(Person, Person, Person)
  | follow_up(u8, Person)
  | agree(u8)
  | decline(u8)
  | take_back(u8)
  | cancel(u8)
  | restore(u8)
  | call_off(u8)
  | opt(Person, Bool)
  | allow(Person, Allowance)

fn perform(edit ledger: Ledger, deed: Deed) {
  count = ledger.requests.size
  match deed {
    :draft(seeker, helper, target) => _ = ledger.draft([seeker, helper, target])
    :follow_up(pick, target) => {
      (seeker, helper) =
        (ledger.requests[pick % count].seeker, ledger.requests[pick % count].helper)
      _ = ledger.draft([seeker, helper, target], from: Yes { term: 0, id: pick % count })
    }
    :agree(pick) => ledger.agree(pick % count)
    :decline(pick) => ledger.decline(pick % count)
    :take_back(pick) => ledger.take_back(pick % count)
    :cancel(pick) => ledger.cancel(pick % count)
    :restore(pick) => _ = ledger.restore(pick % count)
    :call_off(pick) => ledger.call_off(ledger.requests[pick % count].introduction)
    :opt(member, is_out) => ledger.set_opted_out(member, is_out)
    :allow(member, allowance) => _ = ledger.set_allowance(member, allowance)
  }
}

test "after any term's work, the ledger reads back and nothing sendable leads to an opt-out" (
  deeds: List<Deed>,
) {
  var ledger = ledger_of([2, 2, 3, 3])
  expect ledger.draft([0, 1, 2, 3])
  for deed in deeds {
    perform(edit ledger, deed)
    for id, request in ledger.requests {
      if not ledger.is_next(id) { continue }
      ahead = ledger.requests[id..].filter(later => later.introduction == request.introduction)
      expect not ahead.any(later => ledger.offers[later.helper].is_opted_out)
    }
  }

  expect json.try_decode<Ledger>(json.encode(ledger)) == ledger
}

test "after any term's work, a no that's taken straight back leaves its introduction as it was" (
  deeds: List<Deed>,
) {
  var ledger = carried_on()
  for deed in deeds { perform(edit ledger, deed) }
  for id, no in ledger.requests {
    if not ledger.is_next(id) { continue }
    var after = copy ledger
    after.decline(id)
    declined = copy after.requests
    after.take_back(id)
    for at, was in ledger.requests {
      expect after.requests[at]
        == if was.introduction == no.introduction { was } else { declined[at] }
    }
  }
}
