// What only the proofs use. The page runs none of this.
part of ledger

// Every request of an introduction is for the same graduate and target as its first.
proof fn has_its_first_ends(ledger: Ledger, id: RequestId) {
  require id < ledger.requests.size

  spec first = ledger.requests[ledger.requests[id].introduction]
  claim ledger.requests[id].seeker == first.seeker and ledger.requests[id].target == first.target

  if ledger.requests[id].introduction != id { has_its_first_ends(ledger, id - 1) }
}

// Recording a no and taking it straight back leaves its introduction as it was. Only the first
// release could save the twin that's left out.
pub fn declined_and_taken_back(ledger: Ledger, id: RequestId) -> Ledger {
  require id < ledger.requests.size
  require ledger.is_next(id) and not ledger.has_twin(ledger.requests[id])
  spec introduction = ledger.requests[id].introduction
  claim result.offers == ledger.offers and result.requests.size == ledger.requests.size
  claim every at, was in ledger.requests {
    if was.introduction == introduction { result.requests[at] == was }
  }

  var after = copy ledger
  after.decline(id)
  spec declined = after
  prove every request in declined.requests {
    not rests_on(request, introduction, declined.requests)
  }

  after.take_back(id)

  // At worst some waiting requests are now canceled. But nothing would be in the way of one in this
  // introduction, and take_back leaves none canceled without an obstacle.
  prove every at, was in ledger.requests {
    after.requests[at] == was
      or (was.status == :waiting and after.requests[at] == Request { ..was, status: :canceled })
  }

  prove every at, was in ledger.requests {
    if was.introduction == introduction and after.requests[at] != was {
      is_clear(after, after.requests[at])
    }
  } by {
    if was.introduction == introduction and after.requests[at] != was {
      has_its_first_ends(ledger, at)
      has_its_first_ends(ledger, id)
      is_clear_again(ledger, after, at)
    }
  }

  after
}

// A waiting request could be restored, if all that has happened is that it and others were
// canceled.
proof fn is_clear_again(was: Ledger, now: Ledger, id: RequestId) {
  require id < was.requests.size and now.requests.size == was.requests.size
  require now.offers == was.offers
  require every at, request in was.requests {
    now.requests[at] == request
      or (request.status == :waiting
        and now.requests[at] == Request { ..request, status: :canceled })
  }

  require was.requests[id].status == :waiting and now.requests[id].status == :canceled
  require not was.has_twin(was.requests[id])
  claim is_clear(now, now.requests[id])

  request = now.requests[id]
  prove asked_of(now, request.helper) < asked_of(was, request.helper)
  prove not now.has_twin(request)
}
