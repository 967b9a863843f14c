// The terms that the ledger's claims share. Some look like the code's own helpers, and are kept
// apart from those so that one slip can't be in both.
part of ledger

pub spec fn stands(request: Request) -> Bool { request.status is :waiting | :agreed | :declined }

pub spec fn asked_of(ledger: Ledger, member: Int) -> Int {
  ledger.requests.count(request => request.helper == member and stands(request))
}

// One request has been given this status, and all else is as it was.
spec fn differs_only_by(was: Ledger, now: Ledger, id: RequestId, status: Status) -> Bool {
  now.offers == was.offers
    and now.requests.size == was.requests.size
    and now.requests[id] == Request { ..was.requests[id], status }
    and every other, request in was.requests { other == id or now.requests[other] == request }
}

// The request has a yes, and a later one of its chain has been answered.
spec fn was_passed_on(requests: [Request], id: Int) -> Bool {
  requests[id].status == :agreed and any at, later in requests {
    at > id
      and later.introduction == requests[id].introduction
      and later.status is :agreed | :declined
  }
}

spec fn has_a_no(requests: [Request], introduction: Int) -> Bool {
  any request in requests {
    request.introduction == introduction and request.status == :declined
  }
}

// The follow-up can rest on this yes.
spec fn is_behind(yes: Request, follow_up: Request, requests: [Request]) -> Bool {
  (yes.seeker, yes.helper, yes.status) == (follow_up.seeker, follow_up.helper, Status.agreed)
    and yes.introduction < follow_up.introduction
    and has_a_no(requests, yes.introduction)
}

spec fn are_waiting_twins(one: Request, other: Request) -> Bool {
  (one.seeker, one.target) == (other.seeker, other.target)
    and one.introduction != other.introduction
    and one.status == :waiting
    and other.status == :waiting
}
