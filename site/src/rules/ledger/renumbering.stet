// Moving the members to the rows of another roster.
part of ledger

spec fn is_renumbered(was: Request, now: Request, sources: [MemberId?]) -> Bool {
  (now.introduction, now.status, now.is_follow_up)
      == (was.introduction, was.status, was.is_follow_up)
    and sources.find(was.seeker) == now.seeker
    and sources.find(was.target) == now.target
    and sources.find(was.sender) == now.sender
    and sources.find(was.helper) == now.helper
}

// The same ledger, with its members in other positions. `sources` has the old position of each, or
// none for a new member, who gets their offer from `starting_offers`. Returns none if a request
// names someone who has no position now.
pub fn Ledger.renumbered(self, sources: [MemberId?], starting_offers: [Offer]) -> Ledger? {
  require starting_offers.size == sources.size
  require every source in sources {
    if source is some(id) { id < @offers.size }
  }

  claim (result is not none) == every request in @requests {
    sources.has(request.seeker)
      and sources.has(request.target)
      and sources.has(request.sender)
      and sources.has(request.helper)
  }

  claim if result is some(moved) {
    moved.term == @term
      and moved.offers.size == sources.size
      and moved.requests.size == @requests.size
      and (every id, source in sources {
        moved.offers[id] == if source is some(at) { @offers[at] } else { starting_offers[id] }
      })
      and every id, was in @requests { is_renumbered(was, moved.requests[id], sources) }
  }

  var requests = List<Request>()
  for request in @requests {
    requests.push(Request {
      ..request,
      seeker: try sources.find(request.seeker),
      target: try sources.find(request.target),
      sender: try sources.find(request.sender),
      helper: try sources.find(request.helper),
    })
  }

  offers = List.filled_by(sources.size, id => if sources[id] is some(at) {
    @offers[at]
  } else {
    starting_offers[id]
  })

  Ledger { offers, requests, term: @term }
}
