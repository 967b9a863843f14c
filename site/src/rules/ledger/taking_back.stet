// Taking back a no.
part of ledger

// The follow-up isn't canceled, and every yes that it could rest on is in this introduction.
spec fn rests_on(follow_up: Request, introduction: Int, requests: [Request]) -> Bool {
  follow_up.is_follow_up and stands(follow_up) and every yes in requests {
    if is_behind(yes, follow_up, requests) { yes.introduction == introduction }
  }
}

// A follow-up that would have no yes to rest on, if this no were taken back.
pub fn Ledger.follow_up_resting_on(self, id: RequestId) -> Request? {
  require id < @requests.size
  spec introduction = @requests[id].introduction
  claim match result {
    some(found) => @requests.has(found) and rests_on(found, introduction, @requests)
    none => every request in @requests { not rests_on(request, introduction, @requests) }
  }

  prove every at in 0..@requests.size {
    @requests[at].seeker == @requests[@requests[at].introduction].seeker
  } by {
    has_its_first_ends(self, at)
  }

  no = @requests[id]
  @requests.first_where(request => {
    request.is_follow_up
      and request.seeker == no.seeker
      and request.status != :canceled
      and not @has_yes_for(request, set_aside: no.introduction)
  })
}

// Takes back a no, unless a follow-up rests on it. Much may have changed since the no, so its
// request and those that it canceled wait again only if they could be restored.
pub fn Ledger.take_back(edit self, id: RequestId) {
  require id < @requests.size
  spec no = old @requests[id]
  spec is_taken_back = no.status == :declined
    and every request in old @requests { not rests_on(request, no.introduction, old @requests) }

  claim is_taken_back or identical(self, old self)
  claim @offers == old @offers and @requests.size == old @requests.size

  // No request of any other introduction changes.
  claim every at, was in old @requests {
    was.introduction == no.introduction or @requests[at] == was
  }

  claim if is_taken_back {
    every at, was in old @requests {
      now = @requests[at]
      if at == id or (at > id and was.introduction == no.introduction and not stands(was)) {
        now.status == :waiting or (now.status == :canceled and not is_clear(self, now))
      } else {
        now == was
      }
    }
  }

  if @requests[id].status != :declined or @follow_up_resting_on(id) is not none { return }
  introduction = @requests[id].introduction
  @requests[id].status = :canceled

  // A chain with a gap can't get a no, so it was this no that canceled whatever is canceled here.
  for at in id..@requests.size {
    invariant every done in id..at {
      request = @requests[done]
      if request.introduction == introduction and request.status == :canceled {
        not is_clear(self, request)
      }
    }

    if @requests[at].introduction == introduction { _ = @restore(at) }
  }
}
