// Canceling a request, or all that are waiting in an introduction.
part of ledger

// A yes that has a later yes or no in its chain is a favor done.
pub fn Ledger.is_favor_done(self, id: RequestId) -> Bool {
  require id < @requests.size
  claim result == was_passed_on(@requests, id)

  request = @requests[id]
  request.status == :agreed
    and @requests[id + 1..].any(
      later => later.introduction == request.introduction and later.status is :agreed | :declined
    )
}

pub fn Ledger.can_cancel(self, id: RequestId) -> Bool {
  require id < @requests.size

  not @is_favor_done(id) and not @is_declined(@requests[id].introduction)
}

// Cancels a request, unless it's a favor done or its introduction has been declined.
pub fn Ledger.cancel(edit self, id: RequestId) {
  require id < @requests.size
  spec was = old @requests[id]
  spec is_done = was_passed_on(old @requests, id) or has_a_no(old @requests, was.introduction)
  claim if is_done {
    identical(self, old self)
  } else {
    differs_only_by(old self, self, id, :canceled)
  }

  // Its helper gets back the one that it took, unless they already have. Nobody else gets any.
  claim every member: MemberId {
    is_refunded = member == was.helper and stands(was) and not is_done
    asked_of(self, member) == asked_of(old self, member) - if is_refunded { 1 } else { 0 }
  }

  if @can_cancel(id) { @requests[id].status = :canceled }
}

// Cancels the requests of an introduction that are still waiting. A favor that has been agreed to
// stays counted.
pub fn Ledger.call_off(edit self, introduction: Int) {
  claim @offers == old @offers and @requests.size == old @requests.size
  claim every id, was in old @requests {
    if was.introduction == introduction and was.status == :waiting {
      @requests[id] == Request { ..was, status: :canceled }
    } else {
      @requests[id] == was
    }
  }

  // Each member gets back just what those requests took from them.
  claim every member: MemberId {
    refund = (old @requests).count(
      was => was.introduction == introduction and was.status == :waiting and was.helper == member
    )
    asked_of(self, member) == asked_of(old self, member) - refund
  }

  for id in 0..@requests.size {
    if @requests[id].introduction == introduction and @requests[id].status == :waiting {
      @cancel(id)
    }
  }
}
