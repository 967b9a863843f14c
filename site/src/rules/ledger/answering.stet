// Recording a yes or a no.
part of ledger

pub fn Ledger.agree(edit self, id: RequestId) {
  claim if (old self).is_next(id) {
    differs_only_by(old self, self, id, :agreed)
  } else {
    identical(self, old self)
  }

  claim every member: MemberId { asked_of(self, member) == asked_of(old self, member) }

  if @is_next(id) { @requests[id].status = :agreed }
}

// A no cancels what's waiting in its introduction, and what's waiting for the same helper to do
// for the same graduate.
spec fn falls_with(no: Request, other: Request) -> Bool {
  other.status == :waiting
    and (other.introduction == no.introduction
      or (other.seeker == no.seeker and other.helper == no.helper))
}

// Records a no. Its helper was asked, so the request keeps the one that it took.
pub fn Ledger.decline(edit self, id: RequestId) {
  spec no = old @requests[id]
  spec is_recorded = (old self).is_next(id)
  claim is_recorded or identical(self, old self)
  claim @offers == old @offers and @requests.size == old @requests.size
  claim if is_recorded {
    every at, was in old @requests {
      @requests[at]
        == if at == id {
          Request { ..was, status: :declined }
        } else if falls_with(no, was) {
          Request { ..was, status: :canceled }
        } else {
          was
        }
    }
  }

  // Each member gets back just what the canceled requests took from them, and nobody gives more.
  claim if is_recorded {
    every member: MemberId {
      refund = range_list(0, @requests.size).count(at => {
        was = old @requests[at]
        was.helper == member and was.status != :canceled and @requests[at].status == :canceled
      })

      asked_of(self, member) == asked_of(old self, member) - refund
    }
  }

  // No other graduate loses anything by it.
  claim every at, was in old @requests { was.seeker == no.seeker or @requests[at] == was }

  if not @is_next(id) { return }
  prove every at in 0..@requests.size {
    @requests[at].seeker == @requests[@requests[at].introduction].seeker
  } by {
    has_its_first_ends(self, at)
  }

  refused = copy @requests[id]
  @requests[id].status = :declined
  for edit request in @requests {
    is_hers = request.seeker == refused.seeker and request.helper == refused.helper
    if request.status == :waiting and (is_hers or request.introduction == refused.introduction) {
      request.status = :canceled
    }
  }
}
