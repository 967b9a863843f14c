// How far an introduction has got, and whether a letter is ready to send. Nothing here changes the
// ledger.
part of ledger

pub fn Ledger.is_declined(self, introduction: Int) -> Bool {
  claim result == has_a_no(@requests, introduction)

  @requests.any(request => request.introduction == introduction and request.status == :declined)
}

pub fn Ledger.has_gap(self, introduction: Int) -> Bool {
  @requests.any(
    request => request.introduction == introduction and request.status is :canceled | :declined
  )
}

// Whether such an introduction also has a gap.
pub fn Ledger.is_broken(self, seeker: MemberId, target: MemberId) -> Bool {
  @requests.any(request => {
    (request.seeker, request.target, request.status) == (seeker, target, Status.waiting)
      and @has_gap(request.introduction)
  })
}

// Whether an introduction of the seeker to this target has a request that's waiting.
pub fn Ledger.is_pursuing(self, seeker: MemberId, target: MemberId) -> Bool {
  claim result == any request in @requests {
    (request.seeker, request.target, request.status) == (seeker, target, Status.waiting)
  }

  @requests.any(
    request => request.seeker == seeker and request.target == target and request.status == :waiting
  )
}

// Whether the target has been asked to meet this seeker, and has agreed or has yet to answer.
pub fn Ledger.is_meeting(self, seeker: MemberId, target: MemberId) -> Bool {
  claim result == any request in @requests {
    (request.seeker, request.target, request.helper) == (seeker, target, target)
      and request.status is :waiting | :agreed
  }

  @requests.any(request => {
    (request.seeker, request.target, request.helper) == (seeker, target, target)
      and request.status is :waiting | :agreed
  })
}

// Whether another introduction of this request's seeker to its target is under way, broken or made.
// That's any but one that's called off or declined, which has a gap and nothing waiting.
fn Ledger.has_twin(self, request: Request) -> Bool {
  claim result == any other in @requests {
    is_whole = every step in @requests {
      if step.introduction == other.introduction { step.status is :waiting | :agreed }
    }

    (other.seeker, other.target) == (request.seeker, request.target)
      and other.introduction != request.introduction
      and (other.status == :waiting or is_whole)
  }

  @requests.any(other => {
    (other.seeker, other.target) == (request.seeker, request.target)
      and other.introduction != request.introduction
      and (other.status == :waiting
        or (other.status == :agreed and not @has_gap(other.introduction)))
  })
}

// The first of this request's helper and those after them who has opted out. A yes stands after an
// opt-out, so a chain can lead to such a person without having a gap.
pub fn Ledger.opted_out_ahead(self, id: RequestId) -> MemberId? {
  introduction = @requests[id].introduction
  @requests[id..].first_where(
    later => later.introduction == introduction and @is_opted_out(later.helper)
  )?.helper
}

// A gap anywhere holds the whole chain, since each letter names the next helper.
pub fn Ledger.is_on_hold(self, id: RequestId) -> Bool {
  claim result == any at, other in @requests {
    is_out = other.helper < @offers.size and @offers[other.helper].is_opted_out
    other.introduction == @requests[id].introduction
      and (other.status is :canceled | :declined or (at >= id and is_out))
  }

  @has_gap(@requests[id].introduction) or @opted_out_ahead(id) is not none
}

// A request can be sent once everyone before it has agreed, unless it's on hold.
pub fn Ledger.is_next(self, id: RequestId) -> Bool {
  spec is_its_turn = every at in 0..id {
    if @requests[at].introduction == @requests[id].introduction { @requests[at].status == :agreed }
  }

  claim result == (@requests[id].status == :waiting and is_its_turn and not @is_on_hold(id))
  claim every other in @requests {
    if result and other.introduction == @requests[id].introduction { other.status != :canceled }
  }

  // No letter is ready to send to someone who has opted out, or toward them.
  claim every later in @requests[id..] {
    if result and later.introduction == @requests[id].introduction {
      not @offers[later.helper].is_opted_out
    }
  }

  request = @requests[id]
  request.status == :waiting
    and not @is_on_hold(id)
    and @requests[..id].all(
      earlier => earlier.introduction != request.introduction or earlier.status == :agreed
    )
}
