// What a member has left, and the two changes to what they offer: an allowance and an opt-out.
part of ledger

pub fn Request.draws_on(self, member: Int) -> Bool {
  claim result == (@helper == member and stands(self))

  @helper == member and @status != :canceled
}

pub fn Ledger.used(self, member: Int) -> Int {
  claim result == asked_of(self, member)

  @requests.count(request => request.draws_on(member))
}

pub fn Ledger.left(self, member: MemberId) -> Int {
  claim result >= 0 and result + asked_of(self, member) == @offers[member].allowance

  @offers[member].allowance - @used(member)
}

pub fn Ledger.is_opted_out(self, member: MemberId) -> Bool { @offers[member].is_opted_out }

// An allowance can't go below what has been used.
pub fn Ledger.set_allowance(edit self, member: MemberId, allowance: Int) -> Bool {
  claim result == (asked_of(old self, member) <= allowance <= max_allowance)
  claim result or identical(self, old self)
  claim if result {
    @offers[member] == Offer { ..old @offers[member], allowance }
  }

  claim @offers.size == old @offers.size
  claim every other in 0..@offers.size { other == member or @offers[other] == old @offers[other] }
  claim @requests == old @requests

  if not @used(member) <= allowance <= max_allowance { return false }
  @offers[member].allowance = allowance
  true
}

// Whether a member still has to answer this request, or to send it for someone else.
pub fn Request.waits_on(self, member: Int) -> Bool {
  claim if @status != :waiting {
    not result
  } else if member == @helper {
    result
  } else {
    result == (member == @sender and member != @seeker)
  }

  @status == :waiting and (@helper == member or (@sender == member and @sender != @seeker))
}

// Opting out cancels the requests that the member would still have had to answer or pass on.
pub fn Ledger.set_opted_out(edit self, member: MemberId, is_opted_out: Bool) {
  claim @offers[member] == Offer { ..old @offers[member], is_opted_out }
  claim every other in 0..@offers.size { other == member or @offers[other] == old @offers[other] }
  claim @offers.size == old @offers.size and @requests.size == old @requests.size
  claim every id in 0..@requests.size {
    was = old @requests[id]
    @requests[id]
      == if is_opted_out and was.waits_on(member) {
        Request { ..was, status: :canceled }
      } else {
        was
      }
  }

  if is_opted_out {
    for edit request in @requests {
      if request.waits_on(member) { request.status = :canceled }
    }
  }

  @offers[member].is_opted_out = is_opted_out
}
