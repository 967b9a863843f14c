// Who can be asked for help.
part of ledger

pub fn Ledger.can_ask(self, member: MemberId) -> Bool {
  claim result
    == (member < @offers.size
      and not @offers[member].is_opted_out
      and asked_of(self, member) < @offers[member].allowance)

  member < @offers.size and not @is_opted_out(member) and @left(member) > 0
}

// Whether the member has said no for this seeker.
pub fn Ledger.has_refused(self, seeker: MemberId, member: MemberId) -> Bool {
  claim result == any request in @requests {
    (request.seeker, request.helper, request.status) == (seeker, member, Status.declined)
  }

  @requests.any(
    request => request.seeker == seeker and request.helper == member and request.status == :declined
  )
}

pub fn Ledger.can_ask_for(self, seeker: MemberId, member: MemberId) -> Bool {
  claim result
    == (@can_ask(member) and every request in @requests {
      if request.seeker == seeker and request.helper == member { request.status != :declined }
    })

  @can_ask(member) and not @has_refused(seeker, member)
}
