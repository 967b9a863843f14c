// Who can be asked for help, and why anyone else can't.
part of ledger

pub fn Ledger.can_ask(self, member: MemberId) -> Bool {
  claim result
    == (member < @offers.size
      and not @offers[member].is_opted_out
      and asked_of(self, member) < @offers[member].allowance)

  member < @offers.size and not @is_opted_out(member) and @left(member) > 0
}

// Whether the member has said no for this seeker.
pub fn Ledger.has_refused(self, seeker: MemberId, member: MemberId) -> Bool {
  claim result == any request in @requests {
    (request.seeker, request.helper, request.status) == (seeker, member, Status.declined)
  }

  @requests.any(
    request => request.seeker == seeker and request.helper == member and request.status == :declined
  )
}

pub fn Ledger.can_ask_for(self, seeker: MemberId, member: MemberId) -> Bool {
  claim result
    == (@can_ask(member) and every request in @requests {
      if request.seeker == seeker and request.helper == member { request.status != :declined }
    })

  @can_ask(member) and not @has_refused(seeker, member)
}

pub type Excuse = said_no(seeker: MemberId) | opted_out | used_up

// Why a member can't be asked for this seeker, or none if they can. A no comes first, since mending
// the others wouldn't help.
pub fn Ledger.excuse_of(self, seeker: MemberId, member: MemberId) -> Excuse? {
  require member < @offers.size
  claim match result {
    some(:said_no(refused)) => refused == seeker and @has_refused(seeker, member)
    some(:opted_out) => @offers[member].is_opted_out
    some(:used_up) => asked_of(self, member) == @offers[member].allowance
    none => @can_ask_for(seeker, member)
  }

  if @has_refused(seeker, member) { return :said_no(seeker) }
  if @is_opted_out(member) { return :opted_out }
  if @left(member) == 0 { :used_up } else { none }
}
