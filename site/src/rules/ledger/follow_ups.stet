// Which yes a graduate can carry on from after a no, and which yes a follow-up rests on.
part of ledger

// Names a yes to carry on from. It comes from an address, so there may be no such yes.
pub data Yes { term: Int, id: Int }

// Who gave this yes, if it was for this seeker, in this term, and before a no in its introduction.
pub fn Ledger.giver_of(self, yes: Yes, seeker: MemberId) -> MemberId? {
  claim if yes.term == @term
      and @requests.get(yes.id) is some(given)
      and (given.seeker, given.status) == (seeker, Status.agreed)
      and any at, no in @requests {
        at > yes.id and no.introduction == given.introduction and no.status == :declined
      } {
    result == given.helper
  } else {
    result is none
  }

  request = try @requests.get(yes.id)
  is_before_a_no = @requests[yes.id + 1..].any(
    later => later.introduction == request.introduction and later.status == :declined
  )
  is_given = yes.term == @term and request.seeker == seeker and request.status == :agreed
  if is_given and is_before_a_no { request.helper } else { none }
}

// Whether the member gave this yes, or another in its introduction.
pub fn Ledger.has_helped_with(self, yes: Yes, member: MemberId) -> Bool {
  claim result
    == (@requests.get(yes.id) is some(given) and any request in @requests {
      (request.introduction, request.helper, request.status)
        == (given.introduction, member, Status.agreed)
    })

  given = @requests.get(yes.id) else return false
  @requests.any(
    request => request.introduction == given.introduction
      and request.helper == member
      and request.status == :agreed
  )
}

// Whether a follow-up has a yes to rest on, outside the introduction that's set aside.
fn Ledger.has_yes_for(self, follow_up: Request, set_aside: Int? = none) -> Bool {
  claim result == any yes in @requests {
    is_behind(yes, follow_up, @requests) and set_aside != yes.introduction
  }

  @requests.any(yes => {
    (yes.seeker, yes.helper, yes.status) == (follow_up.seeker, follow_up.helper, Status.agreed)
      and yes.introduction < follow_up.introduction
      and set_aside != yes.introduction
      and @is_declined(yes.introduction)
  })
}
