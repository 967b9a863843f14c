// What each member has offered, and what has been asked of them this term.
//
// Nothing counts down. What someone has used is the number of requests to them that haven't been
// canceled, so a refund can't be forgotten or paid twice.
import json { Json }
import ./network { MemberId }

pub const max_allowance = 6

// How many requests a member will take in a term.
pub type Allowance = Int where 0 <= it <= max_allowance

pub data Offer is Json { allowance: Allowance, is_opted_out: Bool = false }

pub type Status = waiting | agreed | canceled | declined
pub Status is Json

// One hop of an introduction of `seeker` to `target`, in which `sender` asks a favor of `helper`.
// The requests of one introduction have the same number, which is the position of its first.
// A follow-up rests on an earlier yes, where any other request rests on a tie.
pub data Request is Json {
  introduction: Int,
  seeker: MemberId,
  target: MemberId,
  sender: MemberId,
  helper: MemberId,
  status: Status = :waiting,
  is_follow_up: Bool = false,
}

// A request's position in the ledger.
pub type RequestId = Size

// Names a yes to carry on from. It comes from an address, so there may be no such yes.
pub data Yes { term: Int, id: Int }

// The claims count by these two and not by the code's helpers, so that one slip can't be in both.
pub spec fn stands(request: Request) -> Bool { request.status is :waiting | :agreed | :declined }

pub spec fn asked_of(ledger: Ledger, member: Int) -> Int {
  ledger.requests.count(request => request.helper == member and stands(request))
}

pub fn Request.draws_on(self, member: Int) -> Bool {
  claim result == (@helper == member and stands(self))

  @helper == member and @status != :canceled
}

// Whether a member still has to answer this request, or to send it for someone else.
pub fn Request.waits_on(self, member: Int) -> Bool {
  claim if @status != :waiting {
    not result
  } else if member == @helper {
    result
  } else {
    result == (member == @sender and member != @seeker)
  }

  @status == :waiting and (@helper == member or (@sender == member and @sender != @seeker))
}

// Each term uses the requests' positions again, so `term` counts the terms to tell them apart.
pub type Ledger {
  pub readonly offers: List<Offer>,
  pub readonly requests: List<Request> = [],
  pub readonly term: Int = 0,
}
  // Nobody is ever asked for more than they offered.
  // allow(slow-guard): A term has a few hundred requests at most.
  claim every member in 0..@offers.size {
    @requests.count(
      request => request.helper == member and request.status is :waiting | :agreed | :declined
    ) <= @offers[member].allowance
  }
  // Nobody who has opted out has a request to answer or to pass on.
  // allow(slow-guard): The same goes for this one.
  claim every member in 0..@offers.size {
    if @offers[member].is_opted_out {
      every request in @requests {
        if request.status == :waiting {
          request.helper != member and (request.sender != member or request.seeker == member)
        }
      }
    }
  }
  // Nobody is asked twice to meet the same graduate.
  // allow(slow-guard): And for this one.
  claim every id, request in @requests {
    if request.helper == request.target and request.status != :canceled {
      every at in 0..id {
        earlier = @requests[at]
        earlier.status == :canceled
          or earlier.seeker != request.seeker
          or earlier.target != request.target
          or earlier.helper != request.helper
      }
    }
  }
  // Once someone has said no for a graduate, no request to them for her is waiting. Nor is any in
  // the introduction that they declined.
  // allow(slow-guard): And for this one.
  claim every no in @requests {
    if no.status == :declined {
      every request in @requests {
        if request.status == :waiting {
          (request.seeker, request.helper) != (no.seeker, no.helper)
            and request.introduction != no.introduction
        }
      }
    }
  }
  // A follow-up goes from a graduate to a go-between who said yes in an earlier introduction of
  // hers that's declined. Only a canceled one can outlast that no.
  // allow(slow-guard): And for this one.
  claim every request in @requests {
    if request.is_follow_up {
      request.sender == request.seeker
        and request.helper != request.target
        and (request.status == :canceled or any yes in @requests {
          (yes.seeker, yes.helper, yes.status) == (request.seeker, request.helper, Status.agreed)
            and yes.introduction < request.introduction
            and any no in @requests {
              no.introduction == yes.introduction and no.status == :declined
            }
        })
    }
  }
  // Each introduction is one run of requests, with its own number, from its seeker to its target.
  claim every id, request in @requests {
    if request.introduction == id {
      request.sender == request.seeker
    } else {
      0 <= request.introduction < id and follows(request, @requests[id - 1])
    }
  }
  claim every id, request in @requests {
    is_last = id == @requests.size - 1 or @requests[id + 1].introduction != request.introduction
    is_last == (request.helper == request.target)
  }
  // No other method, even one that's added later, changes an offer or erases a request.
  claim every method except [set_opted_out, set_allowance] { @offers == old @offers }
  claim every method except [start_term] { @term == old @term }
  claim every method except [start_term] {
    @requests.size >= old @requests.size and every id, was in old @requests {
      @requests[id] == Request { ..was, status: @requests[id].status }
    }
  }
  // No method leaves a graduate with two introductions to one person that both have waiting
  // requests. Twins that an earlier release saved can only stay as they are, or be wound down.
  claim every method {
    every id, request in @requests {
      every at, other in @requests {
        if are_waiting_twins(request, other) {
          max(id, at) < old @requests.size
            and are_waiting_twins(old @requests[id], old @requests[at])
        }
      }
    }
  }
  // No follow-up is ever drafted without such a yes, not even as a canceled one.
  claim every method {
    every id, request in @requests {
      if id >= old @requests.size and request.is_follow_up {
        any yes in old @requests { is_behind(yes, request, old @requests) }
      }
    }
  }
  // A favor that's done can't be canceled, and only `cancel` takes back any other yes.
  claim every method except [start_term] {
    every id in 0..old @requests.size {
      if was_passed_on(old @requests, id) { @requests[id].status == :agreed }
    }
  }
  claim every method except [start_term, cancel] {
    every id, was in old @requests {
      if was.status == :agreed { @requests[id].status == :agreed }
    }
  }
  // A no stands until it's taken back or the term ends, and so does all else in its introduction.
  claim every method except [start_term, take_back] {
    every id, was in old @requests {
      if has_a_no(old @requests, was.introduction) { @requests[id] == was }
    }
  }

// The request has a yes, and a later one of its chain has been answered.
spec fn was_passed_on(requests: [Request], id: Int) -> Bool {
  requests[id].status == :agreed and any at, later in requests {
    at > id
      and later.introduction == requests[id].introduction
      and later.status is :agreed | :declined
  }
}

spec fn has_a_no(requests: [Request], introduction: Int) -> Bool {
  any request in requests {
    request.introduction == introduction and request.status == :declined
  }
}

// The follow-up can rest on this yes.
spec fn is_behind(yes: Request, follow_up: Request, requests: [Request]) -> Bool {
  (yes.seeker, yes.helper, yes.status) == (follow_up.seeker, follow_up.helper, Status.agreed)
    and yes.introduction < follow_up.introduction
    and has_a_no(requests, yes.introduction)
}

spec fn are_waiting_twins(one: Request, other: Request) -> Bool {
  (one.seeker, one.target) == (other.seeker, other.target)
    and one.introduction != other.introduction
    and one.status == :waiting
    and other.status == :waiting
}

fn follows(request: Request, previous: Request) -> Bool {
  request.introduction == previous.introduction
    and request.seeker == previous.seeker
    and request.target == previous.target
    and request.sender == previous.helper
}

pub Ledger is Json

pub fn Ledger.new(take offers: List<Offer>, term: Int = 0) -> Ledger {
  claim result.offers == offers and result.requests.is_empty() and result.term == term

  Ledger { offers, term }
}

pub fn Ledger.used(self, member: Int) -> Int {
  claim result == asked_of(self, member)

  @requests.count(request => request.draws_on(member))
}

pub fn Ledger.left(self, member: MemberId) -> Int {
  claim result >= 0 and result + asked_of(self, member) == @offers[member].allowance

  @offers[member].allowance - @used(member)
}

pub fn Ledger.is_opted_out(self, member: MemberId) -> Bool { @offers[member].is_opted_out }

pub fn Ledger.can_ask(self, member: MemberId) -> Bool {
  claim result
    == (member < @offers.size
      and not @offers[member].is_opted_out
      and asked_of(self, member) < @offers[member].allowance)

  member < @offers.size and not @is_opted_out(member) and @left(member) > 0
}

// Whether the member has said no for this seeker.
pub fn Ledger.has_refused(self, seeker: MemberId, member: MemberId) -> Bool {
  claim result == any request in @requests {
    (request.seeker, request.helper, request.status) == (seeker, member, Status.declined)
  }

  @requests.any(
    request => request.seeker == seeker and request.helper == member and request.status == :declined
  )
}

pub fn Ledger.can_ask_for(self, seeker: MemberId, member: MemberId) -> Bool {
  claim result
    == (@can_ask(member) and every request in @requests {
      if request.seeker == seeker and request.helper == member { request.status != :declined }
    })

  @can_ask(member) and not @has_refused(seeker, member)
}

// Whether the target has been asked to meet this seeker, and has agreed or has yet to answer.
pub fn Ledger.is_meeting(self, seeker: MemberId, target: MemberId) -> Bool {
  claim result == any request in @requests {
    (request.seeker, request.target, request.helper) == (seeker, target, target)
      and request.status is :waiting | :agreed
  }

  @requests.any(request => {
    (request.seeker, request.target, request.helper) == (seeker, target, target)
      and request.status is :waiting | :agreed
  })
}

// Whether an introduction of the seeker to this target has a request that's waiting.
pub fn Ledger.is_pursuing(self, seeker: MemberId, target: MemberId) -> Bool {
  claim result == any request in @requests {
    (request.seeker, request.target, request.status) == (seeker, target, Status.waiting)
  }

  @requests.any(
    request => request.seeker == seeker and request.target == target and request.status == :waiting
  )
}

// Whether such an introduction also has a gap.
pub fn Ledger.is_broken(self, seeker: MemberId, target: MemberId) -> Bool {
  @requests.any(request => {
    (request.seeker, request.target, request.status) == (seeker, target, Status.waiting)
      and @has_gap(request.introduction)
  })
}

// Who gave this yes, if it was for this seeker, in this term, and before a no in its introduction.
pub fn Ledger.giver_of(self, yes: Yes, seeker: MemberId) -> MemberId? {
  claim if yes.term == @term
      and @requests.get(yes.id) is some(given)
      and (given.seeker, given.status) == (seeker, Status.agreed)
      and any at, no in @requests {
        at > yes.id and no.introduction == given.introduction and no.status == :declined
      } {
    result == given.helper
  } else {
    result is none
  }

  request = try @requests.get(yes.id)
  is_before_a_no = @requests[yes.id + 1..].any(
    later => later.introduction == request.introduction and later.status == :declined
  )
  is_given = yes.term == @term and request.seeker == seeker and request.status == :agreed
  if is_given and is_before_a_no { request.helper } else { none }
}

// Whether the member gave this yes, or another in its introduction.
pub fn Ledger.has_helped_with(self, yes: Yes, member: MemberId) -> Bool {
  claim result
    == (@requests.get(yes.id) is some(given) and any request in @requests {
      (request.introduction, request.helper, request.status)
        == (given.introduction, member, Status.agreed)
    })

  given = @requests.get(yes.id) else return false
  @requests.any(
    request => request.introduction == given.introduction
      and request.helper == member
      and request.status == :agreed
  )
}

// A chain is the seeker, then any go-betweens, and then the target. If it carries on from a yes,
// then whoever gave that is its first go-between.
pub fn Ledger.can_draft(self, chain: [MemberId], from: Yes? = none) -> Bool {
  claim result
    == (chain.size >= 2
      and (if from is some(yes) { chain.size >= 3 and @giver_of(yes, chain[0]) == chain[1] })
      and not @is_meeting(chain[0], chain[chain.size - 1])
      and not @is_pursuing(chain[0], chain[chain.size - 1])
      and every at in 1..chain.size {
        @can_ask_for(chain[0], chain[at]) and not chain[..at].has(chain[at])
      })

  if chain.size < 2 { return false }
  (seeker, target) = (chain[0], chain[chain.size - 1])
  if @is_meeting(seeker, target) or @is_pursuing(seeker, target) { return false }
  if from is some(yes) and (chain.size < 3 or @giver_of(yes, seeker) != chain[1]) { return false }
  for at in 1..chain.size {
    if not @can_ask_for(seeker, chain[at]) or chain[..at].has(chain[at]) { return false }
  }

  true
}

// Drafts a request for every hop of a chain, or else returns false and drafts none.
pub fn Ledger.draft(edit self, chain: [MemberId], from: Yes? = none) -> Bool {
  claim result == (old self).can_draft(chain, from: from)
  claim result or identical(self, old self)
  claim @offers == old @offers
  claim @requests[..old @requests.size] == old @requests

  claim if result {
    added = @requests[old @requests.size..]
    added.size == chain.size - 1 and every at in 0..added.size {
      added[at] == Request {
        introduction: old @requests.size,
        seeker: chain[0],
        target: chain[chain.size - 1],
        sender: chain[at],
        helper: chain[at + 1],
        status: :waiting,
        is_follow_up: at == 0 and from is not none,
      }
    }
  }

  claim if result {
    every member: MemberId {
      asked_of(self, member)
        == asked_of(old self, member) + if chain[1..].has(member) { 1 } else { 0 }
    }
  }

  if not @can_draft(chain, from: from) { return false }
  (introduction, seeker, target) = (@requests.size, chain[0], chain[chain.size - 1])
  for at in 1..chain.size {
    invariant every member in 0..@offers.size {
      @requests.count(
        request => request.helper == member and request.status is :waiting | :agreed | :declined
      ) == asked_of(old self, member) + if chain[1..at].has(member) { 1 } else { 0 }
    }

    @requests.push(Request {
      introduction,
      seeker,
      target,
      sender: chain[at - 1],
      helper: chain[at],
      is_follow_up: at == 1 and from is not none,
    })
  }

  true
}

// One request has been given this status, and all else is as it was.
spec fn differs_only_by(was: Ledger, now: Ledger, id: RequestId, status: Status) -> Bool {
  now.offers == was.offers
    and now.requests.size == was.requests.size
    and now.requests[id] == Request { ..was.requests[id], status }
    and every other, request in was.requests { other == id or now.requests[other] == request }
}

// A yes that has a later yes or no in its chain is a favor done.
pub fn Ledger.is_favor_done(self, id: RequestId) -> Bool {
  require id < @requests.size
  claim result == was_passed_on(@requests, id)

  request = @requests[id]
  request.status == :agreed
    and @requests[id + 1..].any(
      later => later.introduction == request.introduction and later.status is :agreed | :declined
    )
}

pub fn Ledger.is_declined(self, introduction: Int) -> Bool {
  claim result == has_a_no(@requests, introduction)

  @requests.any(request => request.introduction == introduction and request.status == :declined)
}

pub fn Ledger.can_cancel(self, id: RequestId) -> Bool {
  require id < @requests.size

  not @is_favor_done(id) and not @is_declined(@requests[id].introduction)
}

// Cancels a request, unless it's a favor done or its introduction has been declined.
pub fn Ledger.cancel(edit self, id: RequestId) {
  require id < @requests.size
  spec was = old @requests[id]
  spec is_done = was_passed_on(old @requests, id) or has_a_no(old @requests, was.introduction)
  claim if is_done {
    identical(self, old self)
  } else {
    differs_only_by(old self, self, id, :canceled)
  }

  // Its helper gets back the one that it took, unless they already have. Nobody else gets any.
  claim every member: MemberId {
    is_refunded = member == was.helper and stands(was) and not is_done
    asked_of(self, member) == asked_of(old self, member) - if is_refunded { 1 } else { 0 }
  }

  if @can_cancel(id) { @requests[id].status = :canceled }
}

// Cancels the requests of an introduction that are still waiting. A favor that has been agreed to
// stays counted.
pub fn Ledger.call_off(edit self, introduction: Int) {
  claim @offers == old @offers and @requests.size == old @requests.size
  claim every id, was in old @requests {
    if was.introduction == introduction and was.status == :waiting {
      @requests[id] == Request { ..was, status: :canceled }
    } else {
      @requests[id] == was
    }
  }

  // Each member gets back just what those requests took from them.
  claim every member: MemberId {
    refund = (old @requests).count(
      was => was.introduction == introduction and was.status == :waiting and was.helper == member
    )
    asked_of(self, member) == asked_of(old self, member) - refund
  }

  for id in 0..@requests.size {
    if @requests[id].introduction == introduction and @requests[id].status == :waiting {
      @cancel(id)
    }
  }
}

pub type Obstacle =
  | declined
  | said_no(seeker: MemberId, helper: MemberId)
  | opted_out(MemberId)
  | used_up(MemberId)
  | already_meeting(MemberId)
  | twin(seeker: MemberId, target: MemberId)
  | no_taken_back

// Whether a follow-up has a yes to rest on, outside the introduction that's set aside.
fn Ledger.has_yes_for(self, follow_up: Request, set_aside: Int? = none) -> Bool {
  claim result == any yes in @requests {
    is_behind(yes, follow_up, @requests) and set_aside != yes.introduction
  }

  @requests.any(yes => {
    (yes.seeker, yes.helper, yes.status) == (follow_up.seeker, follow_up.helper, Status.agreed)
      and yes.introduction < follow_up.introduction
      and set_aside != yes.introduction
      and @is_declined(yes.introduction)
  })
}

// Whether another introduction of this request's seeker to its target is under way, broken or made.
// That's any but one that's called off or declined, which has a gap and nothing waiting.
fn Ledger.has_twin(self, request: Request) -> Bool {
  claim result == any other in @requests {
    is_whole = every step in @requests {
      if step.introduction == other.introduction { step.status is :waiting | :agreed }
    }

    (other.seeker, other.target) == (request.seeker, request.target)
      and other.introduction != request.introduction
      and (other.status == :waiting or is_whole)
  }

  @requests.any(other => {
    (other.seeker, other.target) == (request.seeker, request.target)
      and other.introduction != request.introduction
      and (other.status == :waiting
        or (other.status == :agreed and not @has_gap(other.introduction)))
  })
}

// A graduate's own opt-out is no obstacle to her first request, since she isn't doing a favor.
spec fn is_in_the_way(obstacle: Obstacle, ledger: Ledger, request: Request) -> Bool {
  match obstacle {
    :declined => has_a_no(ledger.requests, request.introduction)
    :said_no(seeker, who) =>
      (seeker, who) == (request.seeker, request.helper) and ledger.has_refused(seeker, who)
    :opted_out(who) => (who == request.helper or (who == request.sender and who != request.seeker))
      and who < ledger.offers.size
      and ledger.offers[who].is_opted_out
    :used_up(who) => who == request.helper
      and who < ledger.offers.size
      and asked_of(ledger, who) == ledger.offers[who].allowance
    :already_meeting(who) =>
      who == request.helper and who == request.target and ledger.is_meeting(request.seeker, who)
    :twin(seeker, target) =>
      (seeker, target) == (request.seeker, request.target) and ledger.has_twin(request)
    :no_taken_back => request.is_follow_up and not ledger.has_yes_for(request)
  }
}

spec fn is_clear(ledger: Ledger, request: Request) -> Bool {
  every obstacle: Obstacle { not is_in_the_way(obstacle, ledger, request) }
}

// Says why a canceled request can't be made again. Much may have changed since it was drafted.
pub fn Ledger.obstacle_to(self, request: Request) -> Obstacle? {
  claim match result {
    some(obstacle) => is_in_the_way(obstacle, self, request)
    none => is_clear(self, request)
  }

  (sender, helper) = (request.sender, request.helper)
  if @has_refused(request.seeker, helper) { return :said_no(request.seeker, helper) }
  if @is_declined(request.introduction) { return :declined }
  if request.is_follow_up and not @has_yes_for(request) { return :no_taken_back }
  if @is_opted_out(helper) { return :opted_out(helper) }
  if sender != request.seeker and @is_opted_out(sender) { return :opted_out(sender) }
  if helper == request.target and @is_meeting(request.seeker, helper) {
    return :already_meeting(helper)
  }

  if @has_twin(request) { return :twin(request.seeker, request.target) }
  if @can_ask(helper) { none } else { :used_up(helper) }
}

pub fn Ledger.restore(edit self, id: RequestId) -> Bool {
  require id < @requests.size
  spec was = old @requests[id]
  claim result == (was.status == :canceled and is_clear(old self, was))
  claim result or identical(self, old self)
  claim if result { differs_only_by(old self, self, id, :waiting) }
  claim if result {
    (old self).can_ask(was.helper)
      and asked_of(self, was.helper) == asked_of(old self, was.helper) + 1
  }

  if @requests[id].status != :canceled or @obstacle_to(@requests[id]) is not none { return false }
  @requests[id].status = :waiting
  true
}

pub fn Ledger.has_gap(self, introduction: Int) -> Bool {
  @requests.any(
    request => request.introduction == introduction and request.status is :canceled | :declined
  )
}

// The first of this request's helper and those after them who has opted out. A yes stands after an
// opt-out, so a chain can lead to such a person without having a gap.
pub fn Ledger.opted_out_ahead(self, id: RequestId) -> MemberId? {
  introduction = @requests[id].introduction
  @requests[id..].first_where(
    later => later.introduction == introduction and @is_opted_out(later.helper)
  )?.helper
}

// A gap anywhere holds the whole chain, since each letter names the next helper.
pub fn Ledger.is_on_hold(self, id: RequestId) -> Bool {
  claim result == any at, other in @requests {
    is_out = other.helper < @offers.size and @offers[other.helper].is_opted_out
    other.introduction == @requests[id].introduction
      and (other.status is :canceled | :declined or (at >= id and is_out))
  }

  @has_gap(@requests[id].introduction) or @opted_out_ahead(id) is not none
}

// A request can be sent once everyone before it has agreed, unless it's on hold.
pub fn Ledger.is_next(self, id: RequestId) -> Bool {
  spec is_its_turn = every at in 0..id {
    if @requests[at].introduction == @requests[id].introduction { @requests[at].status == :agreed }
  }

  claim result == (@requests[id].status == :waiting and is_its_turn and not @is_on_hold(id))
  claim every other in @requests {
    if result and other.introduction == @requests[id].introduction { other.status != :canceled }
  }

  // No letter is ready to send to someone who has opted out, or toward them.
  claim every later in @requests[id..] {
    if result and later.introduction == @requests[id].introduction {
      not @offers[later.helper].is_opted_out
    }
  }

  request = @requests[id]
  request.status == :waiting
    and not @is_on_hold(id)
    and @requests[..id].all(
      earlier => earlier.introduction != request.introduction or earlier.status == :agreed
    )
}

pub fn Ledger.agree(edit self, id: RequestId) {
  claim if (old self).is_next(id) {
    differs_only_by(old self, self, id, :agreed)
  } else {
    identical(self, old self)
  }

  claim every member: MemberId { asked_of(self, member) == asked_of(old self, member) }

  if @is_next(id) { @requests[id].status = :agreed }
}

// A no cancels what's waiting in its introduction, and what's waiting for the same helper to do
// for the same graduate.
spec fn falls_with(no: Request, other: Request) -> Bool {
  other.status == :waiting
    and (other.introduction == no.introduction
      or (other.seeker == no.seeker and other.helper == no.helper))
}

// Every request of an introduction is for the same graduate and target as its first.
proof fn has_its_first_ends(ledger: Ledger, id: RequestId) {
  require id < ledger.requests.size

  spec first = ledger.requests[ledger.requests[id].introduction]
  claim ledger.requests[id].seeker == first.seeker and ledger.requests[id].target == first.target

  if ledger.requests[id].introduction != id { has_its_first_ends(ledger, id - 1) }
}

// Records a no. Its helper was asked, so the request keeps the one that it took.
pub fn Ledger.decline(edit self, id: RequestId) {
  spec no = old @requests[id]
  spec is_recorded = (old self).is_next(id)
  claim is_recorded or identical(self, old self)
  claim @offers == old @offers and @requests.size == old @requests.size
  claim if is_recorded {
    every at, was in old @requests {
      @requests[at]
        == if at == id {
          Request { ..was, status: :declined }
        } else if falls_with(no, was) {
          Request { ..was, status: :canceled }
        } else {
          was
        }
    }
  }

  // Each member gets back just what the canceled requests took from them, and nobody gives more.
  claim if is_recorded {
    every member: MemberId {
      refund = range_list(0, @requests.size).count(at => {
        was = old @requests[at]
        was.helper == member and was.status != :canceled and @requests[at].status == :canceled
      })

      asked_of(self, member) == asked_of(old self, member) - refund
    }
  }

  // No other graduate loses anything by it.
  claim every at, was in old @requests { was.seeker == no.seeker or @requests[at] == was }

  if not @is_next(id) { return }
  prove every at in 0..@requests.size {
    @requests[at].seeker == @requests[@requests[at].introduction].seeker
  } by {
    has_its_first_ends(self, at)
  }

  refused = copy @requests[id]
  @requests[id].status = :declined
  for edit request in @requests {
    is_hers = request.seeker == refused.seeker and request.helper == refused.helper
    if request.status == :waiting and (is_hers or request.introduction == refused.introduction) {
      request.status = :canceled
    }
  }
}

// The follow-up isn't canceled, and every yes that it could rest on is in this introduction.
spec fn rests_on(follow_up: Request, introduction: Int, requests: [Request]) -> Bool {
  follow_up.is_follow_up and stands(follow_up) and every yes in requests {
    if is_behind(yes, follow_up, requests) { yes.introduction == introduction }
  }
}

// A follow-up that would have no yes to rest on, if this no were taken back.
pub fn Ledger.follow_up_resting_on(self, id: RequestId) -> Request? {
  require id < @requests.size
  spec introduction = @requests[id].introduction
  claim match result {
    some(found) => @requests.has(found) and rests_on(found, introduction, @requests)
    none => every request in @requests { not rests_on(request, introduction, @requests) }
  }

  prove every at in 0..@requests.size {
    @requests[at].seeker == @requests[@requests[at].introduction].seeker
  } by {
    has_its_first_ends(self, at)
  }

  no = @requests[id]
  @requests.first_where(request => {
    request.is_follow_up
      and request.seeker == no.seeker
      and request.status != :canceled
      and not @has_yes_for(request, set_aside: no.introduction)
  })
}

// Takes back a no, unless a follow-up rests on it. Much may have changed since the no, so its
// request and those that it canceled wait again only if they could be restored.
pub fn Ledger.take_back(edit self, id: RequestId) {
  require id < @requests.size
  spec no = old @requests[id]
  spec is_taken_back = no.status == :declined
    and every request in old @requests { not rests_on(request, no.introduction, old @requests) }

  claim is_taken_back or identical(self, old self)
  claim @offers == old @offers and @requests.size == old @requests.size

  // No request of any other introduction changes.
  claim every at, was in old @requests {
    was.introduction == no.introduction or @requests[at] == was
  }

  claim if is_taken_back {
    every at, was in old @requests {
      now = @requests[at]
      if at == id or (at > id and was.introduction == no.introduction and not stands(was)) {
        now.status == :waiting or (now.status == :canceled and not is_clear(self, now))
      } else {
        now == was
      }
    }
  }

  if @requests[id].status != :declined or @follow_up_resting_on(id) is not none { return }
  introduction = @requests[id].introduction
  @requests[id].status = :canceled

  // A chain with a gap can't get a no, so it was this no that canceled whatever is canceled here.
  for at in id..@requests.size {
    invariant every done in id..at {
      request = @requests[done]
      if request.introduction == introduction and request.status == :canceled {
        not is_clear(self, request)
      }
    }

    if @requests[at].introduction == introduction { _ = @restore(at) }
  }
}

// Recording a no and taking it straight back leaves its introduction as it was. The page never
// calls this, which is here for its claims. Only the first release could save the twin that's left
// out.
pub fn declined_and_taken_back(ledger: Ledger, id: RequestId) -> Ledger {
  require id < ledger.requests.size
  require ledger.is_next(id) and not ledger.has_twin(ledger.requests[id])
  spec introduction = ledger.requests[id].introduction
  claim result.offers == ledger.offers and result.requests.size == ledger.requests.size
  claim every at, was in ledger.requests {
    if was.introduction == introduction { result.requests[at] == was }
  }

  var after = copy ledger
  after.decline(id)
  spec declined = after
  prove every request in declined.requests {
    not rests_on(request, introduction, declined.requests)
  }

  after.take_back(id)

  // At worst some waiting requests are now canceled. But nothing would be in the way of one in this
  // introduction, and take_back leaves none canceled without an obstacle.
  prove every at, was in ledger.requests {
    after.requests[at] == was
      or (was.status == :waiting and after.requests[at] == Request { ..was, status: :canceled })
  }

  prove every at, was in ledger.requests {
    if was.introduction == introduction and after.requests[at] != was {
      is_clear(after, after.requests[at])
    }
  } by {
    if was.introduction == introduction and after.requests[at] != was {
      has_its_first_ends(ledger, at)
      has_its_first_ends(ledger, id)
      is_clear_again(ledger, after, at)
    }
  }

  after
}

// A waiting request could be restored, if all that has happened is that it and others were
// canceled.
proof fn is_clear_again(was: Ledger, now: Ledger, id: RequestId) {
  require id < was.requests.size and now.requests.size == was.requests.size
  require now.offers == was.offers
  require every at, request in was.requests {
    now.requests[at] == request
      or (request.status == :waiting
        and now.requests[at] == Request { ..request, status: :canceled })
  }

  require was.requests[id].status == :waiting and now.requests[id].status == :canceled
  require not was.has_twin(was.requests[id])
  claim is_clear(now, now.requests[id])

  request = now.requests[id]
  prove asked_of(now, request.helper) < asked_of(was, request.helper)
  prove not now.has_twin(request)
}

// Opting out cancels the requests that the member would still have had to answer or pass on.
pub fn Ledger.set_opted_out(edit self, member: MemberId, is_opted_out: Bool) {
  claim @offers[member] == Offer { ..old @offers[member], is_opted_out }
  claim every other in 0..@offers.size { other == member or @offers[other] == old @offers[other] }
  claim @offers.size == old @offers.size and @requests.size == old @requests.size
  claim every id in 0..@requests.size {
    was = old @requests[id]
    @requests[id]
      == if is_opted_out and was.waits_on(member) {
        Request { ..was, status: :canceled }
      } else {
        was
      }
  }

  if is_opted_out {
    for edit request in @requests {
      if request.waits_on(member) { request.status = :canceled }
    }
  }

  @offers[member].is_opted_out = is_opted_out
}

// An allowance can't go below what has been used.
pub fn Ledger.set_allowance(edit self, member: MemberId, allowance: Int) -> Bool {
  claim result == (asked_of(old self, member) <= allowance <= max_allowance)
  claim result or identical(self, old self)
  claim if result {
    @offers[member] == Offer { ..old @offers[member], allowance }
  }

  claim @offers.size == old @offers.size
  claim every other in 0..@offers.size { other == member or @offers[other] == old @offers[other] }
  claim @requests == old @requests

  if not @used(member) <= allowance <= max_allowance { return false }
  @offers[member].allowance = allowance
  true
}

// A new term clears the requests, and keeps what each member has offered.
pub fn Ledger.start_term(edit self) {
  claim @offers == old @offers and @requests.is_empty() and @term == old @term + 1
  claim every member: MemberId { asked_of(self, member) == 0 }

  @requests.clear()
  @term += 1
}

spec fn is_renumbered(was: Request, now: Request, sources: [MemberId?]) -> Bool {
  (now.introduction, now.status, now.is_follow_up)
      == (was.introduction, was.status, was.is_follow_up)
    and sources.find(was.seeker) == now.seeker
    and sources.find(was.target) == now.target
    and sources.find(was.sender) == now.sender
    and sources.find(was.helper) == now.helper
}

// The same ledger, with its members in other positions. `sources` has the old position of each, or
// none for a new member, who gets their offer from `openings`. Returns none if a request names
// someone who has no position now.
pub fn Ledger.renumbered(self, sources: [MemberId?], openings: [Offer]) -> Ledger? {
  require openings.size == sources.size
  require every source in sources {
    if source is some(id) { id < @offers.size }
  }

  claim (result is not none) == every request in @requests {
    sources.has(request.seeker)
      and sources.has(request.target)
      and sources.has(request.sender)
      and sources.has(request.helper)
  }

  claim if result is some(moved) {
    moved.term == @term
      and moved.offers.size == sources.size
      and moved.requests.size == @requests.size
      and (every id, source in sources {
        moved.offers[id] == if source is some(at) { @offers[at] } else { openings[id] }
      })
      and every id, was in @requests { is_renumbered(was, moved.requests[id], sources) }
  }

  var requests = List<Request>()
  for request in @requests {
    requests.push(Request {
      ..request,
      seeker: try sources.find(request.seeker),
      target: try sources.find(request.target),
      sender: try sources.find(request.sender),
      helper: try sources.find(request.helper),
    })
  }

  offers = List.filled_by(sources.size, id => if sources[id] is some(at) {
    @offers[at]
  } else {
    openings[id]
  })

  Ledger { offers, requests, term: @term }
}
