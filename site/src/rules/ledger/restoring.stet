// Restoring a canceled request, and what can be in the way of that.
part of ledger

pub type Obstacle =
  | declined
  | said_no(seeker: MemberId, helper: MemberId)
  | opted_out(MemberId)
  | used_up(MemberId)
  | already_meeting(MemberId)
  | twin(seeker: MemberId, target: MemberId)
  | no_taken_back

// A graduate's own opt-out is no obstacle to her first request, since she isn't doing a favor.
spec fn is_in_the_way(obstacle: Obstacle, ledger: Ledger, request: Request) -> Bool {
  match obstacle {
    :declined => has_a_no(ledger.requests, request.introduction)
    :said_no(seeker, who) =>
      (seeker, who) == (request.seeker, request.helper) and ledger.has_refused(seeker, who)
    :opted_out(who) => (who == request.helper or (who == request.sender and who != request.seeker))
      and who < ledger.offers.size
      and ledger.offers[who].is_opted_out
    :used_up(who) => who == request.helper
      and who < ledger.offers.size
      and asked_of(ledger, who) == ledger.offers[who].allowance
    :already_meeting(who) =>
      who == request.helper and who == request.target and ledger.is_meeting(request.seeker, who)
    :twin(seeker, target) =>
      (seeker, target) == (request.seeker, request.target) and ledger.has_twin(request)
    :no_taken_back => request.is_follow_up and not ledger.has_yes_for(request)
  }
}

spec fn is_clear(ledger: Ledger, request: Request) -> Bool {
  every obstacle: Obstacle { not is_in_the_way(obstacle, ledger, request) }
}

// Says why a canceled request can't be made again. Much may have changed since it was drafted.
pub fn Ledger.obstacle_to(self, request: Request) -> Obstacle? {
  claim match result {
    some(obstacle) => is_in_the_way(obstacle, self, request)
    none => is_clear(self, request)
  }

  (sender, helper) = (request.sender, request.helper)
  if @has_refused(request.seeker, helper) { return :said_no(request.seeker, helper) }
  if @is_declined(request.introduction) { return :declined }
  if request.is_follow_up and not @has_yes_for(request) { return :no_taken_back }
  if @is_opted_out(helper) { return :opted_out(helper) }
  if sender != request.seeker and @is_opted_out(sender) { return :opted_out(sender) }
  if helper == request.target and @is_meeting(request.seeker, helper) {
    return :already_meeting(helper)
  }

  if @has_twin(request) { return :twin(request.seeker, request.target) }
  if @can_ask(helper) { none } else { :used_up(helper) }
}

pub fn Ledger.restore(edit self, id: RequestId) -> Bool {
  require id < @requests.size
  spec was = old @requests[id]
  claim result == (was.status == :canceled and is_clear(old self, was))
  claim result or identical(self, old self)
  claim if result { differs_only_by(old self, self, id, :waiting) }
  claim if result {
    (old self).can_ask(was.helper)
      and asked_of(self, was.helper) == asked_of(old self, was.helper) + 1
  }

  if @requests[id].status != :canceled or @obstacle_to(@requests[id]) is not none { return false }
  @requests[id].status = :waiting
  true
}
