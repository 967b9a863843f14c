// Restoring a canceled request, and what can be in the way of that.
part of ledger

pub type Obstacle =
  | declined
  | cannot_ask(MemberId, Excuse)
  | already_meeting(MemberId)
  | twin(seeker: MemberId, target: MemberId)
  | no_taken_back

// A graduate's own opt-out is no obstacle to her first request, since she isn't doing a favor.
spec fn is_in_the_way(obstacle: Obstacle, ledger: Ledger, request: Request) -> Bool {
  match obstacle {
    :declined => has_a_no(ledger.requests, request.introduction)
    :cannot_ask(who, :said_no(seeker)) =>
      (seeker, who) == (request.seeker, request.helper) and ledger.has_refused(seeker, who)
    :cannot_ask(who, :opted_out) => (who == request.helper
        or (who == request.sender and who != request.seeker))
      and who < ledger.offers.size
      and ledger.offers[who].is_opted_out
    :cannot_ask(who, :used_up) => who == request.helper
      and who < ledger.offers.size
      and asked_of(ledger, who) == ledger.offers[who].allowance
    :already_meeting(who) =>
      who == request.helper and who == request.target and ledger.is_meeting(request.seeker, who)
    :twin(seeker, target) =>
      (seeker, target) == (request.seeker, request.target) and ledger.has_twin(request)
    :no_taken_back => request.is_follow_up and not ledger.has_yes_for(request)
  }
}

spec fn is_clear(ledger: Ledger, request: Request) -> Bool {
  every obstacle: Obstacle { not is_in_the_way(obstacle, ledger, request) }
}

// Says why a canceled request can't be made again. Much may have changed since it was drafted.
pub fn Ledger.obstacle_to(self, request: Request) -> Obstacle? {
  claim match result {
    some(obstacle) => is_in_the_way(obstacle, self, request)
    none => is_clear(self, request)
  }

  (seeker, sender, helper) = (request.seeker, request.sender, request.helper)
  if @has_refused(seeker, helper) { return :cannot_ask(helper, :said_no(seeker)) }
  if @is_declined(request.introduction) { return :declined }
  if request.is_follow_up and not @has_yes_for(request) { return :no_taken_back }
  if @is_opted_out(helper) { return :cannot_ask(helper, :opted_out) }
  if sender != seeker and @is_opted_out(sender) { return :cannot_ask(sender, :opted_out) }
  if helper == request.target and @is_meeting(seeker, helper) { return :already_meeting(helper) }

  if @has_twin(request) { return :twin(seeker, request.target) }
  if @can_ask(helper) { none } else { :cannot_ask(helper, :used_up) }
}

pub fn Ledger.restore(edit self, id: RequestId) -> Bool {
  require id < @requests.size
  spec was = old @requests[id]
  claim result == (was.status == :canceled and is_clear(old self, was))
  claim result or identical(self, old self)
  claim if result { differs_only_by(old self, self, id, :waiting) }
  claim if result {
    (old self).can_ask(was.helper)
      and asked_of(self, was.helper) == asked_of(old self, was.helper) + 1
  }

  if @requests[id].status != :canceled or @obstacle_to(@requests[id]) is not none { return false }
  @requests[id].status = :waiting
  true
}
