// What each member has offered, and what has been asked of them this term.
//
// Nothing counts down. What someone has used is the number of requests to them that haven't been
// canceled, so a refund can't be forgotten or paid twice.
import json { Json }
import ./network { MemberId }

// This file has the rules that every ledger keeps. Each change is in a part, with its own rules.
part ledger/drafting, ledger/answering, ledger/taking_back, ledger/canceling, ledger/restoring
part ledger/offers, ledger/renumbering

// These answer questions about a ledger.
part ledger/asking, ledger/progress, ledger/follow_ups

// These are only for the prover.
part ledger/specs, ledger/proofs

pub const max_allowance = 6

// How many requests a member will take in a term.
pub type Allowance = Int where 0 <= it <= max_allowance

pub data Offer is Json { allowance: Allowance, is_opted_out: Bool = false }

pub type Status = waiting | agreed | canceled | declined
pub Status is Json

// One hop of an introduction of `seeker` to `target`, in which `sender` asks a favor of `helper`.
// The requests of one introduction have the same number, which is the position of its first.
// A follow-up rests on an earlier yes, where any other request rests on a tie.
pub data Request is Json {
  introduction: Int,
  seeker: MemberId,
  target: MemberId,
  sender: MemberId,
  helper: MemberId,
  status: Status = :waiting,
  is_follow_up: Bool = false,
}

// A request's position in the ledger.
pub type RequestId = Size

// Each term uses the requests' positions again, so `term` counts the terms to tell them apart.
// Reading saved text tests the first seven claims. Five have a loop in a loop, which is quick
// enough because a term has a few hundred requests at most.
pub type Ledger {
  pub readonly offers: List<Offer>,
  pub readonly requests: List<Request> = [],
  pub readonly term: Int = 0,
}
  // Nobody is ever asked for more than they offered.
  // allow(slow-guard): It's one pass over the requests for each member.
  claim every member in 0..@offers.size {
    @requests.count(
      request => request.helper == member and request.status is :waiting | :agreed | :declined
    ) <= @offers[member].allowance
  }
  // Nobody who has opted out has a request to answer or to pass on.
  // allow(slow-guard): It's one pass for each member who has opted out.
  claim every member in 0..@offers.size {
    if @offers[member].is_opted_out {
      every request in @requests {
        if request.status == :waiting {
          request.helper != member and (request.sender != member or request.seeker == member)
        }
      }
    }
  }
  // Nobody is asked twice to meet the same graduate.
  // allow(slow-guard): It's one pass for each introduction.
  claim every id, request in @requests {
    if request.helper == request.target and request.status != :canceled {
      every at in 0..id {
        earlier = @requests[at]
        earlier.status == :canceled
          or earlier.seeker != request.seeker
          or earlier.target != request.target
          or earlier.helper != request.helper
      }
    }
  }
  // Once someone has said no for a graduate, no request to them for her is waiting. Nor is any in
  // the introduction that they declined.
  // allow(slow-guard): It's one pass for each no.
  claim every no in @requests {
    if no.status == :declined {
      every request in @requests {
        if request.status == :waiting {
          (request.seeker, request.helper) != (no.seeker, no.helper)
            and request.introduction != no.introduction
        }
      }
    }
  }
  // A follow-up goes from a graduate to a go-between who said yes in an earlier introduction of
  // hers that's declined. Only a canceled one can outlast that no.
  // allow(slow-guard): It looks for a yes and its no only for a follow-up.
  claim every request in @requests {
    if request.is_follow_up {
      request.sender == request.seeker
        and request.helper != request.target
        and (request.status == :canceled or any yes in @requests {
          (yes.seeker, yes.helper, yes.status) == (request.seeker, request.helper, Status.agreed)
            and yes.introduction < request.introduction
            and any no in @requests {
              no.introduction == yes.introduction and no.status == :declined
            }
        })
    }
  }
  // Each introduction is one run of requests, with its own number, from its seeker to its target.
  claim every id, request in @requests {
    if request.introduction == id {
      request.sender == request.seeker
    } else {
      0 <= request.introduction < id and follows(request, @requests[id - 1])
    }
  }
  claim every id, request in @requests {
    is_last = id == @requests.size - 1 or @requests[id + 1].introduction != request.introduction
    is_last == (request.helper == request.target)
  }
  // No other method, even one that's added later, changes an offer or erases a request.
  claim every method except [set_opted_out, set_allowance] { @offers == old @offers }
  claim every method except [start_term] { @term == old @term }
  claim every method except [start_term] {
    @requests.size >= old @requests.size and every id, was in old @requests {
      @requests[id] == Request { ..was, status: @requests[id].status }
    }
  }
  // No method leaves a graduate with two introductions to one person that both have waiting
  // requests. Twins that an earlier release saved can only stay as they are, or be wound down.
  claim every method {
    every id, request in @requests {
      every at, other in @requests {
        if are_waiting_twins(request, other) {
          max(id, at) < old @requests.size
            and are_waiting_twins(old @requests[id], old @requests[at])
        }
      }
    }
  }
  // No follow-up is ever drafted without such a yes, not even as a canceled one.
  claim every method {
    every id, request in @requests {
      if id >= old @requests.size and request.is_follow_up {
        any yes in old @requests { is_behind(yes, request, old @requests) }
      }
    }
  }
  // A favor that's done can't be canceled, and only `cancel` takes back any other yes.
  claim every method except [start_term] {
    every id in 0..old @requests.size {
      if was_passed_on(old @requests, id) { @requests[id].status == :agreed }
    }
  }
  claim every method except [start_term, cancel] {
    every id, was in old @requests {
      if was.status == :agreed { @requests[id].status == :agreed }
    }
  }
  // A no stands until it's taken back or the term ends, and so does all else in its introduction.
  claim every method except [start_term, take_back] {
    every id, was in old @requests {
      if has_a_no(old @requests, was.introduction) { @requests[id] == was }
    }
  }

fn follows(request: Request, previous: Request) -> Bool {
  request.introduction == previous.introduction
    and request.seeker == previous.seeker
    and request.target == previous.target
    and request.sender == previous.helper
}

pub Ledger is Json

pub fn Ledger.new(take offers: List<Offer>, term: Int = 0) -> Ledger {
  claim result.offers == offers and result.requests.is_empty() and result.term == term

  Ledger { offers, term }
}

// A new term clears the requests, and keeps what each member has offered.
pub fn Ledger.start_term(edit self) {
  claim @offers == old @offers and @requests.is_empty() and @term == old @term + 1
  claim every member: MemberId { asked_of(self, member) == 0 }

  @requests.clear()
  @term += 1
}
