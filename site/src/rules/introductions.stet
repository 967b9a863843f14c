// The ledger's requests, gathered back into the chains that they were drafted from.
import ./ledger { Ledger, Request, RequestId }
import ./network { MemberId }

// A request as it was when it was listed.
pub data Step { key id: RequestId, term: Int, request: Request }

// Whether this is still the ledger's request, with the same status. Another tab may have changed
// it, or begun a new term in which another has its id.
pub fn Step.is_current(self, ledger: Ledger) -> Bool {
  ledger.term == @term and ledger.requests.get(@id) == @request
}

pub data Introduction { key number: Int, steps: List<Step> } where steps.size > 0

pub table Stage | label: Str {
  under_way     | "Under way"
  broken        | "Broken"
  made          | "Introduced"
  called_off    | "Called off"
  declined      | "Declined"
}

// The newest comes first.
pub fn introductions_in(ledger: Ledger) -> List<Introduction> {
  // A step's id is its request's, so a button that's given the id acts on the right one.
  claim every one in result {
    every step in one.steps {
      ledger.requests.get(step.id) == step.request
        and step.request.introduction == one.number
        and step.term == ledger.term
    }
  }

  // No request is left out, where it would use up an allowance and couldn't be canceled.
  claim every id in 0..ledger.requests.size {
    any one in result {
      any step in one.steps { step.id == id }
    }
  }

  // Each has all of its requests, in order. Otherwise part of a chain could pass for an
  // introduction that's made, or a letter could name the wrong person as the next.
  claim every one in result {
    every id, request in ledger.requests {
      if request.introduction == one.number {
        any step in one.steps { step.id == id }
      }
    }
  }

  claim every one in result {
    every at in 1..one.steps.size { one.steps[at - 1].id < one.steps[at].id }
  }

  var by_number = Map<Int, List<Step>>()
  for id, request in ledger.requests {
    invariant every number, steps in by_number {
      every step in steps {
        ledger.requests.get(step.id) == step.request
          and step.request.introduction == number
          and step.term == ledger.term
      }
    }

    invariant every _, steps in by_number {
      (every step in steps { step.id < id })
        and every at in 1..steps.size { steps[at - 1].id < steps[at].id }
    }

    invariant every done in 0..id {
      by_number.get(ledger.requests[done].introduction) is some(steps)
        and any step in steps { step.id == done }
    }

    by_number.get_or_insert(request.introduction, []).push(Step { id, term: ledger.term, request })
  }

  by_number.map((number, steps) => Introduction { number, steps }).reversed()
}

pub fn Introduction.term(self) -> Int { @steps[0].term }

pub fn Introduction.seeker(self) -> MemberId { @steps[0].request.seeker }

pub fn Introduction.target(self) -> MemberId { @steps[0].request.target }

pub fn Introduction.stage(self) -> Stage {
  claim (result == :made) == every step in @steps { step.request.status == :agreed }
  claim (result == :declined) == any step in @steps { step.request.status == :declined }

  statuses = @steps.map(step => step.request.status)
  if statuses.has(:declined) { return :declined }
  stage_of(statuses.has(:waiting), statuses.has(:canceled))
}

table stage_of(has_waiting: Bool, has_canceled: Bool) -> Stage {
  true  | false => :under_way
  true  | true  => :broken
  false | false => :made
  false | true  => :called_off
}
