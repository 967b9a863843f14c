// The ledger's requests, gathered back into the chains that they were drafted from.
import ./ledger { Ledger, Request, RequestId }
import ./network { MemberId }

pub data Step { key id: RequestId, request: Request }

pub data Introduction { key number: Int, steps: List<Step> } where steps.size > 0

pub table Stage | label: Str {
  under_way     | "Under way"
  broken        | "Broken"
  made          | "Introduced"
  called_off    | "Called off"
}

// The newest comes first.
pub fn introductions_in(ledger: Ledger) -> List<Introduction> {
  var by_number = Map<Int, List<Step>>()
  for id, request in ledger.requests {
    by_number.get_or_insert(request.introduction, []).push(Step { id, request })
  }

  by_number.map((number, steps) => Introduction { number, steps }).reversed()
}

pub fn Introduction.seeker(self) -> MemberId { @steps[0].request.seeker }

pub fn Introduction.target(self) -> MemberId { @steps[0].request.target }

pub fn Introduction.stage(self) -> Stage {
  statuses = @steps.map(step => step.request.status)
  stage_of(statuses.has(:waiting), statuses.has(:canceled))
}

table stage_of(has_waiting: Bool, has_canceled: Bool) -> Stage {
  true  | false => :under_way
  true  | true  => :broken
  false | false => :made
  false | true  => :called_off
}
