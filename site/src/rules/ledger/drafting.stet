// Drafting the requests of an introduction.
part of ledger

// A chain is the seeker, then any go-betweens, and then the target. If it carries on from a yes,
// then whoever gave that is its first go-between.
pub fn Ledger.can_draft(self, chain: [MemberId], from: Yes? = none) -> Bool {
  claim result
    == (chain.size >= 2
      and (if from is some(yes) { chain.size >= 3 and @giver_of(yes, chain[0]) == chain[1] })
      and not @is_meeting(chain[0], chain[chain.size - 1])
      and not @is_pursuing(chain[0], chain[chain.size - 1])
      and every at in 1..chain.size {
        @can_ask_for(chain[0], chain[at]) and not chain[..at].has(chain[at])
      })

  if chain.size < 2 { return false }
  (seeker, target) = (chain[0], chain[chain.size - 1])
  if @is_meeting(seeker, target) or @is_pursuing(seeker, target) { return false }
  if from is some(yes) and (chain.size < 3 or @giver_of(yes, seeker) != chain[1]) { return false }
  for at in 1..chain.size {
    if not @can_ask_for(seeker, chain[at]) or chain[..at].has(chain[at]) { return false }
  }

  true
}

// Drafts a request for every hop of a chain, or else returns false and drafts none.
pub fn Ledger.draft(edit self, chain: [MemberId], from: Yes? = none) -> Bool {
  claim result == (old self).can_draft(chain, from: from)
  claim result or identical(self, old self)
  claim @offers == old @offers
  claim @requests[..old @requests.size] == old @requests

  claim if result {
    added = @requests[old @requests.size..]
    added.size == chain.size - 1 and every at in 0..added.size {
      added[at] == Request {
        introduction: old @requests.size,
        seeker: chain[0],
        target: chain[chain.size - 1],
        sender: chain[at],
        helper: chain[at + 1],
        status: :waiting,
        is_follow_up: at == 0 and from is not none,
      }
    }
  }

  claim if result {
    every member: MemberId {
      asked_of(self, member)
        == asked_of(old self, member) + if chain[1..].has(member) { 1 } else { 0 }
    }
  }

  if not @can_draft(chain, from: from) { return false }
  (introduction, seeker, target) = (@requests.size, chain[0], chain[chain.size - 1])
  for at in 1..chain.size {
    invariant every member in 0..@offers.size {
      @requests.count(
        request => request.helper == member and request.status is :waiting | :agreed | :declined
      ) == asked_of(old self, member) + if chain[1..at].has(member) { 1 } else { 0 }
    }

    @requests.push(Request {
      introduction,
      seeker,
      target,
      sender: chain[at - 1],
      helper: chain[at],
      is_follow_up: at == 1 and from is not none,
    })
  }

  true
}
