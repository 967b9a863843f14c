// Reads a ledger back from the text that it was saved as.
import json { Json }
import ./ledger { Ledger, Offer }
import ./network { MemberId, Network }
import ./routes { Wish, grants }
import ./ties { were_together }

// The ledger has an offer for each member, and each request is between two who were together.
pub spec fn fits(ledger: Ledger, network: Network) -> Bool {
  count = network.members.size
  ledger.offers.size == count and every request in ledger.requests {
    request.seeker < count
      and request.target < count
      and request.sender < count
      and request.helper < count
      and were_together(
        network.members[request.sender].stints,
        network.members[request.helper].stints,
      )
  }
}

// Reading a Ledger tests its own claims. This also turns away one that's about another roster.
pub fn read_ledger(text: Str, network: Network) -> Ledger? {
  claim match json.try_decode<Ledger>(text) {
    some(decoded) if fits(decoded, network) => result == decoded
    else => result is none
  }

  found = try json.try_decode<Ledger>(text)
  count = network.members.size
  is_ours = found.offers.size == count and found.requests.all(request => {
    [request.seeker, request.target, request.sender, request.helper].all(id => id < count)
      and network.strengths[request.sender][request.helper] > 0
  })

  if is_ours { found } else { none }
}

data SavedOffers is Json { offers: List<Offer>, term: Int = 0 }

// Reads just the opt-outs and allowances, as a new term would keep them. It never looks at the
// requests, so a fault in one of those can't opt anyone back in.
pub fn read_offers(text: Str, network: Network) -> Ledger? {
  claim match json.try_decode<SavedOffers>(text) {
    some(decoded)
      if decoded.offers.size == network.members.size and decoded.term < Int.max_value() => result
          is some(kept)
        and kept.offers == decoded.offers
        and kept.requests.is_empty()
        and kept.term == decoded.term + 1
    else => result is none
  }

  found = try json.try_decode<SavedOffers>(text)
  term = try found.term.checked_add(1)
  if found.offers.size == network.members.size { Ledger(found.offers, term: term) } else { none }
}

// A Ledger knows nothing of ties, so it's the routes that keep its requests to them.
pub proof fn drafting_a_route_keeps_the_fit(
  network: Network,
  ledger: Ledger,
  wish: Wish,
  chain: [MemberId],
) {
  require fits(ledger, network) and grants(network, ledger, wish, chain)
  claim if after_drafting(ledger, chain) is some(drafted) { fits(drafted, network) }
}

fn after_drafting(ledger: Ledger, chain: [MemberId]) -> Ledger? {
  var drafted = copy ledger
  if drafted.draft(chain) { drafted } else { none }
}
