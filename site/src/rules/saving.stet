// Reads a ledger back from the text that it was saved as, and carries it over to today's roster.
import format { Flat }
import json { Json }
import ./ledger { Ledger, Offer }
import ./network { MemberId, Network }
import ./roster { Roster, carry_over }
import ./routes { Wish, grants }
import ./ties { were_together }

// What the officer is told until her next change. `departed` has those who had opted out and have
// left the roster.
pub data Notice is Json { has_lost_requests: Bool = false, departed: List<Text> = [] }

// A ledger knows members by their rows, so it's saved with the roster that has those rows.
pub data Saved { ledger: Flat<Ledger>, roster: Roster, notice: Notice = Notice {} }

pub Saved is Json {
  is_saved = true
  removed = ["is_carried_over"]
}

// All that's saved but the requests. The first release saved no roster.
data Heading {
  offers: List<Offer>,
  term: Int = 0,
  roster: Roster? = none,
  notice: Notice = Notice {},
}

Heading is Json { is_saved = true }

// The ledger has an offer for each member, and each request but a follow-up is between two who
// were together.
pub spec fn fits(ledger: Ledger, network: Network) -> Bool {
  count = network.members.size
  ledger.offers.size == count and every request in ledger.requests {
    request.seeker < count
      and request.target < count
      and request.sender < count
      and request.helper < count
      and (request.is_follow_up
        or were_together(
          network.members[request.sender].stints,
          network.members[request.helper].stints,
        ))
  }
}

// The ledger has an offer for each row, and its requests name nobody else.
pub spec fn is_for(ledger: Ledger, roster: Roster) -> Bool {
  ledger.offers.size == roster.size and every request in ledger.requests {
    max(max(request.seeker, request.target), max(request.sender, request.helper)) < roster.size
  }
}

fn bring_up_to_date(ledger: Ledger, was: Roster, now: Roster, notice: Notice) -> Saved? {
  claim if ledger.offers.size == was.size
      and carry_over(ledger, was, now, notice.departed) is some(carried) {
    result is some(saved) and saved.ledger.value == carried and saved.roster == now
  } else {
    result is none
  }

  // No opt-out is dropped in silence, and nobody else is said to have left.
  claim if result is some(saved) {
    every name: Text {
      was_out = notice.departed.has(name)
        or any id, row in was { row.name == name and ledger.offers[id].is_opted_out }
      saved.notice.departed.has(name) == (was_out and every row in now { row.name != name })
    }
  }

  if ledger.offers.size != was.size { return none }
  carried = try carry_over(ledger, was, now, notice.departed)
  var departed = copy notice.departed
  for id, row in was {
    if ledger.offers[id].is_opted_out { departed.push(row.name) }
  }

  departed.retain(name => now.all(row => row.name != name))
  Saved { ledger: Flat(carried), roster: now, notice: Notice { ..notice, departed } }
}

// Reading a Ledger tests its own claims. This also turns away one that doesn't fit the network.
// `now` is the network's roster, and `first` is the first release's.
pub fn read_ledger(text: Str, network: Network, now: Roster, first: Roster) -> Saved? {
  claim if json.try_decode<Heading>(text) is some(heading)
      and json.try_decode<Ledger>(text) is some(decoded)
      and bring_up_to_date(decoded, heading.roster else first, now, heading.notice) is some(saved)
      and fits(saved.ledger.value, network) {
    result == saved
  } else {
    result is none
  }

  // Requests that can be read are never dropped, whatever today's roster is.
  claim if json.try_decode<Heading>(text) is some(heading)
      and json.try_decode<Ledger>(text) is some(decoded)
      and is_for(decoded, heading.roster else first) {
    result?.ledger.value.requests.size == decoded.requests.size
  }

  heading = try json.try_decode<Heading>(text)
  decoded = try json.try_decode<Ledger>(text)
  saved = try bring_up_to_date(decoded, heading.roster else first, now, heading.notice)
  (found, count) = (saved.ledger.value, network.members.size)
  is_ours = found.offers.size == count and found.requests.all(request => {
    [request.seeker, request.target, request.sender, request.helper].all(id => id < count)
      and (request.is_follow_up or network.strengths[request.sender][request.helper] > 0)
  })

  if is_ours { saved } else { none }
}

// Reads just the opt-outs and allowances, as a new term would keep them. It never looks at the
// requests, so a fault in one of those can't opt anyone back in.
pub fn read_offers(text: Str, now: Roster, first: Roster) -> Saved? {
  claim if json.try_decode<Heading>(text) is some(heading)
      and heading.offers.size == (heading.roster else first).size
      and heading.term.checked_add(1) is some(term) {
    was = heading.roster else first
    carried = carry_over(Ledger(heading.offers, term: term), was, now, heading.notice.departed)
    result is some(kept) and kept.ledger.value == carried and kept.notice.has_lost_requests
  } else {
    result is none
  }

  heading = try json.try_decode<Heading>(text)
  ledger = Ledger(heading.offers, term: try heading.term.checked_add(1))
  notice = Notice { ..heading.notice, has_lost_requests: true }
  bring_up_to_date(ledger, heading.roster else first, now, notice)
}

// A Ledger knows nothing of ties, so it's the routes that keep its requests to them.
pub proof fn drafting_a_route_keeps_the_fit(
  network: Network,
  ledger: Ledger,
  wish: Wish,
  chain: [MemberId],
) {
  require fits(ledger, network) and grants(network, ledger, wish, chain)
  claim if after_drafting(ledger, wish, chain) is some(drafted) { fits(drafted, network) }
}

fn after_drafting(ledger: Ledger, wish: Wish, chain: [MemberId]) -> Ledger? {
  var drafted = copy ledger
  if drafted.draft(chain, from: wish.from) { drafted } else { none }
}
