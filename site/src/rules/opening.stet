// What a page makes of a saved ledger under its own roster, which may be newer or older than the
// one that was saved. What's saved stays as it is until the officer changes something.
import format { Flat }
import ./ledger { Ledger, Request }
import ./network { MemberId, Network }
import ./roster { Roster, carry_over, find }
import ./routes { Wish, grants }
import ./saving { Notice, Saved, has_just_the_rows_of }
import ./ties { were_together }

// Why the saved requests don't fit a roster. `used` is what they take from each of its rows.
pub data Misfit { gone: List<Text>, unlinked: List<(Text, Text)>, used: List<Int> }

// If there's a misfit, then `ledger` has the opt-outs and allowances, but none of the requests.
pub data Opened { ledger: Ledger, notice: Notice, misfit: Misfit? }

// The ledger has an offer for each member, and each request but a follow-up is between two who
// were together.
pub spec fn fits(ledger: Ledger, network: Network) -> Bool {
  count = network.members.size
  ledger.offers.size == count and every request in ledger.requests {
    request.seeker < count
      and request.target < count
      and request.sender < count
      and request.helper < count
      and (request.is_follow_up
        or were_together(
          network.members[request.sender].stints,
          network.members[request.helper].stints,
        ))
  }
}

// A saved request names someone by this name, and no row has it now.
spec fn is_gone(name: Text, saved: Saved, now: Roster) -> Bool {
  (every row in now { row.name != name }) and any request in saved.ledger.value.requests {
    saved.roster[request.seeker].name == name
      or saved.roster[request.target].name == name
      or saved.roster[request.sender].name == name
      or saved.roster[request.helper].name == name
  }
}

fn who_has_gone(saved: Saved, now: Roster) -> List<Text> {
  require has_just_the_rows_of(saved.ledger.value, saved.roster)
  claim every name: Text { result.has(name) == is_gone(name, saved, now) }

  var gone = List<Text>()
  for id, row in saved.roster {
    if find(now, row.name) is none
        and saved.ledger.value.requests.any(
          request => [request.seeker, request.target, request.sender, request.helper].has(id)
        ) {
      gone.push(row.name)
    }
  }

  gone
}

// The request needs a tie, and its two people are still members, but were never together.
spec fn has_lost_its_tie(request: Request, was: Roster, network: Network, now: Roster) -> Bool {
  not request.is_follow_up and any sender, one in now {
    any helper, other in now {
      one.name == was[request.sender].name
        and other.name == was[request.helper].name
        and not were_together(network.members[sender].stints, network.members[helper].stints)
    }
  }
}

// Each pair is given once, whichever of them wrote to the other.
fn who_is_unlinked(saved: Saved, network: Network, now: Roster) -> List<(Text, Text)> {
  require has_just_the_rows_of(saved.ledger.value, saved.roster)
    and network.members.size == now.size
  spec was = saved.roster
  claim every request in saved.ledger.value.requests {
    (one, other) = (was[request.sender].name, was[request.helper].name)
    if has_lost_its_tie(request, was, network, now) {
      result.has((one, other)) or result.has((other, one))
    }
  }

  claim every pair in result {
    any request in saved.ledger.value.requests {
      has_lost_its_tie(request, was, network, now)
        and pair == (was[request.sender].name, was[request.helper].name)
    }
  }

  rows = saved.roster.map(row => find(now, row.name))
  var pairs = List<(Text, Text)>()
  for request in saved.ledger.value.requests {
    sender = rows[request.sender] else continue
    helper = rows[request.helper] else continue
    if request.is_follow_up or network.strengths[sender][helper] > 0 { continue }
    (one, other) = (now[sender].name, now[helper].name)
    if not pairs.has((one, other)) and not pairs.has((other, one)) { pairs.push((one, other)) }
  }

  pairs
}

fn misfit_of(saved: Saved, network: Network, now: Roster) -> Misfit? {
  require has_just_the_rows_of(saved.ledger.value, saved.roster)
    and network.members.size == now.size
  claim (result is none)
    == ((every name: Text { not is_gone(name, saved, now) })
      and every request in saved.ledger.value.requests {
        not has_lost_its_tie(request, saved.roster, network, now)
      })

  (gone, unlinked) = (who_has_gone(saved, now), who_is_unlinked(saved, network, now))
  if gone.is_empty() and unlinked.is_empty() { return none }
  used = now.map(row => find(saved.roster, row.name).map(id => saved.ledger.value.used(id)) else 0)
  Misfit { gone, unlinked, used }
}

fn notice_for(saved: Saved, now: Roster) -> Notice {
  require has_just_the_rows_of(saved.ledger.value, saved.roster)
  claim result.has_lost_requests == saved.notice.has_lost_requests

  // No opt-out is dropped in silence, and nobody else is said to have left.
  claim every name: Text {
    was_out = saved.notice.departed.has(name) or any id, row in saved.roster {
      row.name == name and saved.ledger.value.offers[id].is_opted_out
    }

    result.departed.has(name) == (was_out and every row in now { row.name != name })
  }

  var departed = copy saved.notice.departed
  for id, row in saved.roster {
    if saved.ledger.value.offers[id].is_opted_out { departed.push(row.name) }
  }

  departed.retain(name => now.all(row => row.name != name))
  Notice { ..saved.notice, departed }
}

// `now` is the network's roster.
pub fn open(saved: Saved, network: Network, now: Roster) -> Opened {
  require has_just_the_rows_of(saved.ledger.value, saved.roster)
    and network.members.size == now.size
  claim result.misfit == misfit_of(saved, network, now) and result.notice == notice_for(saved, now)
  claim fits(result.ledger, network) and result.ledger.term == saved.ledger.value.term

  spec whole = saved.ledger.value
  spec shown = if result.misfit is none { whole } else { Ledger(whole.offers, term: whole.term) }
  claim result.ledger == carry_over(shown, saved.roster, now, saved.notice.departed)

  misfit = misfit_of(saved, network, now)
  was = saved.ledger.value
  fitting = if misfit is none { was } else { Ledger(was.offers, term: was.term) }
  ledger = carry_over(fitting, saved.roster, now, saved.notice.departed)
    else panic("nobody in these requests has gone")
  Opened { ledger, notice: notice_for(saved, now), misfit }
}

// Makes one of the officer's changes, which saves the page's roster too and ends the notice.
// Returns none, and doesn't try, if the requests don't fit.
pub fn change<R: Owned>(
  edit saved: Saved,
  network: Network,
  now: Roster,
  make_change: pure fn(edit Ledger) -> R,
) -> R? {
  require has_just_the_rows_of(saved.ledger.value, saved.roster)
    and network.members.size == now.size
  claim (result is none) == (misfit_of(old saved, network, now) is not none)
  claim if result is none { identical(saved, old saved) }

  // None of the page's changes, even one that's added later, loses a request or ends the term.
  claim saved.ledger.value.requests.size >= (old saved).ledger.value.requests.size
  claim saved.ledger.value.term == (old saved).ledger.value.term

  opened = open(saved, network, now)
  if opened.misfit is not none { return none }
  var ledger = copy opened.ledger
  outcome = make_change(edit ledger)

  // A press that did nothing mustn't put an old copy's roster over a newer one.
  if ledger != opened.ledger { saved = Saved { ledger: Flat(ledger), roster: now } }
  some(outcome)
}

// Clears the requests, whether or not they fit, unless a later term has already begun.
pub fn start_term(edit saved: Saved, after: Int, network: Network, now: Roster) -> Bool {
  require has_just_the_rows_of(saved.ledger.value, saved.roster)
    and network.members.size == now.size
  claim result == ((old saved).ledger.value.term == after)
  claim result or identical(saved, old saved)
  claim if result {
    offers = open(old saved, network, now).ledger.offers
    saved == Saved { ledger: Flat(Ledger(offers, term: after + 1)), roster: now }
  }

  var ledger = open(saved, network, now).ledger
  if ledger.term != after { return false }
  ledger.start_term()
  saved = Saved { ledger: Flat(ledger), roster: now }
  true
}

// The page never stops over requests that it saved itself, so long as they follow ties.
pub proof fn what_fits_is_no_misfit(ledger: Ledger, network: Network, now: Roster) {
  require fits(ledger, network) and network.members.size == now.size
  claim misfit_of(Saved { ledger: Flat(ledger), roster: now }, network, now) is none
}

// A Ledger knows nothing of ties, so it's the routes that keep its requests to them.
pub proof fn drafting_a_route_keeps_the_fit(
  network: Network,
  ledger: Ledger,
  wish: Wish,
  chain: [MemberId],
) {
  require fits(ledger, network) and grants(network, ledger, wish, chain)
  claim if after_drafting(ledger, wish, chain) is some(drafted) { fits(drafted, network) }
}

fn after_drafting(ledger: Ledger, wish: Wish, chain: [MemberId]) -> Ledger? {
  var drafted = copy ledger
  if drafted.draft(chain, from: wish.from) { drafted } else { none }
}
