// Whether the saved requests fit the page's roster, and what's known about them if they don't.
part of opening

// `gone` and `unlinked` say why the requests don't fit. The rest is by the page's rows, and `used`
// is what the requests still take from each.
pub data Misfit {
  gone: List<Text>,
  unlinked: List<(Text, Text)>,
  term: Int,
  offers: List<Offer>,
  used: List<Int>,
}

// The ledger has an offer for each member, and each request but a follow-up is between two who
// were together.
pub spec fn fits(ledger: Ledger, network: Network) -> Bool {
  count = network.members.size
  ledger.offers.size == count and every request in ledger.requests {
    request.seeker < count
      and request.target < count
      and request.sender < count
      and request.helper < count
      and (request.is_follow_up
        or were_together(
          network.members[request.sender].stints,
          network.members[request.helper].stints,
        ))
  }
}

// A saved request names someone by this name, and no row has it now.
spec fn is_gone(name: Text, saved: Saved, now: Roster) -> Bool {
  (every row in now { row.name != name }) and any request in saved.ledger.value.requests {
    saved.roster[request.seeker].name == name
      or saved.roster[request.target].name == name
      or saved.roster[request.sender].name == name
      or saved.roster[request.helper].name == name
  }
}

fn who_has_gone(saved: Saved, now: Roster) -> List<Text> {
  require has_just_the_rows_of(saved.ledger.value, saved.roster)
  claim every name: Text { result.has(name) == is_gone(name, saved, now) }

  var gone = List<Text>()
  for id, row in saved.roster {
    if find(now, row.name) is none
        and saved.ledger.value.requests.any(
          request => [request.seeker, request.target, request.sender, request.helper].has(id)
        ) {
      gone.push(row.name)
    }
  }

  gone
}

// The request needs a tie, and its two people are still members, but were never together.
spec fn has_lost_its_tie(request: Request, was: Roster, network: Network, now: Roster) -> Bool {
  not request.is_follow_up and any sender, one in now {
    any helper, other in now {
      one.name == was[request.sender].name
        and other.name == was[request.helper].name
        and not were_together(network.members[sender].stints, network.members[helper].stints)
    }
  }
}

// Each pair is given once, whichever of them wrote to the other.
fn who_is_unlinked(saved: Saved, network: Network, now: Roster) -> List<(Text, Text)> {
  require has_just_the_rows_of(saved.ledger.value, saved.roster)
    and network.members.size == now.size
  spec was = saved.roster
  claim every request in saved.ledger.value.requests {
    (one, other) = (was[request.sender].name, was[request.helper].name)
    if has_lost_its_tie(request, was, network, now) {
      result.has((one, other)) or result.has((other, one))
    }
  }

  claim every pair in result {
    any request in saved.ledger.value.requests {
      has_lost_its_tie(request, was, network, now)
        and pair == (was[request.sender].name, was[request.helper].name)
    }
  }

  rows = saved.roster.map(row => find(now, row.name))
  var pairs = List<(Text, Text)>()
  for request in saved.ledger.value.requests {
    sender = rows[request.sender] else continue
    helper = rows[request.helper] else continue
    if request.is_follow_up or network.strengths[sender][helper] > 0 { continue }
    (one, other) = (now[sender].name, now[helper].name)
    if not pairs.has((one, other)) and not pairs.has((other, one)) { pairs.push((one, other)) }
  }

  pairs
}

fn misfit_of(saved: Saved, network: Network, now: Roster) -> Misfit? {
  require has_just_the_rows_of(saved.ledger.value, saved.roster)
    and network.members.size == now.size
  claim (result is none)
    == ((every name: Text { not is_gone(name, saved, now) })
      and every request in saved.ledger.value.requests {
        not has_lost_its_tie(request, saved.roster, network, now)
      })

  // The opt-outs and allowances are carried over just as if there were no requests.
  claim if result is some(misfit) {
    carried =
      carry_over(Ledger(saved.ledger.value.offers), saved.roster, now, saved.notice.departed)
    misfit.offers == carried?.offers and misfit.term == saved.ledger.value.term
  }

  (gone, unlinked) = (who_has_gone(saved, now), who_is_unlinked(saved, network, now))
  if gone.is_empty() and unlinked.is_empty() { return none }
  was = saved.ledger.value
  carried = carry_over(Ledger(was.offers), saved.roster, now, saved.notice.departed)
    else panic("a ledger with no requests names nobody")
  used = now.map(row => find(saved.roster, row.name).map(id => was.used(id)) else 0)
  Misfit { gone, unlinked, term: was.term, offers: carried.offers, used }
}

// The page never stops over requests that it saved itself, so long as they follow ties.
pub proof fn what_fits_is_no_misfit(ledger: Ledger, network: Network, now: Roster) {
  require fits(ledger, network) and network.members.size == now.size
  claim misfit_of(Saved { ledger: Flat(ledger), roster: now }, network, now) is none
}

// A Ledger knows nothing of ties, so it's the routes that keep its requests to them.
pub proof fn drafting_a_route_keeps_the_fit(
  network: Network,
  ledger: Ledger,
  wish: Wish,
  chain: [MemberId],
) {
  require fits(ledger, network) and grants(network, ledger, wish, chain)
  claim if after_drafting(ledger, wish, chain) is some(drafted) { fits(drafted, network) }
}

fn after_drafting(ledger: Ledger, wish: Wish, chain: [MemberId]) -> Ledger? {
  var drafted = copy ledger
  if drafted.draft(chain, from: wish.from) { drafted } else { none }
}
