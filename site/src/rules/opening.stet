// What a page makes of a saved ledger under its own roster, which may be newer or older than the
// one that was saved. What's saved stays as it is until the officer changes something.
import format { Flat }
import ./ledger { Ledger, Offer, Request, asked_of }
import ./network { MemberId, Network }
import ./roster { Roster, carry_over, find }
import ./routes { Wish, grants }
import ./saving { Notice, Saved, has_just_the_rows_of }
import ./ties { were_together }

part misfit

// There's a ledger only while the saved requests fit. An empty one in a misfit's place would say
// that nobody had been asked for anything.
pub type Fit = fitting(Ledger) | misfit(Misfit)

pub data Opened { fit: Fit, notice: Notice }

pub fn Opened.ledger(self) -> Ledger? {
  if @fit is :fitting(ledger) { ledger } else { none }
}

pub fn Opened.misfit(self) -> Misfit? {
  if @fit is :misfit(misfit) { misfit } else { none }
}

pub fn Opened.term(self) -> Int {
  match @fit {
    :fitting(ledger) => ledger.term
    :misfit(misfit) => misfit.term
  }
}

pub fn Opened.offers(self) -> [Offer] {
  match @fit {
    :fitting(ledger) => ledger.offers
    :misfit(misfit) => misfit.offers
  }
}

// What a member has offered, and how much of it is left.
pub data Availability { offer: Offer, left: Int }

pub fn Availability.can_be_asked(self) -> Bool { not @offer.is_opted_out and @left > 0 }

// Requests that don't fit still count against their helpers.
pub fn Opened.availability_of(self, id: MemberId) -> Availability {
  claim if @fit is :fitting(ledger) {
    result.offer == ledger.offers[id]
      and result.left + asked_of(ledger, id) == result.offer.allowance
      and result.can_be_asked() == ledger.can_ask(id)
  }

  offer = @offers()[id]
  used = match @fit {
    :fitting(ledger) => ledger.used(id)
    :misfit(misfit) => misfit.used[id]
  }

  Availability { offer, left: offer.allowance - used }
}

// `now` is the network's roster.
pub fn open(saved: Saved, network: Network, now: Roster) -> Opened {
  require has_just_the_rows_of(saved.ledger.value, saved.roster)
    and network.members.size == now.size
  claim result.misfit() == misfit_of(saved, network, now)
    and result.notice == notice_for(saved, now)
  claim result.offers().size == network.members.size and result.term() == saved.ledger.value.term
  claim if result.fit is :fitting(ledger) {
    fits(ledger, network)
      and ledger == carry_over(saved.ledger.value, saved.roster, now, saved.notice.departed)
  }

  notice = notice_for(saved, now)
  if misfit_of(saved, network, now) is some(misfit) {
    return Opened { fit: :misfit(misfit), notice }
  }

  ledger = carry_over(saved.ledger.value, saved.roster, now, saved.notice.departed)
    else panic("nobody in these requests has gone")
  Opened { fit: :fitting(ledger), notice }
}

fn notice_for(saved: Saved, now: Roster) -> Notice {
  require has_just_the_rows_of(saved.ledger.value, saved.roster)
  claim result.has_lost_requests == saved.notice.has_lost_requests

  // No opt-out is dropped in silence, and nobody else is said to have left.
  claim every name: Text {
    was_out = saved.notice.departed.has(name) or any id, row in saved.roster {
      row.name == name and saved.ledger.value.offers[id].is_opted_out
    }

    result.departed.has(name) == (was_out and every row in now { row.name != name })
  }

  var departed = copy saved.notice.departed
  for id, row in saved.roster {
    if saved.ledger.value.offers[id].is_opted_out { departed.push(row.name) }
  }

  departed.retain(name => now.all(row => row.name != name))
  Notice { ..saved.notice, departed }
}

// Makes one of the officer's changes, which saves the page's roster too and ends the notice.
// Returns none, and doesn't try, if the requests don't fit or aren't as she was shown them.
pub fn change_if<R: Owned>(
  edit saved: Saved,
  network: Network,
  now: Roster,
  is_as_shown: pure fn(Ledger) -> Bool,
  make_change: pure fn(edit Ledger) -> R,
) -> R? {
  require has_just_the_rows_of(saved.ledger.value, saved.roster)
    and network.members.size == now.size
  claim if misfit_of(old saved, network, now) is not none { result is none }
  claim if open(old saved, network, now).fit is :fitting(ledger) {
    (result is none) == not is_as_shown(ledger)
  }

  claim if result is none { identical(saved, old saved) }

  // None of the page's changes, even one that's added later, loses a request or ends the term.
  claim saved.ledger.value.requests.size >= (old saved).ledger.value.requests.size
  claim saved.ledger.value.term == (old saved).ledger.value.term

  :fitting(before) = open(saved, network, now).fit else return none
  if not is_as_shown(before) { return none }
  var ledger = copy before
  outcome = make_change(edit ledger)

  // A press that did nothing mustn't put an old copy's roster over a newer one.
  if ledger != before { saved = Saved { ledger: Flat(ledger), roster: now } }
  some(outcome)
}

// Clears the requests, whether or not they fit, unless a later term has already begun.
pub fn start_term(edit saved: Saved, after: Int, network: Network, now: Roster) -> Bool {
  require has_just_the_rows_of(saved.ledger.value, saved.roster)
    and network.members.size == now.size
  claim result == ((old saved).ledger.value.term == after)
  claim result or identical(saved, old saved)
  claim if result {
    offers = open(old saved, network, now).offers()
    saved == Saved { ledger: Flat(Ledger(offers, term: after + 1)), roster: now }
  }

  opened = open(saved, network, now)
  if opened.term() != after { return false }
  var ledger = Ledger(opened.offers(), term: after)
  ledger.start_term()
  saved = Saved { ledger: Flat(ledger), roster: now }
  true
}
