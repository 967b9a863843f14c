// What the page saves, and how that's read back. Today's roster has no say in reading it, so no
// edit to the roster can make a text unreadable.
import format { Flat }
import json { Json }
import unicode
import ./ledger { Ledger, Offer }
import ./roster { Roster, find }

part earlier_releases

// What the officer is told until her next change. `departed` has those who had opted out and have
// left the roster.
pub data Notice is Json { has_lost_requests: Bool = false, departed: List<Text> = [] }

// A ledger knows members by their rows, so it's saved with the roster that has those rows.
//
// Every change ends the notice, so `notice` is always saved empty. It's here because reading can
// fill it: `read_offers` says that the requests were lost, and an earlier release may have saved
// one.
pub data Saved { ledger: Flat<Ledger>, roster: Roster, notice: Notice = Notice {} }

pub Saved is Json {
  is_saved = true
  removed = ["is_carried_over"]
}

// All that's saved but the requests. Only an earlier release's text needs the defaults.
data Heading {
  offers: List<Offer>,
  term: Int = 0,
  roster: Roster? = none,
  notice: Notice = Notice {},
}

Heading is Json { is_saved = true }

// The ledger has an offer for each row, and its requests name nobody else.
pub fn has_just_the_rows_of(ledger: Ledger, roster: Roster) -> Bool {
  claim result
    == (ledger.offers.size == roster.size and every request in ledger.requests {
      max(max(request.seeker, request.target), max(request.sender, request.helper)) < roster.size
    })

  ledger.offers.size == roster.size and ledger.requests.all(request => {
    [request.seeker, request.target, request.sender, request.helper].all(id => id < roster.size)
  })
}

// Reading a Ledger tests its own claims. `first` stands in for the roster that the first release
// didn't save.
pub fn read_ledger(text: Str, first: Roster) -> Saved? {
  // Requests that can be read are never dropped.
  claim if json.try_decode<Heading>(text) is some(heading)
      and json.try_decode<Ledger>(text) is some(decoded)
      and has_just_the_rows_of(decoded, heading.roster else first) {
    roster = heading.roster else first
    result == upgraded(Saved { ledger: Flat(decoded), roster, notice: heading.notice })
      and result?.ledger.value.requests.size == decoded.requests.size
  } else {
    result is none
  }

  heading = try json.try_decode<Heading>(text)
  (ledger, roster) = (try json.try_decode<Ledger>(text), heading.roster else first)
  if not has_just_the_rows_of(ledger, roster) { return none }
  upgraded(Saved { ledger: Flat(ledger), roster, notice: heading.notice })
}

// Reads just the opt-outs and allowances, as a new term would keep them. It never looks at the
// requests, so a fault in one of those can't opt anyone back in.
pub fn read_offers(text: Str, first: Roster) -> Saved? {
  claim if json.try_decode<Heading>(text) is some(heading)
      and heading.offers.size == (heading.roster else first).size
      and heading.term.checked_add(1) is some(term) {
    result == upgraded(Saved {
      ledger: Flat(Ledger(heading.offers, term: term)),
      roster: heading.roster else first,
      notice: Notice { ..heading.notice, has_lost_requests: true },
    })
  } else {
    result is none
  }

  heading = try json.try_decode<Heading>(text)
  ledger = Ledger(heading.offers, term: try heading.term.checked_add(1))
  roster = heading.roster else first
  if not has_just_the_rows_of(ledger, roster) { return none }
  notice = Notice { ..heading.notice, has_lost_requests: true }
  upgraded(Saved { ledger: Flat(ledger), roster, notice })
}
