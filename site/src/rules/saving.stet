// Reads a ledger back from the text that it was saved as. Today's roster has no say in that, so no
// edit to it can make a text unreadable.
import format { Flat }
import json { Json }
import unicode
import ./ledger { Ledger, Offer }
import ./roster { Roster, find }

// What the officer is told until her next change. `departed` has those who had opted out and have
// left the roster.
pub data Notice is Json { has_lost_requests: Bool = false, departed: List<Text> = [] }

// A ledger knows members by their rows, so it's saved with the roster that has those rows.
pub data Saved { ledger: Flat<Ledger>, roster: Roster, notice: Notice = Notice {} }

pub Saved is Json {
  is_saved = true
  removed = ["is_carried_over"]
}

// All that's saved but the requests. The first release saved no roster.
data Heading {
  offers: List<Offer>,
  term: Int = 0,
  roster: Roster? = none,
  notice: Notice = Notice {},
}

Heading is Json { is_saved = true }

// The ledger has an offer for each row, and its requests name nobody else.
pub fn has_just_the_rows_of(ledger: Ledger, roster: Roster) -> Bool {
  claim result
    == (ledger.offers.size == roster.size and every request in ledger.requests {
      max(max(request.seeker, request.target), max(request.sender, request.helper)) < roster.size
    })

  ledger.offers.size == roster.size and ledger.requests.all(request => {
    [request.seeker, request.target, request.sender, request.helper].all(id => id < roster.size)
  })
}

// An earlier release kept any spaces around a name. If one made it take someone who had opted out
// for a new member, its notice may still have them, and then they're opted out again. A name keeps
// its spaces only if that's all that tells it from another row's.
fn trimmed(saved: Saved) -> Saved {
  require has_just_the_rows_of(saved.ledger.value, saved.roster)
  spec was = saved.ledger.value
  spec now = result.ledger.value
  claim has_just_the_rows_of(now, result.roster)
    and now.requests.size == was.requests.size
    and now.term == was.term
  claim result.notice.has_lost_requests == saved.notice.has_lost_requests
  claim result.roster.size == saved.roster.size and every id, row in saved.roster {
    (result.roster[id].name == row.name or result.roster[id].name == unicode.trim(row.name))
      and result.roster[id].offer == row.offer
      and now.offers[id].allowance == was.offers[id].allowance
      and now.offers[id].is_opted_out
        == (was.offers[id].is_opted_out
          or any name in saved.notice.departed { unicode.trim(name) == result.roster[id].name })
  }

  claim if saved.notice.departed.is_empty() { now == was }

  var ledger = copy saved.ledger.value, roster = copy saved.roster
  departed = saved.notice.departed.map(name => Text(unicode.trim(name)))
  for id, row in saved.roster {
    name = unicode.trim(row.name)
    if name != row.name and find(roster, name) is none { roster[id].name = name }
    if departed.has(roster[id].name) { ledger.set_opted_out(id, true) }
  }

  notice = Notice { ..saved.notice, departed: departed.filter(name => find(roster, name) is none) }
  Saved { ledger: Flat(ledger), roster, notice }
}

// Reading a Ledger tests its own claims. `first` is the first release's roster.
pub fn read_ledger(text: Str, first: Roster) -> Saved? {
  // Requests that can be read are never dropped.
  claim if json.try_decode<Heading>(text) is some(heading)
      and json.try_decode<Ledger>(text) is some(decoded)
      and has_just_the_rows_of(decoded, heading.roster else first) {
    roster = heading.roster else first
    result == trimmed(Saved { ledger: Flat(decoded), roster, notice: heading.notice })
      and result?.ledger.value.requests.size == decoded.requests.size
  } else {
    result is none
  }

  heading = try json.try_decode<Heading>(text)
  (ledger, roster) = (try json.try_decode<Ledger>(text), heading.roster else first)
  if not has_just_the_rows_of(ledger, roster) { return none }
  trimmed(Saved { ledger: Flat(ledger), roster, notice: heading.notice })
}

// Reads just the opt-outs and allowances, as a new term would keep them. It never looks at the
// requests, so a fault in one of those can't opt anyone back in.
pub fn read_offers(text: Str, first: Roster) -> Saved? {
  claim if json.try_decode<Heading>(text) is some(heading)
      and heading.offers.size == (heading.roster else first).size
      and heading.term.checked_add(1) is some(term) {
    result == trimmed(Saved {
      ledger: Flat(Ledger(heading.offers, term: term)),
      roster: heading.roster else first,
      notice: Notice { ..heading.notice, has_lost_requests: true },
    })
  } else {
    result is none
  }

  heading = try json.try_decode<Heading>(text)
  ledger = Ledger(heading.offers, term: try heading.term.checked_add(1))
  roster = heading.roster else first
  if not has_just_the_rows_of(ledger, roster) { return none }
  notice = Notice { ..heading.notice, has_lost_requests: true }
  trimmed(Saved { ledger: Flat(ledger), roster, notice })
}
