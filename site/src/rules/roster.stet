// Carries a ledger over from one year's roster to the next. Members are known by their full names.
import json { Json }
import ./ledger { Ledger, Offer, Request }
import ./network { MemberId }

// A member, and what the file says that they offer.
pub data Row is Json { name: Text, offer: Offer }

pub type Roster = List<Row>
  where every later in 0..it.size {
    every earlier in 0..later { it[earlier].name != it[later].name }
  }

pub fn find(roster: [Row], name: Str) -> MemberId? { roster.find_where(row => row.name == name) }

// The file marks this member as opted out, and had them without the mark before.
fn is_newly_marked(row: Row, was: Roster) -> Bool {
  claim result
    == (row.offer.is_opted_out
      and any before in was { before.name == row.name and not before.offer.is_opted_out })

  row.offer.is_opted_out and find(was, row.name) is some(id) and not was[id].offer.is_opted_out
}

spec fn is_still_there(member: MemberId, was: Roster, now: Roster) -> Bool {
  member < was.size and any row in now { row.name == was[member].name }
}

spec fn has_same_people(before: Request, was: Roster, after: Request, now: Roster) -> Bool {
  after.introduction == before.introduction
    and after.is_follow_up == before.is_follow_up
    and now[after.seeker].name == was[before.seeker].name
    and now[after.target].name == was[before.target].name
    and now[after.sender].name == was[before.sender].name
    and now[after.helper].name == was[before.helper].name
}

// Returns none if a request names someone who has left. `departed` has those who left earlier while
// they were opted out, and who still are if they've come back.
pub fn carry_over(ledger: Ledger, was: Roster, now: Roster, departed: [Text]) -> Ledger? {
  require ledger.offers.size == was.size
  claim (result is not none) == every request in ledger.requests {
    is_still_there(request.seeker, was, now)
      and is_still_there(request.target, was, now)
      and is_still_there(request.sender, was, now)
      and is_still_there(request.helper, was, now)
  }

  claim if result is some(carried) {
    carried.offers.size == now.size
      and carried.requests.size == ledger.requests.size
      and carried.term == ledger.term
  }

  // A name keeps its allowance and its opt-out, and only a new mark in the file adds an opt-out.
  claim if result is some(carried) {
    every id, row in now {
      every at, before in was {
        if before.name == row.name {
          carried.offers[id].allowance == ledger.offers[at].allowance
            and carried.offers[id].is_opted_out
              == (ledger.offers[at].is_opted_out
                or (row.offer.is_opted_out and not before.offer.is_opted_out))
        }
      }
    }
  }

  // A new name starts as the file says, so it gets nobody else's opt-out.
  claim if result is some(carried) {
    every id, row in now {
      if every before in was { before.name != row.name } {
        carried.offers[id].allowance == row.offer.allowance
          and carried.offers[id].is_opted_out == (row.offer.is_opted_out or departed.has(row.name))
      }
    }
  }

  // Each request is between the same people, so canceling it refunds the one whom it drew on.
  claim if result is some(carried) {
    every id, before in ledger.requests { has_same_people(before, was, carried.requests[id], now) }
  }

  // A new mark cancels what the officer's own opt-out would, and nothing else changes a status.
  claim if result is some(carried) {
    every id, before in ledger.requests {
      as_it_was = Request { ..carried.requests[id], status: before.status }
      is_canceled = any member in 0..now.size {
        is_newly_marked(now[member], was) and as_it_was.waits_on(member)
      }

      carried.requests[id].status == if is_canceled { :canceled } else { before.status }
    }
  }

  sources = now.map(row => find(was, row.name))
  starting_offers = now.map(row => Offer {
    ..row.offer,
    is_opted_out: row.offer.is_opted_out or departed.has(row.name),
  })

  var carried = try ledger.renumbered(sources, starting_offers)
  spec moved = carried
  for id, row in now {
    invariant carried.offers.size == now.size and every at, offer in moved.offers {
      is_marked = at < id and is_newly_marked(now[at], was)
      carried.offers[at] == Offer { ..offer, is_opted_out: offer.is_opted_out or is_marked }
    }

    if is_newly_marked(row, was) { carried.set_opted_out(id, true) }
  }

  carried
}
