// The tests in this folder save under one roster and open under another. Those that need the page
// itself to be built with another roster are the scripts in test/.
import random
import ../college/larkfield { alumni, current_roster, first_release_roster }
import ../helpers { saved_text }
import ../rules/ledger { Ledger, Offer, Status }
import ../rules/network { Member, Network }
import ../rules/opening { Opened, open }
import ../rules/roster { Roster, Row }
import ../rules/routes { Wish, find_routes }
import ../rules/saving { read_ledger }

// A row of members.csv, once it has been read.
pub data Entry { member: Member, offer: Offer }

pub const todays_entries =
  alumni.ids().map(id => Entry { member: alumni.members[id], offer: current_roster[id].offer })

pub fn Entry.renamed(self, name: Str) -> Entry {
  Entry { ..self, member: Member { ..@member, name } }
}

pub fn roster_from(entries: [Entry]) -> Roster {
  Roster.of(entries.map(entry => Row { name: entry.member.name, offer: entry.offer }))
    else panic("a name repeats")
}

pub fn network_from(entries: [Entry]) -> Network { Network(entries.map(entry => entry.member)) }

// What a page that's built with these entries makes of a saved text.
pub fn opened(text: Str, entries: [Entry]) -> Opened {
  saved = read_ledger(text, first_release_roster) else panic("it can be read")
  open(saved, network_from(entries), roster_from(entries))
}

// What a browser that saved a ledger under one members.csv makes of it under another.
pub fn reopened(ledger: Ledger, was: [Entry], now: [Entry]) -> Ledger {
  opened(saved_text(ledger, roster_from(was)), now).ledger() else panic("the requests fit")
}

pub data NamedRequest { seeker: Text, target: Text, sender: Text, helper: Text, status: Status }

pub fn by_name(ledger: Ledger, rows: [Row]) -> List<NamedRequest> {
  ledger.requests.map(request => NamedRequest {
    seeker: rows[request.seeker].name,
    target: rows[request.target].name,
    sender: rows[request.sender].name,
    helper: rows[request.helper].name,
    status: request.status,
  })
}

// The officer changes some offers, and takes a few introductions part of the way.
pub fn work_on(edit ledger: Ledger, network: Network, edit rng: random.Rng) {
  count = network.members.size
  for _ in 0..10 {
    _ = ledger.set_allowance(rng.below(count), rng.below(7))
    ledger.set_opted_out(rng.below(count), rng.below(2) == 0)
  }

  for _ in 0..3 {
    wish = Wish { seeker: rng.below(count), goal: :person(rng.below(count)), max_go_betweens: 3 }
    first = ledger.requests.size
    route = find_routes(network, ledger, wish).first() else continue
    expect ledger.draft(route.chain)
    if rng.below(2) == 0 { ledger.agree(first) }
    if rng.below(4) == 0 { ledger.cancel(ledger.requests.size - 1) }
  }
}

// A spreadsheet can leave any of these at either end of a cell.
pub fn padded(text: Str, edit rng: random.Rng) -> Text {
  spaces = ["", " ", "  ", "\t", "\u{a0}"]
  "{spaces[rng.below(spaces.size)]}{text}{spaces[rng.below(spaces.size)]}"
}
