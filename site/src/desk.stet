// The alumni officer's desk, which holds all that the page remembers.
import storage
import ./college/larkfield { alumni, opening_ledger }
import ./planner/wishes { read_wish, usual_go_betweens }
import ./rules/ledger { Ledger, RequestId }
import ./rules/network { MemberId }
import ./rules/routes { Wish }
import ./rules/saving { read_ledger, read_offers }

const saved_key = "ledger"

// The first slot is never written. It reads the same text as the second, and stands in for it if
// the requests can't be read.
live saved_offers = storage.slot(saved_key, opening_ledger, from_text: read_saved_offers)
live saved = storage.slot(saved_key, @saved_offers.value, from_text: read_saved)

pub live ledger = @saved.value
pub live has_lost_requests = @saved.is_unreadable
pub live has_lost_offers = @saved_offers.is_unreadable

// The wish that the officer last looked at, so that browsing can lead back to it.
pub var last_wish = read_wish("", "", usual_go_betweens)

// The limit on go-betweens that she last chose, which links to the planner carry.
pub var last_limit = usual_go_betweens

pub fn choose_limit(go_betweens: Int) { @last_limit = go_betweens }

pub fn remember(wish: Wish) {
  @last_wish = wish

  // An address can choose a limit too. One that gives none has the usual limit, which is no choice.
  go_betweens = Int(wish.max_hops) - 1
  if go_betweens != usual_go_betweens { choose_limit(go_betweens) }
}

fn read_saved(text: Str) -> Ledger? { read_ledger(text, alumni) }

fn read_saved_offers(text: Str) -> Ledger? { read_offers(text, alumni) }

pub fn draft(chain: [MemberId]) -> Bool { @saved.change(it => it.draft(chain)) }

pub fn agree(id: RequestId) { @saved.change(it => it.agree(id)) }

pub fn cancel(id: RequestId) { @saved.change(it => it.cancel(id)) }

pub fn restore(id: RequestId) -> Bool { @saved.change(it => it.restore(id)) }

pub fn call_off(introduction: Int) { @saved.change(it => it.call_off(introduction)) }

pub fn set_opted_out(member: MemberId, is_opted_out: Bool) {
  @saved.change(it => it.set_opted_out(member, is_opted_out))
}

pub fn adjust_allowance(member: MemberId, change: Int) {
  _ = @saved.change(it => it.set_allowance(member, it.offers[member].allowance + change))
}

pub fn start_term() { @saved.change(it => it.start_term()) }
