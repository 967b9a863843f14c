// Helpers for the tests of the whole page. Those for the map are in planner/helpers.tests.
import format { Flat }
import json
import test_tabs { BrowserTab, css, open_blank_tab, open_tab }
import ./college/larkfield { current_roster, first_release_roster, fresh_ledger }
import ./rules/ledger { Ledger, Offer, Request, RequestId, Status }
import ./rules/network { MemberId }
import ./rules/roster { Roster, Row }
import ./rules/saving { Saved, read_ledger }

pub const other_tab_warning = "Another tab has changed the requests, so that wasn't done."

pub fn row_of(first_name: Str, rows: [Row] = current_roster) -> MemberId {
  rows.find_where(row => row.name.starts_with("{first_name} ")) else panic("there's no such member")
}

pub fn chain_of(first_names: [Str], rows: [Row] = current_roster) -> List<MemberId> {
  first_names.map(name => row_of(name, rows))
}

// The route that's open on the first screen.
pub fn first_chain(rows: [Row] = current_roster) -> List<MemberId> {
  chain_of(["Maya", "Poppy", "Greta", "Rafael"], rows)
}

// The first chain has been drafted, and has had so many yeses and then a no.
pub fn declined_after(yeses: RequestId) -> Ledger {
  var ledger = copy fresh_ledger
  expect ledger.draft(first_chain())
  for id in 0..yeses { ledger.agree(id) }
  ledger.decline(yeses)
  ledger
}

// What a page that's built with these rows saves for this ledger.
pub fn saved_text(ledger: Ledger, rows: [Row] = current_roster) -> Text {
  json.encode(Saved { ledger: Flat(ledger), roster: Roster.of(rows) else panic("a name repeats") })
}

// What a page that's built with these rows saves, once this work is done in a fresh browser.
pub fn saved_under(rows: [Row], work: fn(edit Ledger)) -> Text {
  var ledger = Ledger(rows.map(row => row.offer))
  work(edit ledger)
  saved_text(ledger, rows)
}

// An open page takes this for another tab's change, which it may not have heard of yet.
pub fn save_in(tab: BrowserTab, ledger: Ledger, is_heard: Bool = true) {
  tab.store(:local, "ledger", saved_text(ledger), is_heard: is_heard)
}

// The ledger that a tab's browser has saved.
pub fn ledger_in(tab: BrowserTab) -> Ledger {
  text = tab.stored(:local, "ledger") else panic("it has saved")
  read_ledger(text, first_release_roster)?.ledger.value else panic("it can be read")
}

// Opens the page in a browser that has saved this text.
pub fn open_with(text: Str, at: Str = "/people/maya-okafor") -> BrowserTab {
  tab = open_blank_tab()
  tab.store(:local, "ledger", text)
  tab.visit(at)
  tab
}

pub fn open_requests(ledger: Ledger) -> BrowserTab {
  open_with(saved_text(ledger), at: "/requests")
}

// The first release saved no roster and no term, so this text means the rows of first_members.csv.
pub fn first_release_text(offers: [Offer], requests: [Request]) -> Text {
  "\{\"offers\":{json.encode(offers)},\"requests\":{json.encode(requests)}}"
}

// Opens the requests of a browser in which the first release drafted the first chain once for each
// row of statuses. That release allowed twins, and let a favor that was done be canceled.
pub fn open_first_release_requests(introductions: [[Status; 3]]) -> BrowserTab {
  chain = first_chain(first_release_roster)
  var requests = List<Request>()
  for statuses in introductions {
    (introduction, seeker, target) = (requests.size, chain[0], chain[3])
    for at, status in statuses {
      (sender, helper) = (chain[at], chain[at + 1])
      requests.push(Request { introduction, seeker, target, sender, helper, status })
    }
  }

  open_with(
    first_release_text(first_release_roster.map(row => row.offer), requests),
    at: "/requests",
  )
}

pub fn record_no(tab: BrowserTab, name: Str) {
  tab.click("{name} said no")
  tab.click("Record the no")
}

// The first chain has been drafted on the page, and Poppy has said yes and Greta no.
pub fn after_gretas_no() -> BrowserTab {
  tab = open_tab("/")
  for label in ["Draft 3 requests", "Poppy said yes"] { tab.click(label) }
  record_no(tab, "Greta")
  tab
}

// Goes to someone's profile, and presses each of these in turn.
pub fn press_on_profile(tab: BrowserTab, slug: Str, labels: [Str]) {
  tab.visit("/people/{slug}")
  for label in labels { tab.click(label) }
}

// What each of these helpers has left, as Requests shows it. Anyone who isn't listed has "all".
pub fn left_on_requests(tab: BrowserTab, first_names: [Str]) -> List<Text> {
  (helpers, left) = (tab.texts(css(".workload .name")), tab.texts(css(".workload .allowance")))
  first_names.map(name => match helpers.find_where(helper => helper.starts_with("{name} ")) {
    some(at) => left[at]
    none => "all"
  })
}

// Goes to someone's profile, and reads what they have left.
pub fn left_on_profile(tab: BrowserTab, slug: Str) -> Text {
  tab.visit("/people/{slug}")
  tab.texts(css(".offer .allowance"))[0]
}

// Each route's names and score.
pub fn routes_on(tab: BrowserTab) -> List<Text> {
  scores = tab.texts(css(".score b"))
  List.filled_by(scores.size, at => "{tab.texts(css(".names"))[at]} {scores[at]}")
}
