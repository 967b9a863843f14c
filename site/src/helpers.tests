import format { Flat }
import json
import test_tabs { BrowserTab, css, open_blank_tab }
import ./college/larkfield { current_roster, first_roster, opening_ledger }
import ./rules/ledger { Ledger, Request, RequestId, Status }
import ./rules/network { MemberId }
import ./rules/roster { Roster, Row }
import ./rules/saving { Saved }

// Maya, Poppy, Greta and Rafael.
const first_route: List<MemberId> = [0, 64, 66, 13]

// Opens the requests of a browser in which the first release drafted the first route once for each
// row of statuses. That release allowed twins, and let a favor that was done be canceled.
pub fn open_old_requests(introductions: [[Status; 3]]) -> BrowserTab {
  var requests = List<Request>()
  for statuses in introductions {
    introduction = requests.size
    for at, status in statuses {
      (sender, helper) = (first_route[at], first_route[at + 1])
      requests.push(Request { introduction, seeker: 0, target: 13, sender, helper, status })
    }
  }

  tab = open_blank_tab()
  offers = json.encode(first_roster.map(row => row.offer))
  tab.store(:local, "ledger", "\{\"offers\":{offers},\"requests\":{json.encode(requests)}}")
  tab.visit("/requests")
  tab
}

// An open page hears this as another tab's change.
pub fn save_in(tab: BrowserTab, ledger: Ledger) {
  tab.store(:local, "ledger", json.encode(Saved { ledger: Flat(ledger), roster: current_roster }))
}

// Opens the requests of a browser that has saved this ledger.
pub fn open_requests(ledger: Ledger) -> BrowserTab {
  tab = open_blank_tab()
  save_in(tab, ledger)
  tab.visit("/requests")
  tab
}

// The first route has been drafted, and has had so many yeses and then a no.
pub fn declined_after(yeses: RequestId) -> Ledger {
  var ledger = copy opening_ledger
  expect ledger.draft(first_route)
  for id in 0..yeses { ledger.agree(id) }
  ledger.decline(yeses)
  ledger
}

pub fn record_no(tab: BrowserTab, name: Str) {
  tab.click("{name} said no")
  tab.click("Record the no")
}

// What each of these helpers has left, as the requests screen shows it.
pub fn left_of(tab: BrowserTab, names: [Str]) -> List<Text> {
  (helpers, left) = (tab.texts(css(".workload .name")), tab.texts(css(".workload .allowance")))
  names.map(name => match helpers.find_where(helper => helper.starts_with("{name} ")) {
    some(at) => left[at]
    none => "all"
  })
}

// Each route's names and score.
pub fn routes_on(tab: BrowserTab) -> List<Text> {
  scores = tab.texts(css(".score b"))
  List.filled_by(scores.size, at => "{tab.texts(css(".names"))[at]} {scores[at]}")
}

pub fn open_with(text: Str, at: Str = "/people/maya-okafor") -> BrowserTab {
  tab = open_blank_tab()
  tab.store(:local, "ledger", text)
  tab.visit(at)
  tab
}

// The page is built with today's members.csv, so these tests save under an earlier one.
pub fn saved_under(rows: [Row], work: fn(edit Ledger)) -> Text {
  var earlier = Ledger(rows.map(row => row.offer))
  work(edit earlier)
  json.encode(Saved { ledger: Flat(earlier), roster: Roster.of(rows) else panic("a name repeats") })
}

pub fn row_in(rows: [Row], first_name: Str) -> MemberId {
  rows.find_where(row => row.name.starts_with("{first_name} ")) else panic("there's no such member")
}

pub fn left_for(tab: BrowserTab, slug: Str) -> Text {
  tab.visit("/people/{slug}")
  tab.texts(css(".offer .allowance"))[0]
}

pub fn chain_in(rows: [Row], first_names: [Str]) -> List<MemberId> {
  first_names.map(name => row_in(rows, name))
}
