// The page under test is an old copy here, and what it finds was saved under a later roster.
import random
import test_tabs { BrowserTab, css }
import ./college/larkfield { current_roster }
import ./helpers { chain_in, open_with, row_in, saved_under }
import ./rules/ledger { Offer }
import ./rules/roster { Row }

with test_tabs

const with_ada: List<Row> =
  current_roster + [Row { name: "Ada Quill", offer: Offer { allowance: 2 } }]

// Greta has said no for Maya, and Ada's introduction is under way.
fn helping_ada() -> Text {
  saved_under(with_ada, it => {
    expect it.draft(chain_in(with_ada, ["Maya", "Poppy", "Greta", "Rafael"]))
    it.agree(0)
    it.decline(1)
    expect it.draft(chain_in(with_ada, ["Ada", "Maya", "Poppy", "Eli"]))
  })
}

fn browse(text: Str) -> BrowserTab {
  tab = open_with(text, at: "/")
  for label in ["People", "Amara Diallo", "Groups", "Routes"] { tab.click(label) }
  tab.visit("/requests")
  tab
}

test "an old copy doesn't erase a term in which a new graduate has a route" {
  expect browse(helping_ada()).stored(:local, "ledger") == helping_ada()
}

test "an old copy doesn't reset a new member's allowance" {
  text = saved_under(with_ada, it => { expect it.set_allowance(row_in(with_ada, "Ada"), 0) })
  expect browse(text).stored(:local, "ledger") == text
}

test "an old copy doesn't save a mark that has since been taken out of the file" {
  rows = current_roster.map(row => if row.name == "Judith Ashby" {
    Row { ..row, offer: Offer { allowance: 2 } }
  } else {
    row
  })

  text = saved_under(rows, it => {
    expect it.draft(chain_in(rows, ["Maya", "Poppy", "Hugo", "Stellan", "Judith"]))
    it.agree(0)
  })

  expect browse(text).stored(:local, "ledger") == text
}

// Another year's file, in which a few rows have come, gone, moved or had their mark changed.
fn any_roster(edit rng: random.Rng) -> List<Row> {
  var rows = List<Row>()
  for row in current_roster {
    match rng.below(40) {
      0 => {}
      1 => rows.extend([row, Row { ..row, name: "{row.name} Jr." }])
      2..=5 => rows.push(Row {
        ..row,
        offer: Offer { ..row.offer, is_opted_out: not row.offer.is_opted_out },
      })
      else => rows.push(row)
    }
  }

  if rng.below(2) == 0 { rng.shuffle(edit rows) }
  rows
}

// Its requests may name anyone in that file, and be between people who have no tie today.
fn any_saved_text(seed: u64) -> Text {
  var rng = random.new(seed)
  rows = any_roster(edit rng)
  saved_under(rows, it => {
    for _ in 0..20 {
      _ = it.set_allowance(rng.below(rows.size), rng.below(7))
      it.set_opted_out(rng.below(rows.size), rng.below(2) == 0)
    }

    for _ in 0..rng.below(3) { _ = it.draft([rng.below(rows.size), rng.below(rows.size)]) }
  })
}

test "whatever was saved, and under whatever roster, opening and browsing write nothing" {
  set_time_limit(120s)
  whole = any_saved_text(u64(each(0..8)))
  text = each(whole, whole.replace(`"requests":[`, `"requests":[0`))
  tab = open_with(text, at: "/groups/crew")
  for label in ["Maya Okafor", "Routes", "People", "Groups", "How ties are judged", "Got it"] {
    tab.click(label)
  }

  tab.visit("/requests")
  expect tab.stored_keys(:local) == ["ledger"] and tab.stored(:local, "ledger") == text
}

test "a press that does nothing in an old copy doesn't save its roster" {
  shown = saved_under(with_ada, it => {
    expect it.draft(chain_in(with_ada, ["Maya", "Poppy", "Greta", "Rafael"]))
  })

  tab = open_with(shown, at: "/requests")
  newest = saved_under(with_ada, it => {
    it.start_term()
    expect it.set_allowance(row_in(with_ada, "Ada"), 0)
  })

  tab.store(:local, "ledger", newest, is_heard: false)
  tab.click("Poppy said yes")
  expect tab.stored(:local, "ledger") == newest and tab.count(css(".letter")) == 0
}
