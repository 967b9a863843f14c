// The page under test is an old copy here, and what it finds was saved under a later roster.
import test_tabs { BrowserTab }
import ./college/larkfield { current_roster }
import ./helpers { chain_in, open_with, row_in, saved_under }
import ./rules/ledger { Offer }
import ./rules/roster { Row }

with test_tabs

const with_ada: List<Row> =
  current_roster + [Row { name: "Ada Quill", offer: Offer { allowance: 2 } }]

// Greta has said no for Maya, and Ada's introduction is under way.
fn helping_ada() -> Text {
  saved_under(with_ada, it => {
    expect it.draft(chain_in(with_ada, ["Maya", "Poppy", "Greta", "Rafael"]))
    it.agree(0)
    it.decline(1)
    expect it.draft(chain_in(with_ada, ["Ada", "Maya", "Poppy", "Eli"]))
  })
}

fn browse(text: Str) -> BrowserTab {
  tab = open_with(text, at: "/")
  for label in ["People", "Amara Diallo", "Groups", "Routes"] { tab.click(label) }
  tab.visit("/requests")
  tab
}

test "an old copy doesn't erase a term in which a new graduate has a route" {
  expect browse(helping_ada()).stored(:local, "ledger") == helping_ada()
}

test "an old copy doesn't reset a new member's allowance" {
  text = saved_under(with_ada, it => { expect it.set_allowance(row_in(with_ada, "Ada"), 0) })
  expect browse(text).stored(:local, "ledger") == text
}

test "an old copy doesn't save a mark that has since been taken out of the file" {
  rows = current_roster.map(row => if row.name == "Judith Ashby" {
    Row { ..row, offer: Offer { allowance: 2 } }
  } else {
    row
  })

  text = saved_under(rows, it => {
    expect it.draft(chain_in(rows, ["Maya", "Poppy", "Hugo", "Stellan", "Judith"]))
    it.agree(0)
  })

  expect browse(text).stored(:local, "ledger") == text
}
