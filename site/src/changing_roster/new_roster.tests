// The page under test has the new roster here, and what it finds was saved under an earlier one.
import test_tabs { BrowserTab, css, open_tab }
import ../college/larkfield { alumni, current_roster, first_release_roster }
import ../helpers { chain_of, left_on_profile, open_with, row_of, saved_under }
import ../rules/ledger { Offer }
import ../rules/opening
import ../rules/roster { Roster, Row }
import ../rules/saving { read_ledger }

with test_tabs

fn helping_maya_under(rows: [Row]) -> Text {
  saved_under(rows, it => {
    it.set_opted_out(row_of("Poppy", rows), true)
    expect it.set_allowance(row_of("Ingrid", rows), 3)
    expect it.draft(chain_of(["Maya", "Jonah", "Zadie", "Dev"], rows))
    it.agree(0)
  })
}

fn with_name(name: Str, in_place_of: Str) -> List<Row> {
  current_roster.map(row => if row.name == in_place_of { Row { ..row, name } } else { row })
}

test "reordering, adding and removing rows keeps everyone else's offers and requests" {
  tab = open_with(helping_maya_under(with_name("Ada Oldman", "Stellan Berg").reversed()))
  expect tab.count(css(".alert")) == 0
  expect ["poppy-lang", "omar-siddiqui", "ingrid-vance", "stellan-berg"].map(
    slug => left_on_profile(tab, slug)
  ) == ["Opted out", "2 of 2 left", "3 of 3 left", "1 of 1 left"]
  tab.click("Requests 2")
  expect tab.texts(css(".letter .name")) == ["Jonah Whitfield", "Zadie Brooks", "Dev Malhotra"]
  expect tab.texts(css(".letter .eyebrow"))[..2] == ["1. Agreed", "2. Ready to send"]

  tab.click("Cancel the request to Zadie")
  expect tab.texts(css(".workload .name")) == ["Jonah Whitfield", "Dev Malhotra"]
  expect left_on_profile(tab, "zadie-brooks") == "2 of 2 left"
}

test "if a request names someone who has left, a new term keeps the opt-outs and allowances" {
  text = helping_maya_under(with_name("Zadie Former", "Zadie Brooks"))
  tab = open_with(text, at: "/requests")
  expect tab.count(css(".alert")) == 1 and tab.has_text(css(".alert"), "Zadie Former")
  expect tab.stored(:local, "ledger") == text
  for label in ["Start a new term", "Clear and start"] { tab.click(label) }
  expect tab.is_visible("Nobody has been asked for anything yet") and tab.count(css(".alert")) == 0
  expect left_on_profile(tab, "poppy-lang") == "Opted out"
    and left_on_profile(tab, "ingrid-vance") == "3 of 3 left"
}

test "a renamed member is new, and a notice names the one who had opted out until the next change" {
  tab = open_with(helping_maya_under(with_name("Poppy Reyes", "Poppy Lang")))
  expect left_on_profile(tab, "poppy-lang") == "3 of 3 left"
  tab.visit("/requests")
  expect tab.count(css(".alert")) == 1 and tab.has_text(css(".alert"), "Poppy Reyes had opted out")
  expect tab.texts(css(".stage")) == ["Under way"]
  tab.click("Zadie said yes")
  expect tab.count(css(".alert")) == 0
}

// Judith is marked in today's file, and wasn't in the one that Maya's route was drafted under.
fn open_with_new_mark() -> BrowserTab {
  rows = current_roster.map(row => Row { ..row, offer: Offer { allowance: row.offer.allowance } })
  chain = chain_of(["Maya", "Poppy", "Nell", "Judith", "Hana"], rows)
  open_with(saved_under(rows, it => { expect it.draft(chain) }), at: "/requests")
}

test "a new mark in the file acts as an opt-out, and opting back in lasts" {
  tab = open_with_new_mark()
  expect tab.texts(css(".letter .eyebrow"))
    == ["1. On hold", "2. On hold", "3. Canceled", "4. Canceled"]
  expect left_on_profile(tab, "hana-petrov") == "2 of 2 left"
    and left_on_profile(tab, "judith-ashby") == "Opted out"
  tab.click("Opt Judith back in")
  expect left_on_profile(tab, "judith-ashby") == "2 of 2 left"
}

test "a mark lasts once a change has been made, even if it's then taken out of the file" {
  tab = open_with_new_mark()
  tab.click("Cancel the request to Poppy")
  text = tab.stored(:local, "ledger") else panic("it was saved")
  unmarked: Roster = current_roster.map(row => Row { ..row, offer: Offer { allowance: 6 } })
  later =
    read_ledger(text, first_release_roster).map(saved => opening.open(saved, alumni, unmarked))
  expect later?.offers()[row_of("Judith", unmarked)] == Offer { allowance: 2, is_opted_out: true }
}

test "opening the page saves nothing" {
  expect open_tab("/groups").stored(:local, "ledger") is none
  text = helping_maya_under(current_roster)
  expect open_with(" {text}").stored(:local, "ledger") == " {text}"
}
