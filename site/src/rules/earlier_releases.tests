import random
import test_tabs { css }
import ../changing_roster/rosters { by_name, opened, padded, roster_from, todays_entries, work_on }
import ../college/larkfield { alumni, current_roster, first_release_roster, fresh_ledger }
import ../helpers {
  chain_of, first_chain, first_release_text, left_on_profile, open_with, row_of, saved_text,
}
import ./ledger { Ledger, Offer }
import ./opening { Opened }
import ./roster { Row }
import ./saving { Notice }

test "what the first release saved means its own rows, whatever the file has now" {
  var ledger = Ledger(first_release_roster.map(row => row.offer))
  ledger.set_opted_out(row_of("Poppy", first_release_roster), true)
  expect ledger.set_allowance(row_of("Ingrid", first_release_roster), 3)
  expect ledger.draft(chain_of(["Maya", "Jonah", "Zadie", "Dev"], first_release_roster))
  ledger.agree(0)

  var entries = todays_entries.reversed().filter(entry => entry.member.name != "Stellan Berg")
  entries.insert(9, entries[9].renamed("Ada Newman"))
  saved = opened(first_release_text(ledger.offers, ledger.requests), entries)
  (after, rows) = (saved.ledger, roster_from(entries))
  expect saved.notice == Notice {} and after.is_opted_out(row_of("Poppy", rows))
  expect after.offers[row_of("Omar", rows)] == Offer { allowance: 2 }
  expect after.offers[row_of("Ingrid", rows)] == Offer { allowance: 3 }
  expect by_name(after, rows).map(request => "{request.helper} {request.status.name}")
    == ["Jonah Whitfield agreed", "Zadie Brooks waiting", "Dev Malhotra waiting"]
}

test "the first release's offers are kept when its requests can't be read, or are said to be lost"
    with test_tabs {
  var first = Ledger(first_release_roster.map(row => row.offer))
  expect first.draft(first_chain(first_release_roster))
  first.set_opted_out(row_of("Hugo", first_release_roster), true)
  text = first_release_text(first.offers, first.requests)

  tab = open_with(text.replace("waiting", "lost"))
  expect tab.has_text(css(".alert"), "Opt-outs and allowances have been kept.")
  expect left_on_profile(tab, "hugo-delacroix") == "Opted out"

  other = open_with(text.replace(`}],"requests"`, `},{"allowance":1}],"requests"`))
  expect other.has_text(css(".alert"), "opt-outs and allowances that you had set are lost")
}

test "spaces at either end of the names that an earlier release saved don't count" {
  var rng = random.new(each(1, 2, 3)), ledger = copy fresh_ledger
  var rows: List<Row> = copy current_roster
  work_on(edit ledger, alumni, edit rng)
  for edit row in rows { row.name = padded(row.name, edit rng) }
  text = saved_text(ledger, rows)
  expect opened(text, todays_entries) == Opened { ledger, notice: Notice {}, misfit: none }
}
