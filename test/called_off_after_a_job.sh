#!/bin/sh
. test/support/roster.sh

sed 's/^Wren Calloway,2025,law,,/Wren Calloway,2025,law,Paralegal,/' "$today" > "$members"

run_tests <<'END'
import test_tabs { BrowserTab, css }
import ./college/larkfield { fresh_ledger }
import ./helpers { chain_of, open_requests }

with test_tabs

// Nobody's job is saved, so this is what the page saved before Wren had hers.
fn open_called_off() -> BrowserTab {
  var ledger = copy fresh_ledger
  expect ledger.draft(chain_of(["Wren", "Ingrid", "Thandi"]))
  ledger.call_off(0)
  open_requests(ledger)
}

test "Wren's called-off introduction says that she has a job, and offers no other route" {
  tab = open_called_off()
  expect tab.texts(css(".introduction > .row > *"))
    == ["Wren Calloway → Thandi Mokoena", "Called off", "Wren now has a job."]
}

test "her letters can still be restored, answered and canceled" {
  tab = open_called_off()
  for name in ["Ingrid", "Thandi"] { tab.click("Restore the request to {name}") }
  expect tab.texts(css(".stage")) == ["Under way"] and not tab.is_visible("Wren now has a job.")
  expect tab.texts(css(".workload li"))
    == ["TM Thandi Mokoena 1 of 2 left", "IV Ingrid Vance 3 of 4 left"]

  tab.click("Ingrid said yes")
  expect tab.texts(css(".letter .eyebrow")) == ["1. Agreed", "2. Ready to send"]
  tab.click("Cancel the request to Thandi")
  expect tab.texts(css(".stage")) == ["Called off"] and tab.is_visible("Wren now has a job.")
  expect tab.texts(css(".workload li")) == ["IV Ingrid Vance 3 of 4 left"]
}
END
