#!/bin/sh
# Each test saves under today's rows, and opens a page that has them reversed, and Wren in a job.
. test/support/roster.sh

{ head -n 1 "$today"; tail -n +2 "$today" | tac; } |
  sed 's/^Wren Calloway,2025,law,,/Wren Calloway,2025,law,Paralegal,/' > "$members"

run_tests <<'END'
import test_tabs { css }
import ./helpers { chain_of, first_chain, left_on_requests, open_with, saved_under }
import ./rules/ledger { Yes }
import ./unedited { unedited_roster }

with test_tabs

test "a no, a follow-up and a kept address outlast a new roster, but not a new term" {
  text = saved_under(unedited_roster, it => {
    expect it.draft(first_chain(unedited_roster))
    for id in 0..2 { it.agree(id) }
    it.decline(2)
    onward = chain_of(["Maya", "Greta", "Odile"], unedited_roster)
    expect it.draft(onward, from: Yes { term: 0, id: 1 })
  })

  tab = open_with(text, at: "/requests")
  expect tab.count(css(".alert")) == 0 and tab.texts(css(".stage")) == ["Under way", "Declined"]
  expect tab.texts(css(".letter .words p"))[..3] == [
    "Hi Greta,",
    "Thank you for helping me once already. That introduction didn't work out, so may I ask one more favor?",
    "Would you introduce me to Odile Marchand? It's quite all right to say no.",
  ]
  expect left_on_requests(tab, ["Poppy", "Greta", "Rafael", "Odile"])
    == ["2 of 3 left", "0 of 2 left", "2 of 3 left", "1 of 2 left"]

  // This is the address that "Carry on from Poppy" has under either roster.
  kept = "/?seeker=maya-okafor&goal=publishing&via=3&yes=0-0"
  tab.click("Carry on from Poppy")
  expect tab.address() == kept and tab.is_visible("Already said yes")
  to_rafael = "/?seeker=maya-okafor&goal=rafael-duarte"
  tab.visit(to_rafael)
  expect tab.texts(css(".routes p")) == ["Rafael Duarte said no for Maya, and won't be asked."]

  for label in ["Requests 2", "Start a new term", "Clear and start"] { tab.click(label) }
  tab.visit(to_rafael)
  expect tab.texts(css(".open .names, .open .score b")) == ["Maya → Poppy → Greta → Rafael", "63"]
  tab.visit(kept)
  expect tab.count(css(".route")) == 0
  expect tab.texts(css(".routes p")) == ["Maya has no such yes to carry on from this term."]
}

test "a graduate who now has a job gets no link or route, but her no can be taken back" {
  text = saved_under(unedited_roster, it => {
    expect it.draft(chain_of(["Wren", "Ingrid", "Thandi"], unedited_roster))
    it.agree(0)
    it.decline(1)
  })

  tab = open_with(text, at: "/requests")
  expect tab.texts(css(".introduction > .row > *"))
    == ["Wren Calloway → Thandi Mokoena", "Declined", "Wren now has a job."]
  expect tab.texts(css(".letter .row > *")) == ["Take back Thandi's no"]
  tab.visit("/?seeker=wren-calloway&goal=law&via=3&yes=0-0")
  expect tab.count(css(".route")) == 0 and tab.has_text(css(".routes"), "no such yes")

  for label in ["Requests", "Take back Thandi's no", "Thandi said yes"] { tab.click(label) }
  expect tab.texts(css(".stage")) == ["Introduced"]
}
END
