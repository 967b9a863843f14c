// These are mostly about two tabs, since it's the desk that keeps a button from acting out of date.
import test_tabs { css, open_tab }
import ./helpers {
  chain_of, declined_after, first_chain, ledger_in, open_requests, other_tab_warning, record_no,
  row_of, save_in, saved_text,
}

with test_tabs

test "a question about a yes cancels nothing once another tab has begun a new term" {
  here = open_tab("/")
  here.click("Draft 3 requests")
  here.click("Poppy said yes")
  here.click("Cancel the request to Poppy")

  there = open_tab("/requests")
  there.click("Start a new term")
  there.click("Clear and start")
  there.visit("/?seeker=theo-lindqvist")
  there.click(css(".names", text: "Theo → Lucía → Amara → Ingrid → Anouk"))
  there.click("Draft 4 requests")

  here.click("Cancel the request")
  for tab in [here, there] {
    expect tab.texts(css(".letter .eyebrow"))[0] == "1. Ready to send"
    expect tab.texts(css(".workload li")).has("LF Lucía Ferrer 1 of 2 left")
  }
}

// Leaves something on the screen for each button to act on. Poppy has said yes to Maya, and Kenji's
// request to Amara is canceled.
fn at_work(take ledger: Ledger) -> Ledger {
  expect ledger.draft(first_chain()) and ledger.draft(chain_of(["Kenji", "Lucía", "Amara"]))
  ledger.agree(0)
  ledger.cancel(4)
  ledger
}

fn ways_to_change_a_request() -> List<List<Text>> {
  [
    ["Greta said yes"],
    ["Greta said no", "Record the no"],
    ["Cancel the request to Rafael"],
    ["Restore the request to Amara"],
    [css(".introduction:last-child button", text: "Cancel all that are waiting")],
    ["Cancel the request to Poppy", "Cancel the request"],
    ["Start a new term", "Clear and start"],
    [css(".letter .name", text: "Greta Hoffman"), "Opt Greta out", "Opt out"],
  ]
}

test "no button or question from an earlier term changes a request, even one just like its own" {
  set_time_limit(120s)
  ways = ways_to_change_a_request()
  clicks = ways[each(0..ways.size)]
  var newest = at_work(fresh_ledger)
  tab = open_requests(newest)
  for target in clicks[..clicks.size - 1] { tab.click(target) }

  // A button is only out of date in a tab that missed the save. A question stays open either way.
  newest.start_term()
  if each(true, false) { newest = at_work(newest) }
  save_in(tab, newest, is_heard: clicks.size > 1 and each(true, false))
  tab.click(clicks[clicks.size - 1])
  expect ledger_in(tab).requests == newest.requests
}

test "once another tab has saved requests that don't fit, no button or question changes anything" {
  set_time_limit(120s)
  ways = ways_to_change_a_request().filter(clicks => clicks[0] != "Start a new term") + [
    ["Greta said no", "Record the no", "Take back Greta's no"],
    ["Routes", css(".commit button")],
    ["People", "Anika Bose", "Opt Anika out"],
    ["People", "Anika Bose", "Opt Anika out", "Opt Anika back in"],
    ["People", "Anika Bose", "Raise the allowance"],
    ["People", "Anika Bose", "Lower the allowance"],
  ]
  clicks = ways[each(0..ways.size)]
  tab = open_requests(at_work(fresh_ledger))
  for target in clicks[..clicks.size - 1] { tab.click(target) }

  // The request that's on the screen is still there. Maya never overlapped with Walter.
  var newest = ledger_in(tab)
  expect newest.draft(chain_of(["Maya", "Walter"]))
  text = saved_text(newest)
  tab.store(:local, "ledger", text, is_heard: tab.count(css("dialog")) > 0 and each(true, false))
  tab.click(clicks[clicks.size - 1])
  expect tab.stored(:local, "ledger") == text and tab.is_visible(other_tab_warning)
  expect tab.has_text(css(".misfit"), "Maya Okafor and Walter Osei are no longer linked")
}

test "Cancel leaves a request alone if another tab has changed it since it was shown" {
  var newest = at_work(fresh_ledger)
  tab = open_requests(newest)

  // A yes is never canceled unasked, and a question about a yes is about nothing else.
  last_click = if each(true, false) {
    newest.agree(1)
    "Cancel the request to Greta"
  } else {
    tab.click("Cancel the request to Poppy")
    newest.cancel(0)
    expect newest.restore(0)
    "Cancel the request"
  }

  save_in(tab, newest, is_heard: false)
  tab.click(last_click)
  expect ledger_in(tab).requests == newest.requests
}

test "a question about a no changes nothing once another tab has answered or held its letter" {
  (change, last_letter) =
    each(("Greta said yes", "3. Ready to send"), ("Cancel the request to Rafael", "3. Canceled"))
  here = open_tab("/")
  here.click("Draft 3 requests")
  here.click("Poppy said yes")
  here.click("Greta said no")
  open_tab("/requests").click(change)
  before = ledger_in(here).requests
  here.click("Record the no")
  expect ledger_in(here).requests == before and here.is_visible(other_tab_warning)
  expect here.texts(css(".letter .eyebrow"))[2] == last_letter
}

test "a question about a yes cancels nothing once another tab has recorded a no after it" {
  here = open_tab("/")
  here.click("Draft 3 requests")
  here.click("Poppy said yes")
  here.click("Cancel the request to Poppy")
  record_no(open_tab("/requests"), "Greta")
  here.click("Cancel the request")
  expect here.texts(css(".letter .eyebrow"))[0] == "1. Agreed"
    and here.is_visible(other_tab_warning)
}

test "a no isn't taken back once another tab has done so, begun a new term or carried on from it" {
  var newest = declined_after(1)
  tab = open_requests(newest)
  match each(0..5) {
    0 => newest.take_back(1)
    1 => newest = declined_after(2)
    2 => newest.start_term()
    3 => {
      newest.start_term()
      expect newest.draft(first_chain())
      newest.agree(0)
      newest.decline(1)
    }
    else => expect newest.draft(chain_of(["Maya", "Poppy", "Nell"]), from: Yes { term: 0, id: 0 })
  }

  save_in(tab, newest, is_heard: false)
  tab.click("Take back Greta's no")
  expect ledger_in(tab).requests == newest.requests and tab.is_visible(other_tab_warning)
}

test "taking back a no asks nobody who has opted out in another tab" {
  var newest = declined_after(1)
  tab = open_requests(newest)
  newest.set_opted_out(row_of("Rafael"), true)
  save_in(tab, newest, is_heard: false)
  tab.click("Take back Greta's no")
  expect tab.texts(css(".letter .eyebrow")) == ["1. Agreed", "2. On hold", "3. Canceled"]
  expect tab.is_visible(partly_back)
}

test "an opt-out from an earlier term counts if it cancels nothing, and otherwise the page says so" {
  here = open_tab("/")
  here.click("Draft 3 requests")
  here.click(css(".letter .name", text: "Greta Hoffman"))
  here.click("Opt Greta out")

  there = open_tab("/requests")
  there.click("Start a new term")
  there.click("Clear and start")
  is_asked_again = each(true, false)
  there.visit(if is_asked_again { "/" } else { "/?seeker=kenji-mori" })
  there.click(css(".commit button"))

  here.click("Opt out")
  expect here.texts(css(".offer .allowance"))
    == [if is_asked_again { "1 of 2 left" } else { "Opted out" }]
  expect here.is_visible(other_tab_warning) == is_asked_again
}
