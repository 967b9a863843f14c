import json
import random
import test_tabs { BrowserTab, css, open_blank_tab, open_tab }
import ./rules/ledger { Request }

with test_tabs

test "someone who opted out isn't a go-between after a saved request turns out to be unreadable" {
  tab = open_tab("/people/poppy-lang")
  tab.click("Opt Poppy out")
  tab.click("Routes")
  tab.click("Draft 3 requests")

  // Maya never overlapped with Walter, which is how a request looks once a year is corrected.
  text = tab.stored(:local, "ledger") else panic("it was saved")
  tab.store(
    :local,
    "ledger",
    text.replace(`"helper":3,`, `"helper":15,`).replace(`"sender":3,`, `"sender":15,`),
  )
  tab.visit("/")
  expect tab.has_text(css(".alert"), "couldn't be read")
  expect tab.texts(css(".names"))[0] == "Maya → Jonah → Zadie → Dev"

  tab.click("Draft 3 requests")
  tab.visit("/people/poppy-lang")
  expect tab.texts(css(".offer .allowance")) == ["Opted out"]
}

// Maya's first route has been drafted, and then the officer has changed every offer at random.
fn ledger_from(seed: u64) -> Ledger {
  var made = copy opening_ledger, rng = random.new(seed)
  expect made.draft([0, 64, 66, 13])
  for id in alumni.ids() {
    _ = made.set_allowance(id, rng.below(7))
    made.set_opted_out(id, rng.below(2) == 0)
  }

  made
}

fn open_with(text: Str, at: Str = "/people/maya-okafor") -> BrowserTab {
  tab = open_blank_tab()
  tab.store(:local, "ledger", text)
  tab.visit(at)
  tab
}

type Damage = stranger | untied | misnumbered | unknown_status | no_sender | asked_twice

fn damaged(text: Str, damage: Damage) -> Text {
  match damage {
    :stranger => text.replace(`"seeker":0`, `"seeker":999`).replace(`"sender":0`, `"sender":999`)
    :untied => text.replace(`:64,`, `:15,`)
    :misnumbered => text.replace(`"introduction":0`, `"introduction":3`)
    :unknown_status => text.replace(`"status":"`, `"status":"not_`)
    :no_sender => text.replace(`"sender"`, `"from"`)
    :asked_twice => text.replace(`"helper":66`, `"helper":13`)
  }
}

test "whatever is wrong with the saved requests, every opt-out and allowance is kept" {
  var wanted = ledger_from(each(1, 2, 3))
  text = damaged(json.encode(wanted), Damage.all[each(0..Damage.all.size)])
  tab = open_with(text)
  expect tab.has_text(css(".alert"), "Opt-outs and allowances have been kept.")

  // The next change is saved on top of them.
  is_out = wanted.offers[0].is_opted_out
  tab.click(if is_out { "Opt Maya back in" } else { "Opt Maya out" })
  wanted.set_opted_out(0, not is_out)
  expect read_saved(tab.stored(:local, "ledger") else "")?.offers == wanted.offers
  expect tab.count(css(".alert")) == 0 and tab.stored(:local, "ledger.unread") == text
}

test "when the saved offers can't be read either, the page says that the opt-outs are lost" {
  text = json.encode(ledger_from(1))
  tab = open_with(
    each(
      "",
      text.first_bytes(text.size / 2),
      text.first_bytes(text.size - 1),
      text.replace(`}],"requests"`, `},{"allowance":1}],"requests"`),
      text.replace(`"allowance":`, `"allowance":9`),
    )
  )
  expect tab.has_text(css(".alert"), "opt-outs and allowances that you had set are lost")
}

test "it's the latest opt-outs that are kept, when the requests go bad under an open tab" {
  here = open_tab("/")
  here.click("Draft 3 requests")
  here.visit("/people/maya-okafor")
  here.click("Opt Maya out")
  open_tab("/people/ingrid-vance").click("Opt Ingrid out")
  here.store(:local, "ledger", damaged(here.stored(:local, "ledger") else "", :untied))
  here.click("Routes")
  expect here.count(css("#dot-maya-okafor .slash, #dot-ingrid-vance .slash")) == 2
}

test "a question about a yes cancels nothing once another tab has begun a new term" {
  here = open_tab("/")
  here.click("Draft 3 requests")
  here.click("Poppy said yes")
  here.click("Cancel the request to Poppy")

  there = open_tab("/requests")
  there.click("Start a new term")
  there.click("Clear and start")
  there.visit("/?seeker=theo-lindqvist")
  there.click(css(".names", text: "Theo → Lucía → Amara → Ingrid → Anouk"))
  there.click("Draft 4 requests")

  here.click("Cancel the request")
  for tab in [here, there] {
    expect tab.texts(css(".letter .eyebrow"))[0] == "1. Ready to send"
    expect tab.texts(css(".workload li")).has("LF Lucía Ferrer 1 of 2 left")
  }
}

// Leaves something on the screen for each button to act on. Poppy has said yes to Maya, and Kenji's
// request to Amara is canceled.
fn at_work(take ledger: Ledger) -> Ledger {
  expect ledger.draft([0, 64, 66, 13]) and ledger.draft([7, 4, 48])
  ledger.agree(0)
  ledger.cancel(4)
  ledger
}

fn requests_in(tab: BrowserTab) -> List<Request>? {
  read_saved(try tab.stored(:local, "ledger"))?.requests
}

test "no button or question from an earlier term changes a request, even one just like its own" {
  set_time_limit(120s)
  ways: List<List<Text>> = [
    ["Greta said yes"],
    ["Cancel the request to Rafael"],
    ["Restore the request to Amara"],
    [css(".introduction:last-child button", text: "Cancel all that are waiting")],
    ["Cancel the request to Poppy", "Cancel the request"],
    ["Start a new term", "Clear and start"],
    [css(".letter .name", text: "Greta Hoffman"), "Opt Greta out", "Opt out"],
  ]
  clicks = ways[each(0..ways.size)]
  var newest = at_work(opening_ledger)
  tab = open_with(json.encode(newest), at: "/requests")
  for target in clicks[..clicks.size - 1] { tab.click(target) }

  // A button is only out of date in a tab that missed the save. A question stays open either way.
  newest.start_term()
  if each(true, false) { newest = at_work(newest) }
  tab.store(:local, "ledger", json.encode(newest), is_heard: clicks.size > 1 and each(true, false))
  tab.click(clicks[clicks.size - 1])
  expect requests_in(tab) == newest.requests
}

test "Cancel leaves a request alone if another tab has changed it since it was shown" {
  var newest = at_work(opening_ledger)
  tab = open_with(json.encode(newest), at: "/requests")

  // A yes is never canceled unasked, and a question about a yes is about nothing else.
  last_click = if each(true, false) {
    newest.agree(1)
    "Cancel the request to Greta"
  } else {
    tab.click("Cancel the request to Poppy")
    newest.cancel(0)
    expect newest.restore(0)
    "Cancel the request"
  }

  tab.store(:local, "ledger", json.encode(newest), is_heard: false)
  tab.click(last_click)
  expect requests_in(tab) == newest.requests
}

test "an opt-out from an earlier term counts if it cancels nothing, and otherwise the page says so" {
  here = open_tab("/")
  here.click("Draft 3 requests")
  here.click(css(".letter .name", text: "Greta Hoffman"))
  here.click("Opt Greta out")

  there = open_tab("/requests")
  there.click("Start a new term")
  there.click("Clear and start")
  is_asked_again = each(true, false)
  there.visit(if is_asked_again { "/" } else { "/?seeker=kenji-mori" })
  there.click(css(".commit button"))

  here.click("Opt out")
  expect here.texts(css(".offer .allowance"))
    == [if is_asked_again { "1 of 2 left" } else { "Opted out" }]
  expect here.is_visible("Another tab has changed the requests, so that wasn't done.")
    == is_asked_again
}
