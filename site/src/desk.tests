import random
import test_tabs { BrowserTab, css, open_tab }
import ./helpers {
  chain_of, declined_after, first_chain, first_release_text, open_requests, save_in, saved_text,
  left_on_profile, open_with, record_no, row_of, saved_under,
}
import ./rules/ledger { Offer, Request }
import ./rules/roster { Roster, Row }

with test_tabs

test "someone who opted out isn't a go-between after a saved request turns out to be unreadable" {
  tab = open_tab("/people/poppy-lang")
  tab.click("Opt Poppy out")
  tab.click("Routes")
  tab.click("Draft 3 requests")

  text = tab.stored(:local, "ledger") else panic("it was saved")
  tab.store(:local, "ledger", damaged(text, :stranger))
  tab.visit("/")
  expect tab.has_text(css(".alert"), "couldn't be read")
  expect tab.texts(css(".names"))[0] == "Maya → Jonah → Zadie → Dev"

  tab.click("Draft 3 requests")
  tab.visit("/people/poppy-lang")
  expect tab.texts(css(".offer .allowance")) == ["Opted out"]
}

// Maya's first route has been drafted, and then the officer has changed every offer at random.
fn ledger_from(seed: u64) -> Ledger {
  var made = copy opening_ledger, rng = random.new(seed)
  expect made.draft(first_chain())
  for id in alumni.ids() {
    _ = made.set_allowance(id, rng.below(7))
    made.set_opted_out(id, rng.below(2) == 0)
  }

  made
}

type Damage = stranger | misnumbered | unknown_status | no_sender | asked_twice

fn damaged(text: Str, damage: Damage) -> Text {
  (maya, greta, rafael) = (row_of("Maya"), row_of("Greta"), row_of("Rafael"))
  match damage {
    :stranger => text
      .replace("\"seeker\":{maya},", `"seeker":999,`)
      .replace("\"sender\":{maya},", `"sender":999,`)
    :misnumbered => text.replace(`"introduction":0`, `"introduction":3`)
    :unknown_status => text.replace(`"status":"`, `"status":"not_`)
    :no_sender => text.replace(`"sender"`, `"from"`)
    :asked_twice => text.replace("\"helper\":{greta},", "\"helper\":{rafael},")
  }
}

test "whatever is wrong with the saved requests, every opt-out and allowance is kept" {
  var wanted = ledger_from(each(1, 2, 3))
  text = damaged(saved_text(wanted), Damage.all[each(0..Damage.all.size)])
  tab = open_with(text)
  expect tab.has_text(css(".alert"), "Opt-outs and allowances have been kept.")

  // The next change is saved on top of them.
  is_out = wanted.is_opted_out(row_of("Maya"))
  tab.click(if is_out { "Opt Maya back in" } else { "Opt Maya out" })
  wanted.set_opted_out(row_of("Maya"), not is_out)
  expect read_saved(tab.stored(:local, "ledger") else "")?.ledger.value.offers == wanted.offers
  expect tab.count(css(".alert")) == 0 and tab.stored(:local, "ledger.unread") == text
}

test "when the saved offers can't be read either, the page says that the opt-outs are lost" {
  text = saved_text(ledger_from(1))
  tab = open_with(
    each(
      "",
      text.first_bytes(text.size / 2),
      text.first_bytes(text.size - 1),
      text.replace(`}],"requests"`, `},{"allowance":1}],"requests"`),
      text.replace(`"allowance":`, `"allowance":9`),
    )
  )
  expect tab.has_text(css(".alert"), "opt-outs and allowances that you had set are lost")
}

test "it's the latest opt-outs that are kept, when the requests go bad under an open tab" {
  here = open_tab("/")
  here.click("Draft 3 requests")
  here.visit("/people/maya-okafor")
  here.click("Opt Maya out")
  open_tab("/people/ingrid-vance").click("Opt Ingrid out")
  here.store(:local, "ledger", damaged(here.stored(:local, "ledger") else "", :stranger))
  here.click("Routes")
  expect here.count(css("#dot-maya-okafor .slash, #dot-ingrid-vance .slash")) == 2
}

test "a question about a yes cancels nothing once another tab has begun a new term" {
  here = open_tab("/")
  here.click("Draft 3 requests")
  here.click("Poppy said yes")
  here.click("Cancel the request to Poppy")

  there = open_tab("/requests")
  there.click("Start a new term")
  there.click("Clear and start")
  there.visit("/?seeker=theo-lindqvist")
  there.click(css(".names", text: "Theo → Lucía → Amara → Ingrid → Anouk"))
  there.click("Draft 4 requests")

  here.click("Cancel the request")
  for tab in [here, there] {
    expect tab.texts(css(".letter .eyebrow"))[0] == "1. Ready to send"
    expect tab.texts(css(".workload li")).has("LF Lucía Ferrer 1 of 2 left")
  }
}

// Leaves something on the screen for each button to act on. Poppy has said yes to Maya, and Kenji's
// request to Amara is canceled.
fn at_work(take ledger: Ledger) -> Ledger {
  expect ledger.draft(first_chain()) and ledger.draft(chain_of(["Kenji", "Lucía", "Amara"]))
  ledger.agree(0)
  ledger.cancel(4)
  ledger
}

fn requests_in(tab: BrowserTab) -> List<Request>? {
  read_saved(try tab.stored(:local, "ledger"))?.ledger.value.requests
}

fn ways_to_change_a_request() -> List<List<Text>> {
  [
    ["Greta said yes"],
    ["Greta said no", "Record the no"],
    ["Cancel the request to Rafael"],
    ["Restore the request to Amara"],
    [css(".introduction:last-child button", text: "Cancel all that are waiting")],
    ["Cancel the request to Poppy", "Cancel the request"],
    ["Start a new term", "Clear and start"],
    [css(".letter .name", text: "Greta Hoffman"), "Opt Greta out", "Opt out"],
  ]
}

test "no button or question from an earlier term changes a request, even one just like its own" {
  set_time_limit(120s)
  ways = ways_to_change_a_request()
  clicks = ways[each(0..ways.size)]
  var newest = at_work(opening_ledger)
  tab = open_requests(newest)
  for target in clicks[..clicks.size - 1] { tab.click(target) }

  // A button is only out of date in a tab that missed the save. A question stays open either way.
  newest.start_term()
  if each(true, false) { newest = at_work(newest) }
  save_in(tab, newest, is_heard: clicks.size > 1 and each(true, false))
  tab.click(clicks[clicks.size - 1])
  expect requests_in(tab) == newest.requests
}

test "once another tab has saved requests that don't fit, no button or question changes anything" {
  set_time_limit(120s)
  ways = ways_to_change_a_request().filter(clicks => clicks[0] != "Start a new term") + [
    ["Greta said no", "Record the no", "Take back Greta's no"],
    ["Routes", css(".commit button")],
    ["People", "Anika Bose", "Opt Anika out"],
    ["People", "Anika Bose", "Opt Anika out", "Opt Anika back in"],
    ["People", "Anika Bose", "Raise the allowance"],
    ["People", "Anika Bose", "Lower the allowance"],
  ]
  clicks = ways[each(0..ways.size)]
  tab = open_requests(at_work(opening_ledger))
  for target in clicks[..clicks.size - 1] { tab.click(target) }

  // The request that's on the screen is still there. Maya never overlapped with Walter.
  var newest =
    read_saved(tab.stored(:local, "ledger") else "")?.ledger.value else panic("it's saved")
  expect newest.draft(chain_of(["Maya", "Walter"]))
  text = saved_text(newest)
  tab.store(:local, "ledger", text, is_heard: tab.count(css("dialog")) > 0 and each(true, false))
  tab.click(clicks[clicks.size - 1])
  expect tab.stored(:local, "ledger") == text and tab.is_visible(other_tab_warning)
  expect tab.has_text(css(".misfit"), "Maya Okafor and Walter Osei are no longer linked")
}

test "Cancel leaves a request alone if another tab has changed it since it was shown" {
  var newest = at_work(opening_ledger)
  tab = open_requests(newest)

  // A yes is never canceled unasked, and a question about a yes is about nothing else.
  last_click = if each(true, false) {
    newest.agree(1)
    "Cancel the request to Greta"
  } else {
    tab.click("Cancel the request to Poppy")
    newest.cancel(0)
    expect newest.restore(0)
    "Cancel the request"
  }

  save_in(tab, newest, is_heard: false)
  tab.click(last_click)
  expect requests_in(tab) == newest.requests
}

const other_tab_warning = "Another tab has changed the requests, so that wasn't done."

test "a question about a no changes nothing once another tab has answered or held its letter" {
  (change, last_letter) =
    each(("Greta said yes", "3. Ready to send"), ("Cancel the request to Rafael", "3. Canceled"))
  here = open_tab("/")
  here.click("Draft 3 requests")
  here.click("Poppy said yes")
  here.click("Greta said no")
  open_tab("/requests").click(change)
  before = requests_in(here)
  here.click("Record the no")
  expect requests_in(here) == before and here.is_visible(other_tab_warning)
  expect here.texts(css(".letter .eyebrow"))[2] == last_letter
}

test "a question about a yes cancels nothing once another tab has recorded a no after it" {
  here = open_tab("/")
  here.click("Draft 3 requests")
  here.click("Poppy said yes")
  here.click("Cancel the request to Poppy")
  record_no(open_tab("/requests"), "Greta")
  here.click("Cancel the request")
  expect here.texts(css(".letter .eyebrow"))[0] == "1. Agreed"
    and here.is_visible(other_tab_warning)
}

test "a no isn't taken back once another tab has done so, begun a new term or carried on from it" {
  var newest = declined_after(1)
  tab = open_requests(newest)
  match each(0..5) {
    0 => newest.take_back(1)
    1 => newest = declined_after(2)
    2 => newest.start_term()
    3 => {
      newest.start_term()
      expect newest.draft(first_chain())
      newest.agree(0)
      newest.decline(1)
    }
    else => expect newest.draft(chain_of(["Maya", "Poppy", "Nell"]), from: Yes { term: 0, id: 0 })
  }

  save_in(tab, newest, is_heard: false)
  tab.click("Take back Greta's no")
  expect requests_in(tab) == newest.requests and tab.is_visible(other_tab_warning)
}

test "taking back a no asks nobody who has opted out in another tab" {
  var newest = declined_after(1)
  tab = open_requests(newest)
  newest.set_opted_out(row_of("Rafael"), true)
  save_in(tab, newest, is_heard: false)
  tab.click("Take back Greta's no")
  expect tab.texts(css(".letter .eyebrow")) == ["1. Agreed", "2. On hold", "3. Canceled"]
  expect tab.is_visible(partly_back)
}

test "an opt-out from an earlier term counts if it cancels nothing, and otherwise the page says so" {
  here = open_tab("/")
  here.click("Draft 3 requests")
  here.click(css(".letter .name", text: "Greta Hoffman"))
  here.click("Opt Greta out")

  there = open_tab("/requests")
  there.click("Start a new term")
  there.click("Clear and start")
  is_asked_again = each(true, false)
  there.visit(if is_asked_again { "/" } else { "/?seeker=kenji-mori" })
  there.click(css(".commit button"))

  here.click("Opt out")
  expect here.texts(css(".offer .allowance"))
    == [if is_asked_again { "1 of 2 left" } else { "Opted out" }]
  expect here.is_visible(other_tab_warning) == is_asked_again
}

fn helping_maya_under(rows: [Row]) -> Text {
  saved_under(rows, it => {
    it.set_opted_out(row_of("Poppy", rows), true)
    expect it.set_allowance(row_of("Ingrid", rows), 3)
    expect it.draft(chain_of(["Maya", "Jonah", "Zadie", "Dev"], rows))
    it.agree(0)
  })
}

fn with_name(name: Str, in_place_of: Str) -> List<Row> {
  current_roster.map(row => if row.name == in_place_of { Row { ..row, name } } else { row })
}

test "reordering, adding and removing rows keeps everyone else's offers and requests" {
  tab = open_with(helping_maya_under(with_name("Ada Oldman", "Stellan Berg").reversed()))
  expect tab.count(css(".alert")) == 0
  expect ["poppy-lang", "omar-siddiqui", "ingrid-vance", "stellan-berg"].map(
    slug => left_on_profile(tab, slug)
  ) == ["Opted out", "2 of 2 left", "3 of 3 left", "1 of 1 left"]
  tab.click("Requests 2")
  expect tab.texts(css(".letter .name")) == ["Jonah Whitfield", "Zadie Brooks", "Dev Malhotra"]
  expect tab.texts(css(".letter .eyebrow"))[..2] == ["1. Agreed", "2. Ready to send"]

  tab.click("Cancel the request to Zadie")
  expect tab.texts(css(".workload .name")) == ["Jonah Whitfield", "Dev Malhotra"]
  expect left_on_profile(tab, "zadie-brooks") == "2 of 2 left"
}

test "if a request names someone who has left, a new term keeps the opt-outs and allowances" {
  text = helping_maya_under(with_name("Zadie Former", "Zadie Brooks"))
  tab = open_with(text, at: "/requests")
  expect tab.count(css(".alert")) == 1 and tab.has_text(css(".alert"), "Zadie Former")
  expect tab.stored(:local, "ledger") == text
  for label in ["Start a new term", "Clear and start"] { tab.click(label) }
  expect tab.is_visible("Nobody has been asked for anything yet") and tab.count(css(".alert")) == 0
  expect left_on_profile(tab, "poppy-lang") == "Opted out"
    and left_on_profile(tab, "ingrid-vance") == "3 of 3 left"
}

test "a renamed member is new, and a notice names the one who had opted out until the next change" {
  tab = open_with(helping_maya_under(with_name("Poppy Reyes", "Poppy Lang")))
  expect left_on_profile(tab, "poppy-lang") == "3 of 3 left"
  tab.visit("/requests")
  expect tab.count(css(".alert")) == 1 and tab.has_text(css(".alert"), "Poppy Reyes had opted out")
  expect tab.texts(css(".stage")) == ["Under way"]
  tab.click("Zadie said yes")
  expect tab.count(css(".alert")) == 0
}

// Judith is marked in today's file, and wasn't in the one that Maya's route was drafted under.
fn open_with_new_mark() -> BrowserTab {
  rows = current_roster.map(row => Row { ..row, offer: Offer { allowance: row.offer.allowance } })
  chain = chain_of(["Maya", "Poppy", "Nell", "Judith", "Hana"], rows)
  open_with(saved_under(rows, it => { expect it.draft(chain) }), at: "/requests")
}

test "a new mark in the file acts as an opt-out, and opting back in lasts" {
  tab = open_with_new_mark()
  expect tab.texts(css(".letter .eyebrow"))
    == ["1. On hold", "2. On hold", "3. Canceled", "4. Canceled"]
  expect left_on_profile(tab, "hana-petrov") == "2 of 2 left"
    and left_on_profile(tab, "judith-ashby") == "Opted out"
  tab.click("Opt Judith back in")
  expect left_on_profile(tab, "judith-ashby") == "2 of 2 left"
}

test "a mark lasts once a change has been made, even if it's then taken out of the file" {
  tab = open_with_new_mark()
  tab.click("Cancel the request to Poppy")
  text = tab.stored(:local, "ledger") else panic("it was saved")
  unmarked: Roster = current_roster.map(row => Row { ..row, offer: Offer { allowance: 6 } })
  later = read_saved(text).map(saved => opening.open(saved, alumni, unmarked).ledger)
  expect later?.offers[row_of("Judith", unmarked)] == Offer { allowance: 2, is_opted_out: true }
}

test "opening the page saves nothing" {
  expect open_tab("/groups").stored(:local, "ledger") is none
  text = helping_maya_under(current_roster)
  expect open_with(" {text}").stored(:local, "ledger") == " {text}"
}

test "a lowered allowance outlasts opting out and back in, and a new term" {
  tab = open_tab("/people/ingrid-vance")
  for _ in 0..2 { tab.click("Lower the allowance") }
  tab.click("Opt Ingrid out")
  tab.click("Opt Ingrid back in")
  expect left_on_profile(tab, "ingrid-vance") == "2 of 2 left"

  tab.click("Routes")
  tab.click("Draft 3 requests")
  tab.click("Start a new term")
  tab.click("Clear and start")
  expect tab.count(css(".letter")) == 0 and left_on_profile(tab, "ingrid-vance") == "2 of 2 left"
}

test "the first release's offers are kept when its requests can't be read, or are said to be lost" {
  var first = Ledger(first_roster.map(row => row.offer))
  expect first.draft(first_chain(first_roster))
  first.set_opted_out(row_of("Hugo", first_roster), true)
  text = first_release_text(first.offers, first.requests)

  tab = open_with(text.replace("waiting", "lost"))
  expect tab.has_text(css(".alert"), "Opt-outs and allowances have been kept.")
  expect left_on_profile(tab, "hugo-delacroix") == "Opted out"

  other = open_with(text.replace(`}],"requests"`, `},{"allowance":1}],"requests"`))
  expect other.has_text(css(".alert"), "opt-outs and allowances that you had set are lost")
}
