import json
import test_tabs { BrowserTab, css, open_blank_tab, open_tab }
import ./rules/ledger { Offer }

with test_tabs

test "someone who opted out isn't a go-between after a saved request turns out to be unreadable" {
  tab = open_tab("/people/poppy-lang")
  tab.click("Opt Poppy out")
  tab.click("Routes")
  tab.click("Draft 3 requests")

  // Maya never overlapped with Walter, which is how a request looks once a year is corrected.
  text = tab.stored(:local, "ledger") else panic("it was saved")
  tab.store(
    :local,
    "ledger",
    text.replace(`"helper":3,`, `"helper":15,`).replace(`"sender":3,`, `"sender":15,`),
  )
  tab.visit("/")
  expect tab.has_text(css(".alert"), "couldn't be read")
  expect tab.texts(css(".names"))[0] == "Maya → Jonah → Zadie → Dev"

  tab.click("Draft 3 requests")
  tab.visit("/people/poppy-lang")
  expect tab.texts(css(".offer .allowance")) == ["Opted out"]
}

type Row = Size where it < 72

// Maya's first route has been drafted, and then the officer has changed these offers.
fn ledger_with(changes: [(Row, Offer)]) -> Ledger {
  var made = copy opening_ledger
  expect made.draft([0, 64, 66, 13])
  for (id, offer) in changes {
    _ = made.set_allowance(id, offer.allowance)
    made.set_opted_out(id, offer.is_opted_out)
  }

  made
}

fn open_with(text: Str) -> BrowserTab {
  tab = open_blank_tab()
  tab.store(:local, "ledger", text)
  tab.visit("/people/maya-okafor")
  tab
}

type Damage = stranger | untied | misnumbered | unknown_status | no_sender | asked_twice

fn damaged(text: Str, damage: Damage) -> Text {
  match damage {
    :stranger => text.replace(`"seeker":0`, `"seeker":999`).replace(`"sender":0`, `"sender":999`)
    :untied => text.replace(`:64,`, `:15,`)
    :misnumbered => text.replace(`"introduction":0`, `"introduction":3`)
    :unknown_status => text.replace(`"status":"`, `"status":"not_`)
    :no_sender => text.replace(`"sender"`, `"from"`)
    :asked_twice => text.replace(`"helper":66`, `"helper":13`)
  }
}

test "whatever is wrong with the saved requests, every opt-out and allowance is kept" (
  changes: List<(Row, Offer)>,
  damage: Damage,
) {
  var wanted = ledger_with(changes)
  tab = open_with(damaged(json.encode(wanted), damage))
  expect tab.has_text(css(".alert"), "couldn't be read")

  // The next change is saved on top of them.
  is_out = wanted.offers[0].is_opted_out
  tab.click(if is_out { "Opt Maya back in" } else { "Opt Maya out" })
  wanted.set_opted_out(0, not is_out)
  expect read_saved(tab.stored(:local, "ledger") else "")?.offers == wanted.offers
}

test "when the saved offers can't be read either, the page says that the opt-outs are lost" (
  changes: List<(Row, Offer)>,
  cut_at: u16,
) {
  text = json.encode(ledger_with(changes))
  tab = open_with(
    each(
      text.first_bytes(cut_at % text.size),
      text.replace(`}],"requests"`, `},{"allowance":1}],"requests"`),
      text.replace(`"allowance":`, `"allowance":9`),
    )
  )
  expect tab.has_text(css(".alert"), "opt-outs and allowances that you had set are lost")
}
