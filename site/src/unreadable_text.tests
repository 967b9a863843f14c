// What the page keeps, and what it says, when the saved text has been damaged.
import random
import test_tabs { css, open_tab }
import ./college/larkfield { alumni, fresh_ledger }
import ./helpers { first_chain, ledger_in, open_with, row_of, saved_text }
import ./rules/ledger { Ledger }

with test_tabs

test "someone who opted out isn't a go-between after a saved request turns out to be unreadable" {
  tab = open_tab("/people/poppy-lang")
  tab.click("Opt Poppy out")
  tab.click("Routes")
  tab.click("Draft 3 requests")

  text = tab.stored(:local, "ledger") else panic("it was saved")
  tab.store(:local, "ledger", damaged(text, :stranger))
  tab.visit("/")
  expect tab.has_text(css(".alert"), "couldn't be read")
  expect tab.texts(css(".names"))[0] == "Maya → Jonah → Zadie → Dev"

  tab.click("Draft 3 requests")
  tab.visit("/people/poppy-lang")
  expect tab.texts(css(".offer .allowance")) == ["Opted out"]
}

// Maya's first route has been drafted, and then the officer has changed every offer at random.
fn ledger_from(seed: u64) -> Ledger {
  var made = copy fresh_ledger, rng = random.new(seed)
  expect made.draft(first_chain())
  for id in alumni.ids() {
    _ = made.set_allowance(id, rng.below(7))
    made.set_opted_out(id, rng.below(2) == 0)
  }

  made
}

type Damage = stranger | misnumbered | unknown_status | no_sender | asked_twice

fn damaged(text: Str, damage: Damage) -> Text {
  (maya, greta, rafael) = (row_of("Maya"), row_of("Greta"), row_of("Rafael"))
  match damage {
    :stranger => text
      .replace("\"seeker\":{maya},", `"seeker":999,`)
      .replace("\"sender\":{maya},", `"sender":999,`)
    :misnumbered => text.replace(`"introduction":0`, `"introduction":3`)
    :unknown_status => text.replace(`"status":"`, `"status":"not_`)
    :no_sender => text.replace(`"sender"`, `"from"`)
    :asked_twice => text.replace("\"helper\":{greta},", "\"helper\":{rafael},")
  }
}

test "whatever is wrong with the saved requests, every opt-out and allowance is kept" {
  var wanted = ledger_from(each(1, 2, 3))
  text = damaged(saved_text(wanted), Damage.all[each(0..Damage.all.size)])
  tab = open_with(text)
  expect tab.has_text(css(".alert"), "Opt-outs and allowances have been kept.")

  // The next change is saved on top of them.
  is_out = wanted.is_opted_out(row_of("Maya"))
  tab.click(if is_out { "Opt Maya back in" } else { "Opt Maya out" })
  wanted.set_opted_out(row_of("Maya"), not is_out)
  expect ledger_in(tab).offers == wanted.offers
  expect tab.count(css(".alert")) == 0 and tab.stored(:local, "ledger.unread") == text
}

test "when the saved offers can't be read either, the page says that the opt-outs are lost" {
  text = saved_text(ledger_from(1))
  tab = open_with(
    each(
      "",
      text.first_bytes(text.size / 2),
      text.first_bytes(text.size - 1),
      text.replace(`}],"requests"`, `},{"allowance":1}],"requests"`),
      text.replace(`"allowance":`, `"allowance":9`),
    )
  )
  expect tab.has_text(css(".alert"), "opt-outs and allowances that you had set are lost")
}

test "it's the latest opt-outs that are kept, when the requests go bad under an open tab" {
  here = open_tab("/")
  here.click("Draft 3 requests")
  here.visit("/people/maya-okafor")
  here.click("Opt Maya out")
  open_tab("/people/ingrid-vance").click("Opt Ingrid out")
  here.store(:local, "ledger", damaged(here.stored(:local, "ledger") else "", :stranger))
  here.click("Routes")
  expect here.count(css("#dot-maya-okafor .slash, #dot-ingrid-vance .slash")) == 2
}

test "a saved ledger that breaks a rule or names a stranger is set aside" {
  to_poppy = "\"helper\":{row_of("Poppy")}"
  (sound, damaged) = each(
    (to_poppy, `"helper":999`),
    (to_poppy, "\"helper\":{row_of("Walter")}"),
    (`"allowance":3`, `"allowance":0`),
    (`"introduction":0`, `"introduction":3`),
    (`}],"requests"`, `},{"allowance":1}],"requests"`),
  )
  tab = open_tab("/")
  tab.click("Draft 3 requests")
  tab.store(:local, "ledger", (tab.stored(:local, "ledger") else "").replace(sound, damaged))
  tab.reload()
  expect tab.is_visible("Nobody has been asked for anything yet")
  expect tab.has_text(css(".alert"), "couldn't be read")
}
