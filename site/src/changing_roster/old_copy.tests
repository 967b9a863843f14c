// The page under test is an old copy here, and what it finds was saved under a later roster.
import random
import test_tabs { BrowserTab, css, open_tab }
import ../college/larkfield { current_roster }
import ../helpers {
  chain_of, first_chain, left_on_profile, open_with, other_tab_warning, row_of, saved_under,
}
import ../rules/ledger { Offer }
import ../rules/roster { Row }

with test_tabs

const with_ada: List<Row> =
  current_roster + [Row { name: "Ada Quill", offer: Offer { allowance: 2 } }]

// Greta has said no for Maya, and Ada's introduction is under way.
fn helping_ada() -> Text {
  saved_under(with_ada, it => {
    expect it.draft(first_chain(with_ada))
    it.agree(0)
    it.decline(1)
    expect it.draft(chain_of(["Ada", "Maya", "Poppy", "Eli"], with_ada))
  })
}

fn browse(text: Str) -> BrowserTab {
  tab = open_with(text, at: "/")
  for label in ["People", "Amara Diallo", "Groups", "Routes"] { tab.click(label) }
  tab.visit("/requests")
  tab
}

test "an old copy doesn't erase a term in which a new graduate has a route" {
  expect browse(helping_ada()).stored(:local, "ledger") == helping_ada()
}

test "an old copy doesn't reset a new member's allowance" {
  text = saved_under(with_ada, it => { expect it.set_allowance(row_of("Ada", with_ada), 0) })
  tab = browse(text)
  expect tab.stored(:local, "ledger") == text and tab.count(css(".alert")) == 0
  tab.click("Routes")
  expect tab.count(css(".route")) == 4
}

test "an old copy doesn't save a mark that has since been taken out of the file" {
  rows = current_roster.map(row => if row.name == "Judith Ashby" {
    Row { ..row, offer: Offer { allowance: 2 } }
  } else {
    row
  })

  text = saved_under(rows, it => {
    expect it.draft(chain_of(["Maya", "Poppy", "Hugo", "Stellan", "Judith"], rows))
    it.agree(0)
  })

  expect browse(text).stored(:local, "ledger") == text
}

// Another year's file, in which a few rows have come, gone, moved or had their mark changed.
fn any_roster(edit rng: random.Rng) -> List<Row> {
  var rows = List<Row>()
  for row in current_roster {
    match rng.below(40) {
      0 => {}
      1 => rows.extend([row, Row { ..row, name: "{row.name} Jr." }])
      2..=5 => rows.push(Row {
        ..row,
        offer: Offer { ..row.offer, is_opted_out: not row.offer.is_opted_out },
      })
      else => rows.push(row)
    }
  }

  if rng.below(2) == 0 { rng.shuffle(edit rows) }
  rows
}

// Its requests may name anyone in that file, and be between people who have no tie today.
fn any_saved_text(seed: u64) -> Text {
  var rng = random.new(seed)
  rows = any_roster(edit rng)
  saved_under(rows, it => {
    for _ in 0..20 {
      _ = it.set_allowance(rng.below(rows.size), rng.below(7))
      it.set_opted_out(rng.below(rows.size), rng.below(2) == 0)
    }

    for _ in 0..rng.below(3) { _ = it.draft([rng.below(rows.size), rng.below(rows.size)]) }
  })
}

test "whatever was saved, and under whatever roster, opening and browsing write nothing" {
  set_time_limit(120s)
  whole = any_saved_text(u64(each(0..8)))
  text = each(whole, whole.replace(`"requests":[`, `"requests":[0`))
  tab = open_with(text, at: "/groups/crew")
  for label in ["Maya Okafor", "Routes", "People", "Groups", "How ties are judged", "Got it"] {
    tab.click(label)
  }

  tab.visit("/requests")
  expect tab.stored_keys(:local) == ["ledger"] and tab.stored(:local, "ledger") == text
}

test "a press that does nothing in an old copy doesn't save its roster" {
  shown = saved_under(with_ada, it => { expect it.draft(first_chain(with_ada)) })

  tab = open_with(shown, at: "/requests")
  newest = saved_under(with_ada, it => {
    it.start_term()
    expect it.set_allowance(row_of("Ada", with_ada), 0)
  })

  tab.store(:local, "ledger", newest, is_heard: false)
  tab.click("Poppy said yes")
  expect tab.stored(:local, "ledger") == newest and tab.count(css(".letter")) == 0
}

const ada_has_left = "Ada Quill is in this term's requests and has left the roster."

test "every screen of an old copy names Ada, gives the choices, and offers no route or letter" {
  tab = open_with(
    helping_ada(),
    at: each(
      "/",
      "/?goal=publishing&yes=0-0",
      "/requests",
      "/people",
      "/people/maya-okafor",
      "/people/greta-hoffman",
      "/groups",
      "/groups/crew",
      "/nowhere",
    ),
  )
  expect tab.texts(css(".misfit li")) == [ada_has_left] and tab.count(css(".alert")) == 1
  for choice in ["reload, in case this is an old copy", "put the roster back", "start a new term"] {
    expect tab.has_text(css(".misfit"), choice)
  }

  expect tab.is_enabled("Start a new term")
  expect tab.count(css(".route, .forgone, .leg, .letter, .heading a")) == 0
  expect not tab.is_visible("Nobody has been asked for anything yet")
}

test "an old copy counts the requests that it keeps, and can't change an opt-out or an allowance" {
  tab = open_with(helping_ada())
  expect left_on_profile(tab, "poppy-lang") == "1 of 3 left"
  for label in ["Opt Poppy out", "Lower the allowance", "Raise the allowance"] {
    expect tab.is_disabled(label)
  }

  expect left_on_profile(tab, "judith-ashby") == "Opted out"
    and tab.is_disabled("Opt Judith back in")
  tab.click("Routes")
  expect tab.count(css("#dot-poppy-lang .spent")) == 2
}

test "each person who has left, and each pair who have lost their tie, is named once" {
  rows = with_ada + [Row { name: "Bo Reed", offer: Offer { allowance: 2 } }]
  tab = open_with(saved_under(rows, it => {
    expect it.draft(chain_of(["Ada", "Maya", "Ruth", "Bo"], rows))
    expect it.draft(chain_of(["Theo", "Ada", "Poppy"], rows))
    it.call_off(0)
    expect it.draft(chain_of(["Ruth", "Maya", "Walter"], rows))
  }))

  expect tab.texts(css(".misfit li")) == [
    ada_has_left,
    "Bo Reed is in this term's requests and has left the roster.",
    "Maya Okafor and Ruth Castellan are no longer linked, and a request needs their tie.",
    "Maya Okafor and Walter Osei are no longer linked, and a request needs their tie.",
  ]
}

test "an open tab stops when another saves Ada's route, and is as it was once the requests fit" {
  tab = open_tab("/")
  for label in ["Draft 3 requests", "Poppy said yes"] { tab.click(label) }
  tab.visit(each("/", "/requests", "/people", "/people/poppy-lang"))
  (screen, text) = (tab.screen(), tab.stored(:local, "ledger"))
  tab.store(:local, "ledger", helping_ada())
  expect tab.texts(css(".misfit li")) == [ada_has_left] and tab.count(css(".route, .letter")) == 0
  tab.store(:local, "ledger", text)
  expect tab.screen() == screen
}

test "an old copy's question clears nothing once another tab has begun a new term" {
  here = open_with(helping_ada())
  here.click("Start a new term")
  there = open_tab("/")
  for label in ["Start a new term", "Clear and start", "Draft 3 requests"] { there.click(label) }

  // The later term's requests may not fit either.
  text = each(there.stored(:local, "ledger") else "", helping_ada().replace(`"term":0`, `"term":1`))
  here.store(:local, "ledger", text, is_heard: each(true, false))
  here.click("Clear and start")
  expect here.stored(:local, "ledger") == text and here.is_visible(other_tab_warning)
}
