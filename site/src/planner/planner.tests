import random
import test_tabs { BrowserTab, css, open_blank_tab, open_tab }
import ../college/larkfield { fresh_ledger }
import ../helpers { chain_of, declined_after, open_requests, press_on_profile, row_of, save_in }

with test_tabs

test "the first screen offers Maya routes into publishing, and explains the strongest" {
  tab = open_tab("/")
  expect tab.has_text(css(".backstory"), "knows nobody in publishing")
  expect tab.texts(css(".route .eyebrow"))
    == ["Strongest", "Spares Poppy", "Spares Greta", "Shorter"]
  expect tab.texts(css(".score b")) == ["63", "63", "63", "46"]
  expect tab.count(css(".forgone")) == 0
  expect tab.texts(css(".chain .name"))
    == ["Maya Okafor", "Poppy Lang", "Greta Hoffman", "Rafael Duarte"]
  expect tab.texts(css(".chain .evidence")) == [
    "The Buttery Café 2023–2024 · 12 people",
    "Old Mill Bakery 2024–2025 · 8 people",
    "Margin Quarterly 2019–2022 · 7 people",
  ]

  // These are 20/32, 20/28 and 40/47, rounded up.
  expect tab.texts(css(".chain .strength")) == ["Warm 63", "Close 72", "Close 86"]
  expect tab.texts(css(".chain .allowance")) == ["3 of 3 left", "2 of 2 left", "3 of 3 left"]
}

test "another route opens in place of the first" {
  tab = open_tab("/")
  tab.click(css(".names", text: "Maya → Poppy → Nell"))
  expect tab.texts(css(".chain .name")) == ["Maya Okafor", "Poppy Lang", "Nell Abernathy"]
}

test "the limit on go-betweens holds, and outlasts a reload" {
  tab = open_tab("/")
  tab.type("Most go-betweens", "1")
  tab.reload()
  expect tab.texts(css(".names"))[0] == "Maya → Poppy → Nell"
  expect tab.texts(css(".names")).all(names => names.split_text(" → ").list().size == 3)
}

test "each limit from one to five go-betweens can be chosen" {
  tab = open_tab("/")
  expect tab.count(css("[aria-label='Most go-betweens'] option")) == 5
  for limit in 1..=5 {
    tab.type("Most go-betweens", "{limit}")
    tab.reload()
    expect tab.value("Most go-betweens") == "{limit}"
  }
}

test "a person can be found by their job, and a new graduate starts from their own field" {
  tab = open_tab("/")
  tab.type("Hopes to meet", "pastry")
  tab.press("enter")
  expect tab.value("Hopes to meet") == "Poppy Lang"
  expect tab.texts(css(".names"))[0] == "Maya → Poppy"
  expect tab.has_text(css(".backstory"), "has crossed paths with Poppy before")
  tab.type("Graduate", "theo-lindqvist")
  expect tab.value("Hopes to meet") == "someone in film"
}

test "a search that's left half typed changes nothing" {
  tab = open_tab("/")
  tab.type("Hopes to meet", "zzz")
  tab.focus("Graduate")
  expect tab.value("Hopes to meet") == "someone in publishing"
}

test "there's no route to someone who has opted out, and the page says why" {
  tab = open_tab("/?goal=judith-ashby")
  expect tab.count(css(".route")) == 0
  expect tab.is_visible("Judith Ashby has opted out, and won't be asked.")
  expect tab.count(css(".forgone")) == 0
}

test "when the only go-between has opted out, the page names them and nobody else" {
  tab = open_tab("/people/maya-okafor")
  tab.click("Opt Maya out")
  tab.click("Poppy Lang")
  tab.click("Opt Poppy out")
  tab.visit("/?goal=greta-hoffman&via=1")
  expect tab.count(css(".route")) == 0
  expect tab.texts(css(".forgone"))
    == ["A route with a weakest link of 63 was passed over. Poppy Lang has opted out."]
}

test "if another tab opts out someone on the open route, the strongest opens instead" {
  tab = open_tab("/")
  tab.click(css(".names", text: "Maya → Poppy → Nell"))
  open_tab("/people/nell-abernathy").click("Opt Nell out")
  expect tab.texts(css(".open .names")) == ["Maya → Poppy → Greta → Rafael"]
}

test "a garbled address falls back to the defaults" {
  tab = open_tab("/?seeker=nobody&goal=maya-okafor&via=900")
  expect tab.value("Most go-betweens") == "3"
  expect tab.texts(css(".names"))[0] == "Maya → Poppy → Greta → Rafael"
}

test "a click on the goal opens every choice, and one can be clicked" {
  tab = open_tab("/")
  tab.click("Hopes to meet")
  tab.click("someone in law")
  expect tab.value("Hopes to meet") == "someone in law"
  expect tab.has_text(css(".backstory"), "has a tie to 1 person in law")
}

test "a double click on a route doesn't draft it, though the button slides under the pointer" {
  tab = open_tab("/")
  tab.resize(1360, 860)
  _ = tab.bounding_box(css(".commit"))  // This moves the test to a browser that has a layout.
  tab.double_click(css(".route:nth-child(2) .score small"))
  expect tab.texts(css(".open .eyebrow")) == ["Spares Poppy"]
  tab.double_click("Draft 3 requests")
  expect tab.texts(css("nav .badge")) == ["3"]
}

test "the page doesn't advise more go-betweens when the limit is already the highest" {
  tab = open_tab("/?via=5")
  for _ in 0..7 {
    tab.click(css(".commit button"))
    tab.click("Routes")
  }

  // Maya has asked everyone in publishing but Judith, who has opted out.
  expect tab.has_text(css(".routes"), "There's no route for now")
  expect not tab.has_text(css(".routes"), "Try more go-betweens")
}

test "more go-betweens are advised for Dev, until everyone whom Maya knows has opted out" {
  to_dev = "/?goal=dev-malhotra&via=1"
  tab = open_tab(to_dev)
  expect tab.texts(css(".routes .card p")) == [
    "No chain this short has only people who can be asked. Try more go-betweens, or someone else to meet.",
  ]

  for id in chain_of(["Jonah", "Poppy", "Arlo", "Tess", "Eli", "Theo"]) {
    press_on_profile(tab, member(id).slug(), ["Opt {member(id).first_name()} out"])
  }

  tab.visit(to_dev)
  expect tab.texts(css(".routes .card p")) == [
    "Even with 5 go-betweens, no chain has only people who can be asked. Try someone else to meet.",
  ]
}

test "more go-betweens are advised just when choosing more would find a route" {
  set_time_limit(120s)
  tab = open_blank_tab()
  var advice_seen = Set<Bool>()
  for seed in [1, 2, 3] {
    var worn = copy fresh_ledger, rng = random.new(u64(seed))
    for id in alumni.ids() { worn.set_opted_out(id, rng.below(3) > 0) }
    save_in(tab, worn)

    for seeker in graduates {
      tab.visit("/?seeker={member(seeker).slug()}&via=5")
      can_be_reached = tab.count(css(".route")) > 0
      for limit in 1..=5 {
        tab.type("Most go-betweens", "{limit}")
        if tab.count(css(".route")) > 0 { continue }
        expect tab.has_text(css(".routes"), "Try more go-betweens") == can_be_reached
        advice_seen.add(can_be_reached)
      }
    }
  }

  expect advice_seen.size == 2
}

test "five go-betweens are still chosen after finding another route, and after browsing" {
  tab = open_tab("/")
  tab.type("Most go-betweens", "5")
  tab.click("Draft 3 requests")
  tab.click("Cancel all that are waiting")
  tab.click("Find another route")
  expect tab.value("Most go-betweens") == "5"

  tab.click("People")
  tab.type(css("input[type=search]"), "nell")
  tab.click("Nell Abernathy")
  tab.click("Introduce Maya to Nell")
  expect tab.value("Most go-betweens") == "5"
}

fn limit_after(tab: BrowserTab, links: [Text]) -> Text {
  for link in links { tab.click(link) }
  tab.value("Most go-betweens")
}

test "each link from a request or a profile to the planner keeps the limit, until a reload" {
  ways: List<List<Text>> = [
    ["Requests", "Find another route"],
    ["Requests", "Poppy Lang", "Introduce Maya to Poppy"],
    ["Requests", "Poppy Lang", "Jonah Whitfield", "Find a route for Jonah"],
  ]
  links = ways[each(0..ways.size)]
  tab = open_tab("/")
  tab.click("Draft 3 requests")
  tab.click("Cancel all that are waiting")

  tab.visit("/?via=4")
  expect limit_after(tab, links) == "4"
  for limit in [5, 3, 1, 2] {
    tab.type("Most go-betweens", "{limit}")
    expect limit_after(tab, links) == "{limit}"
  }

  // The page's name opens the planner afresh, which chooses nothing.
  tab.click("A Warm Introduction")
  expect limit_after(tab, links) == "2"
  tab.visit("/groups")
  expect limit_after(tab, links) == "3"
}

test "after Greta's no, Maya has no route to her and the page says why, but Samir still has" {
  var ledger = declined_after(1)
  ledger.set_opted_out(row_of("Greta"), each(true, false))
  tab = open_requests(ledger)
  tab.visit("/?goal=greta-hoffman")
  expect tab.count(css(".route")) == 0
  expect tab.texts(css(".routes p")) == ["Greta Hoffman said no for Maya, and won't be asked."]

  save_in(tab, declined_after(1))
  tab.visit("/?seeker=samir-haddad&goal=greta-hoffman")
  expect tab.texts(css(".open .names, .open .score b")) == ["Samir → Hugo → Greta", "72"]
}

test "a go-between's no is the reason for a route that was passed over" {
  tab = open_requests(declined_after(1))
  tab.visit("/?goal=odile-marchand&via=2")
  expect tab.texts(css(".forgone"))
    == ["A route with a weakest link of 63 was passed over. Greta Hoffman said no for Maya."]
}

test "so is a no from the person at the end" {
  var ledger = copy fresh_ledger
  expect ledger.draft(chain_of(["Maya", "Poppy"]))
  ledger.decline(0)
  tab = open_requests(ledger)
  tab.visit("/?goal=food&via=1")
  expect tab.texts(css(".forgone"))
    == ["A route with a weakest link of 63 was passed over. Poppy Lang said no for Maya."]
}
