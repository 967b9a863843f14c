import test_tabs { BrowserTab, css, open_tab }
import ../helpers {
  after_gretas_no, declined_after, left_on_requests, open_requests, other_tab_warning,
  press_on_profile, record_no, routes_on, save_in,
}

with test_tabs

fn raise_allowance(tab: BrowserTab, name: Str) {
  tab.click(css(".workload .name", text: name))
  tab.click("Raise the allowance")
  tab.back()
}

test "carrying on from Poppy scores only the later hops, and the goal and limit can be changed" {
  tab = open_requests(declined_after(1))
  tab.click("Carry on from Poppy")
  expect tab.has_text(css(".carrying-on"), "Carrying on from Poppy Lang")
  expect routes_on(tab)
    == ["Maya → Poppy → Hugo → Odile → Rafael 54", "Maya → Poppy → Nell → Walter → Rafael 46"]
  expect tab.texts(css(".hop"))[0] == "Already said yes" and tab.count(css(".hop .strength")) == 3
  expect tab.count(css(".leg")) == 4 and tab.count(css(".leg:first-of-type text")) == 0

  // That's by way of Hugo and Greta, and Poppy's tie to Hugo is 30/38.
  expect tab.texts(css(".forgone"))
    == ["A route with a weakest link of 79 was passed over. Greta Hoffman said no for Maya."]

  tab.type("Hopes to meet", "someone in publishing")
  tab.press("enter")
  expect routes_on(tab) == [
    "Maya → Poppy → Hugo → Rosa → Hana 72",
    "Maya → Poppy → Eli → Anika → Hana 64",
    "Maya → Poppy → Omar → Dev 63",
  ]
  tab.type("Most go-betweens", "1")
  tab.reload()
  expect routes_on(tab) == ["Maya → Poppy → Nell 46"] and tab.is_visible("Already said yes")
}

// Poppy and Greta have said yes and Rafael no, and Maya has carried on from Greta to Odile.
fn follow_up_to_greta() -> BrowserTab {
  tab = open_tab("/")
  for label in ["Draft 3 requests", "Poppy said yes", "Greta said yes"] { tab.click(label) }
  record_no(tab, "Rafael")
  expect left_on_requests(tab, ["Rafael"]) == ["2 of 3 left"]
  tab.click("Carry on from Greta")
  expect tab.value("Hopes to meet") == "someone in publishing"
  expect routes_on(tab) == ["Maya → Greta → Odile 86", "Maya → Greta → Hugo → Rosa → Hana 72"]
  tab.click("Draft 2 requests")
  tab
}

test "carrying on from Greta needs no tie, and drafts a follow-up that takes one from her" {
  tab = follow_up_to_greta()
  tab.reload()
  expect left_on_requests(tab, ["Greta", "Odile", "Poppy"])
    == ["0 of 2 left", "1 of 2 left", "2 of 3 left"]
  expect tab.texts(css(".status-agreed .row"))
    == ["Carry on from Poppy", "Greta has no allowance left."]
  expect tab.texts(css(".letter .eyebrow"))[0] == "1. Ready to send"
  tab.click("Copy the letter to Greta")
  expect tab.copied() == """
    Subject: Helping Maya Okafor meet Odile Marchand

    Hi Greta,

    Thank you for helping me once already. That introduction didn't work out, so may I ask one more favor?

    Would you introduce me to Odile Marchand? It's quite all right to say no.

    Thank you,
    Maya
    """
  tab.click("Copy the letter to Odile")
  usual = tab.copied() else ""
  expect usual.contains("I'm writing for Maya Okafor") and usual.ends_with("Thank you,\nGreta")
}

test "a follow-up can be canceled, restored and refused, and the first yes still stands" {
  tab = follow_up_to_greta()
  tab.click("Cancel all that are waiting")
  expect left_on_requests(tab, ["Greta", "Odile"]) == ["1 of 2 left", "all"]
  expect tab.is_visible("Carry on from Greta")

  for name in ["Greta", "Odile"] { tab.click("Restore the request to {name}") }
  record_no(tab, "Greta")
  expect left_on_requests(tab, ["Greta", "Odile"]) == ["0 of 2 left", "all"]
  raise_allowance(tab, "Greta Hoffman")
  expect tab.texts(css(".introduction:last-child .eyebrow"))
    == ["1. Agreed", "2. Agreed", "3. Declined"]
  expect tab.texts(css(".status-agreed .row")) == ["Carry on from Poppy", "Greta said no for Maya."]
}

test "Jonah's link waits for his allowance, and its address says why once he has opted out" {
  tab = open_tab("/")
  tab.click(css(".names", text: "Maya → Jonah → Zadie → Dev"))
  for label in ["Draft 3 requests", "Jonah said yes"] { tab.click(label) }
  record_no(tab, "Zadie")
  expect tab.texts(css(".status-agreed .row")) == ["Jonah has no allowance left."]
  raise_allowance(tab, "Jonah Whitfield")
  tab.click("Carry on from Jonah")
  expect routes_on(tab)[0] == "Maya → Jonah → Poppy → Omar → Dev 63"

  kept = tab.address()
  tab.visit("/people/jonah-whitfield")
  tab.click("Opt Jonah out")
  tab.visit(kept)
  expect routes_on(tab) == []
  expect tab.texts(css(".routes p")) == ["Jonah has opted out, and won't be asked again."]
}

test "Poppy's kept address gives her opt-out as the reason, ahead of her spent allowance" {
  tab = after_gretas_no()
  tab.click("Carry on from Poppy")
  kept = tab.address()
  press_on_profile(tab, "poppy-lang", ["Lower the allowance", "Lower the allowance"])
  tab.visit(kept)
  expect tab.texts(css(".routes p")) == ["Poppy has no allowance left, and won't be asked again."]

  press_on_profile(tab, "poppy-lang", ["Opt Poppy out"])
  tab.visit(kept)
  expect tab.texts(css(".routes p")) == ["Poppy has opted out, and won't be asked again."]
}

test "Poppy's kept address gives her no as the reason, ahead of her opt-out" {
  tab = after_gretas_no()
  tab.click("Carry on from Poppy")
  kept = tab.address()
  tab.click("Draft 4 requests")
  record_no(tab, "Poppy")
  press_on_profile(tab, "poppy-lang", ["Opt Poppy out"])
  tab.visit(kept)
  expect tab.texts(css(".routes p")) == ["Poppy said no for Maya, and won't be asked again."]
}

fn carrying_on_from_poppy(yeses: Size = 1) -> BrowserTab {
  tab = open_requests(declined_after(yeses))
  tab.click("Carry on from Poppy")
  tab
}

test "the link's address names no row, and has the limit that was last chosen" {
  tab = carrying_on_from_poppy(yeses: 2)
  expect tab.address() == "/?seeker=maya-okafor&goal=publishing&via=3&yes=0-0"
  tab.type("Most go-betweens", "5")
  tab.click("Requests")
  tab.click("Carry on from Poppy")
  expect tab.value("Most go-betweens") == "5"
}

test "a link, or picking another graduate, returns to ordinary routes" {
  tab = carrying_on_from_poppy()
  tab.click("Back to ordinary routes")
  expect routes_on(tab)[0] == "Maya → Jonah → Wren → Ingrid → Rafael 63"
  expect tab.count(css(".carrying-on")) == 0

  tab.back()
  tab.click(css("#dot-maya-okafor"))
  expect tab.is_visible("Already said yes")
  if each(true, false) {
    tab.type("Graduate", "kenji-mori")
  } else {
    tab.click(css("#dot-kenji-mori"))
  }

  expect tab.count(css(".carrying-on")) == 0 and routes_on(tab)[0].starts_with("Kenji")
}

test "the menu leads back to carrying on only while the yes can be used" {
  tab = carrying_on_from_poppy()
  tab.click(css(".carrying-on .name"))
  tab.click("Routes")
  expect tab.is_visible("Already said yes")
  tab.click(css(".carrying-on .name"))
  tab.click("Opt Poppy out")
  tab.click("Routes")
  expect tab.count(css(".carrying-on")) == 0 and tab.count(css(".route")) > 0
}

test "nobody who said yes in that introduction is the end, and the page says so" {
  tab = carrying_on_from_poppy(yeses: 2)
  name = each("Poppy Lang", "Greta Hoffman")
  tab.type("Hopes to meet", name)
  tab.press("enter")
  expect tab.texts(css(".routes p")) == [
    "{name} said yes in that introduction, so these routes don't end there. Try someone else to meet.",
  ]
}

test "an address offers no route for a yes that's another graduate's, another term's or no yes" {
  (seeker, yes, name) = each(
    ("kenji-mori", "0-0", "Kenji"),
    ("maya-okafor", "1-0", "Maya"),
    ("maya-okafor", "0-1", "Maya"),
    ("maya-okafor", "0-99", "Maya"),
    ("maya-okafor", "0--1", "Maya"),
  )
  tab = open_requests(declined_after(1))
  address: Href = "/?seeker={seeker}&yes={yes}"
  tab.visit(address)
  expect routes_on(tab) == [] and tab.is_visible("Back to ordinary routes")
  expect tab.texts(css(".routes p")) == ["{name} has no such yes to carry on from this term."]
}

test "a tab that missed a new term drafts no follow-up, even if the new term has the same yes" {
  tab = carrying_on_from_poppy()
  text = (tab.stored(:local, "ledger") else "").replace(`"term":0`, `"term":1`)
  tab.store(:local, "ledger", text, is_heard: false)
  tab.click("Draft 4 requests")
  expect tab.is_visible(other_tab_warning)
  tab.visit("/requests")
  expect tab.texts(css(".stage")) == ["Declined"]
}

test "a tab that missed a no drafts nothing to that helper" {
  tab = open_tab("/")
  save_in(tab, declined_after(1), is_heard: false)
  tab.click("Draft 3 requests")
  expect tab.is_visible("Someone on that route can no longer be asked, so nothing was drafted.")
  tab.visit("/requests")
  expect tab.texts(css(".stage")) == ["Declined"]
}

test "after a no and a follow-up, each screen fits a phone, and random clicks break nothing" {
  set_time_limit(120s)
  tab = follow_up_to_greta()
  tab.resize(360, 740)
  expect not tab.overflows_horizontally(css("html"))
  tab.click("Carry on from Poppy")
  expect not tab.overflows_horizontally(css("html"))
  tab.run_random_steps(40)
}
