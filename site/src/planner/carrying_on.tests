import test_tabs { BrowserTab, css, open_tab }
import ../helpers { declined_after, left_of, open_requests, record_no }

with test_tabs

fn routes_on(tab: BrowserTab) -> List<Text> {
  scores = tab.texts(css(".score b"))
  List.filled_by(scores.size, at => "{tab.texts(css(".names"))[at]} {scores[at]}")
}

fn raise_allowance(tab: BrowserTab, name: Str) {
  tab.click(css(".workload .name", text: name))
  tab.click("Raise the allowance")
  tab.back()
}

test "carrying on from Poppy scores only the later hops, and the goal and limit can be changed" {
  tab = open_requests(declined_after(1))
  tab.click("Carry on from Poppy")
  expect tab.has_text(css(".carrying-on"), "Carrying on from Poppy Lang")
  expect routes_on(tab)
    == ["Maya → Poppy → Hugo → Odile → Rafael 54", "Maya → Poppy → Nell → Walter → Rafael 46"]
  expect tab.texts(css(".hop"))[0] == "Already said yes" and tab.count(css(".hop .strength")) == 3
  expect tab.count(css(".leg")) == 4 and tab.count(css(".leg:first-of-type text")) == 0

  // That's by way of Hugo and Greta, and Poppy's tie to Hugo is 30/38.
  expect tab.texts(css(".forgone"))
    == ["A route with a weakest link of 79 was passed over. Greta Hoffman said no for Maya."]

  tab.type("Hopes to meet", "someone in publishing")
  tab.press("enter")
  expect routes_on(tab) == [
    "Maya → Poppy → Hugo → Rosa → Hana 72",
    "Maya → Poppy → Eli → Anika → Hana 64",
    "Maya → Poppy → Omar → Dev 63",
  ]
  tab.type("Most go-betweens", "1")
  tab.reload()
  expect routes_on(tab) == ["Maya → Poppy → Nell 46"] and tab.is_visible("Already said yes")
}

// Poppy and Greta have said yes and Rafael no, and Maya has carried on from Greta to Odile.
fn follow_up_to_greta() -> BrowserTab {
  tab = open_tab("/")
  for label in ["Draft 3 requests", "Poppy said yes", "Greta said yes"] { tab.click(label) }
  record_no(tab, "Rafael")
  expect left_of(tab, ["Rafael"]) == ["2 of 3 left"]
  tab.click("Carry on from Greta")
  expect tab.value("Hopes to meet") == "someone in publishing"
  expect routes_on(tab) == ["Maya → Greta → Odile 86", "Maya → Greta → Hugo → Rosa → Hana 72"]
  tab.click("Draft 2 requests")
  tab
}

test "carrying on from Greta needs no tie, and drafts a follow-up that takes one from her" {
  tab = follow_up_to_greta()
  tab.reload()
  expect left_of(tab, ["Greta", "Odile", "Poppy"]) == ["0 of 2 left", "1 of 2 left", "2 of 3 left"]
  expect tab.texts(css(".status-agreed .row"))
    == ["Carry on from Poppy", "Greta has no allowance left."]
  expect tab.texts(css(".letter .eyebrow"))[0] == "1. Ready to send"
  tab.click("Copy the letter to Greta")
  expect tab.copied() == """
    Subject: Helping Maya Okafor meet Odile Marchand

    Hi Greta,

    Thank you for helping me once already. That introduction didn't work out, so may I ask one more favor?

    Would you introduce me to Odile Marchand? It's quite all right to say no.

    Thank you,
    Maya
    """
  tab.click("Copy the letter to Odile")
  usual = tab.copied() else ""
  expect usual.contains("I'm writing for Maya Okafor") and usual.ends_with("Thank you,\nGreta")
}

test "a follow-up can be canceled, restored and refused, and the first yes still stands" {
  tab = follow_up_to_greta()
  tab.click("Cancel all that are waiting")
  expect left_of(tab, ["Greta", "Odile"]) == ["1 of 2 left", "all"]
  expect tab.is_visible("Carry on from Greta")

  for name in ["Greta", "Odile"] { tab.click("Restore the request to {name}") }
  record_no(tab, "Greta")
  expect left_of(tab, ["Greta", "Odile"]) == ["0 of 2 left", "all"]
  raise_allowance(tab, "Greta Hoffman")
  expect tab.texts(css(".introduction:last-child .eyebrow"))
    == ["1. Agreed", "2. Agreed", "3. Declined"]
  expect tab.texts(css(".status-agreed .row")) == ["Carry on from Poppy", "Greta said no for Maya."]
}

test "Jonah's link waits for his allowance, and its address says why once he has opted out" {
  tab = open_tab("/")
  tab.click(css(".names", text: "Maya → Jonah → Zadie → Dev"))
  for label in ["Draft 3 requests", "Jonah said yes"] { tab.click(label) }
  record_no(tab, "Zadie")
  expect tab.texts(css(".status-agreed .row")) == ["Jonah has no allowance left."]
  raise_allowance(tab, "Jonah Whitfield")
  tab.click("Carry on from Jonah")
  expect routes_on(tab)[0] == "Maya → Jonah → Poppy → Omar → Dev 63"

  kept = tab.address()
  tab.visit("/people/jonah-whitfield")
  tab.click("Opt Jonah out")
  tab.visit(kept)
  expect routes_on(tab) == []
  expect tab.texts(css(".routes p")) == ["Jonah has opted out, and won't be asked again."]
}
