import test_tabs { BrowserTab, css, open_tab }
import ../helpers {
  after_gretas_no, declined_after, left_on_profile, left_on_requests, open_requests,
  press_on_profile, record_no, routes_on,
}

with test_tabs

fn draft(tab: BrowserTab, address: Href, names: Str) {
  tab.visit(address)
  tab.click(css(".names", text: names))
  tab.click(css(".commit button"))
}

fn letters_on(tab: BrowserTab) -> List<Text> { tab.texts(css(".letter .eyebrow")) }

test "taking back a no doesn't ask, lasts through a reload, and lets the introduction be made" {
  tab = after_gretas_no()
  expect tab.texts(css(".workload h2")) == ["2 people have been asked this term"]
  tab.click("Take back Greta's no")
  expect tab.count(css("[data-kind]")) == 0
  for _ in 0..2 {
    expect tab.texts(css(".introduction > .row > *"))
      == ["Maya Okafor → Rafael Duarte", "Under way", "Cancel all that are waiting"]
    expect letters_on(tab) == ["1. Agreed", "2. Ready to send", "3. Waiting its turn"]
    expect tab.texts(css(".letter .row"))
      == ["Copy Cancel", "Greta said yes Greta said no Copy Cancel", "Copy Cancel"]
    expect left_on_requests(tab, ["Poppy", "Greta", "Rafael"])
      == ["2 of 3 left", "1 of 2 left", "2 of 3 left"]
    expect tab.texts(css(".workload h2")) == ["3 people have been asked this term"]
    tab.reload()
  }

  for name in ["Greta", "Rafael"] { tab.click("{name} said yes") }
  expect tab.texts(css(".stage")) == ["Introduced"]
}

test "a no that's taken back is gone from routes, from the profile and from a kept address" {
  tab = after_gretas_no()
  tab.click("Carry on from Poppy")
  kept = tab.address()
  tab.back()
  tab.click("Take back Greta's no")

  tab.visit("/?goal=greta-hoffman")
  expect routes_on(tab) == ["Maya → Poppy → Greta 63", "Maya → Jonah → Zadie → Samir → Greta 50"]
  tab.visit("/people/greta-hoffman")
  expect tab.texts(css(".offer a")) == ["Helping Maya reach Rafael Duarte"]
  expect tab.is_visible("Introduce Maya to Greta")
  tab.visit(kept)
  expect routes_on(tab) == []
  expect tab.texts(css(".routes p")) == ["Maya has no such yes to carry on from this term."]
}

test "the last helper's no can be taken back and recorded again, and always takes just one" {
  tab = open_requests(declined_after(2))
  expect left_on_requests(tab, ["Rafael"]) == ["2 of 3 left"]
  tab.click("Take back Rafael's no")
  expect letters_on(tab) == ["1. Agreed", "2. Agreed", "3. Ready to send"]
  expect tab.texts(css(".letter .row"))
    == ["Copy", "Copy Cancel", "Rafael said yes Rafael said no Copy Cancel"]
  expect left_on_requests(tab, ["Rafael"]) == ["2 of 3 left"]

  record_no(tab, "Rafael")
  expect tab.texts(css(".stage")) == ["Declined"] and tab.is_visible("Carry on from Greta")
  expect left_on_requests(tab, ["Rafael"]) == ["2 of 3 left"]
}

test "what a no canceled in another introduction stays canceled, and can then be restored" {
  tab = open_tab("/")
  tab.click("Draft 3 requests")
  draft(tab, "/?goal=odile-marchand", "Maya → Poppy → Greta → Odile")
  tab.click(css(".introduction:last-child button", text: "Poppy said yes"))
  record_no(tab, "Greta")
  tab.click("Take back Greta's no")
  expect tab.texts(css(".stage")) == ["Broken", "Under way"]
  expect letters_on(tab)[..3] == ["1. On hold", "2. Canceled", "3. On hold"]
  expect left_on_requests(tab, ["Greta"]) == ["1 of 2 left"]

  tab.click("Restore the request to Greta")
  expect tab.texts(css(".stage")) == ["Under way", "Under way"]
  expect left_on_requests(tab, ["Greta"]) == ["0 of 2 left"]
}

test "a no that took its helper's last allowance can be taken back" {
  tab = open_tab("/")
  draft(tab, "/", "Maya → Jonah → Zadie → Dev")
  record_no(tab, "Jonah")
  expect left_on_requests(tab, ["Jonah"]) == ["0 of 1 left"]
  expect tab.texts(css(".workload h2")) == ["1 person has been asked this term"]

  tab.click("Take back Jonah's no")
  expect letters_on(tab) == ["1. Ready to send", "2. Waiting its turn", "3. Waiting its turn"]
  expect left_on_requests(tab, ["Jonah", "Zadie", "Dev"])
    == ["0 of 1 left", "1 of 2 left", "1 of 2 left"]
}

test "taking back a no for one graduate leaves the helper's no for another" {
  tab = after_gretas_no()
  draft(tab, "/?seeker=samir-haddad&goal=greta-hoffman", "Samir → Hugo → Greta")
  tab.click("Hugo said yes")
  record_no(tab, "Greta")
  tab.click(css(".introduction:last-child button", text: "Take back Greta's no"))
  expect tab.texts(css(".stage")) == ["Declined", "Under way"]
  expect left_on_requests(tab, ["Greta"]) == ["0 of 2 left"]
  tab.visit("/people/greta-hoffman")
  expect tab.texts(css(".offer a"))
    == ["Helping Maya reach Rafael Duarte", "Said no for Samir Haddad"]
}

const warning = "The no is taken back, but not every letter could wait again. Each one that's still canceled says why."

test "a letter whose helper has since run out stays canceled, and the page says why" {
  tab = after_gretas_no()
  tab.visit("/people/rafael-duarte")
  for _ in 0..3 { tab.click("Lower the allowance") }
  for label in ["Requests", "Take back Greta's no"] { tab.click(label) }
  expect tab.texts(css("[data-kind]")) == ["{warning} ×"]
  tab.reload()
  expect tab.texts(css(".stage")) == ["Broken"]
  expect letters_on(tab) == ["1. Agreed", "2. On hold", "3. Canceled"]
  expect tab.texts(css(".status-canceled .row")) == ["Rafael has no allowance left."]
}

test "after another route to the same person, taking back the no only frees its helper" {
  tab = after_gretas_no()
  for label in ["Find another route", "Draft 4 requests", "Take back Greta's no"] {
    tab.click(label)
  }

  expect tab.is_visible(warning) and tab.texts(css(".stage")) == ["Under way", "Called off"]
  expect tab.texts(css(".status-canceled .row"))
    == ["Maya has another introduction to Rafael.", "Rafael has since been asked by another route."]
  expect left_on_requests(tab, ["Greta", "Rafael"]) == ["all", "2 of 3 left"]
  expect routes_on(open_tab("/?goal=greta-hoffman"))[0] == "Maya → Poppy → Greta 63"

  tab.click("Cancel all that are waiting")
  tab.click("Restore the request to Greta")
  tab.click(css(".introduction:last-child [aria-label='Restore the request to Rafael']"))
  expect tab.texts(css(".stage")) == ["Called off", "Under way"]
}

test "a follow-up replaces the button until it's canceled, and then can't be restored" {
  tab = open_requests(declined_after(2))
  for label in ["Carry on from Greta", "Draft 2 requests"] { tab.click(label) }
  expect tab.texts(css(".status-declined .row"))
    == ["This no can't be taken back while Maya's follow-up to Greta stands."]

  for label in ["Cancel all that are waiting", "Take back Rafael's no"] { tab.click(label) }
  tab.reload()
  expect tab.texts(css(".stage")) == ["Called off", "Under way"]
  expect tab.texts(css(".status-canceled .row"))
    == ["The no that led to this follow-up has been taken back.", "Restore"]
}

test "taking back the no of someone who has since opted out calls the introduction off" {
  tab = after_gretas_no()
  press_on_profile(tab, "greta-hoffman", ["Opt Greta out"])
  for label in ["Requests", "Take back Greta's no"] { tab.click(label) }
  expect tab.texts(css(".stage")) == ["Called off"]
  expect letters_on(tab) == ["1. Agreed", "2. Canceled", "3. Canceled"]
  expect tab.texts(css(".status-canceled .row")) == ["Greta has opted out.", "Greta has opted out."]
  expect left_on_profile(tab, "greta-hoffman") == "Opted out"
}

test "a no can be taken back after its helper's allowance is lowered to the one that it took" {
  tab = after_gretas_no()
  press_on_profile(tab, "greta-hoffman", ["Lower the allowance"])
  for label in ["Requests", "Take back Greta's no"] { tab.click(label) }
  expect tab.texts(css(".stage")) == ["Under way"]
  expect left_on_requests(tab, ["Greta"]) == ["0 of 1 left"]
}
