import test_tabs { css, open_tab }
import ../helpers { declined_after, left_on_profile, open_requests }

with test_tabs

test "a profile shows someone's groups to scale, and their ties in order" {
  tab = open_tab("/people/maya-okafor")
  expect tab.texts(css(".stint small"))
    == ["Club · 2022–2026", "Job · 2023–2025", "Class · 2023", "Class · 2023"]
  cafe = tab.attribute(css(".stint:nth-child(3) .stay"), "style") else ""
  expect cafe.contains("left: 20") and cafe.contains("width: 60")
  expect tab.is_visible("Tied to 6 people")
  expect tab.texts(css(".contacts .strength"))
    == ["Warm 63", "Warm 63", "Familiar 46", "Familiar 46", "Familiar 46", "Faint 4"]
  tab.click("Poppy Lang")
  expect tab.texts(css("h1")) == ["Poppy Lang"]
}

test "opting out asks first, cancels what was waiting on them, and takes them off every route" {
  tab = open_tab("/")
  tab.click("Draft 3 requests")
  tab.click(css(".letter .name", text: "Poppy Lang"))
  tab.click("Opt Poppy out")
  expect tab.is_visible("This cancels 2 requests that Poppy has yet to answer or pass on.")
  tab.click("Keep helping")
  expect tab.is_visible("Helping Maya reach Rafael Duarte")

  tab.click("Opt Poppy out")
  tab.click("Opt out")
  tab.visit("/requests")
  expect tab.texts(css(".letter .eyebrow")) == ["1. Canceled", "2. Canceled", "3. On hold"]
  expect tab.texts(css(".letter small")) == ["Poppy has opted out.", "Poppy has opted out."]
  tab.click("Routes")
  expect tab.count(css(".names")) > 0
    and not tab.texts(css(".names")).any(names => names.contains("Poppy"))

  tab.visit("/people/poppy-lang")
  tab.click("Opt Poppy back in")
  expect tab.texts(css(".offer .allowance")) == ["3 of 3 left"]
}

test "an allowance goes no lower than what's used, and no higher than six" {
  tab = open_tab("/")
  tab.click("Draft 3 requests")
  tab.click(css(".letter .name", text: "Greta Hoffman"))
  tab.click("Lower the allowance")
  expect tab.texts(css(".offer .allowance")) == ["0 of 1 left"]
    and tab.is_disabled("Lower the allowance")
  for _ in 0..5 { tab.click("Raise the allowance") }
  expect tab.texts(css(".offer .allowance")) == ["5 of 6 left"]
    and tab.is_disabled("Raise the allowance")
}

test "browsing doesn't lose track of the graduate who's being helped" {
  tab = open_tab("/?seeker=kenji-mori&goal=law&via=2")
  tab.click("People")
  tab.click("Amara Diallo")
  expect tab.is_visible("Introduce Kenji to Amara")
  tab.click("Routes")
  expect tab.value("Hopes to meet") == "someone in law" and tab.value("Most go-betweens") == "2"
}

test "each link to the planner is for the graduate whom it names" {
  tab = open_tab("/people/kenji-mori")
  tab.click("Find a route for Kenji")
  expect tab.address() == "/?seeker=kenji-mori&via=3"
  tab.click(css(".chain .name", text: "Amara Diallo"))
  tab.click("Introduce Kenji to Amara")
  expect tab.address() == "/?seeker=kenji-mori&goal=amara-diallo&via=3"
  tab.click("Draft 2 requests")
  expect tab.texts(css(".introduction h2")) == ["Kenji Mori → Amara Diallo"]
  tab.click("Cancel all that are waiting")
  tab.click("Find another route")
  expect tab.texts(css(".open .names")) == ["Kenji → Lucía → Amara"]
}

test "opting out asks first about even one request, and ends the offer of an introduction" {
  tab = open_tab("/")
  tab.click("Draft 3 requests")
  tab.click(css(".letter .name", text: "Rafael Duarte"))
  expect tab.is_visible("Introduce Maya to Rafael")
  tab.click("Opt Rafael out")
  expect tab.is_visible("This cancels 1 request that Rafael has yet to answer or pass on.")
  tab.click("Opt out")
  expect not tab.is_visible("Introduce Maya to Rafael")
}

test "a stranger has no profile" {
  expect open_tab("/people/nobody").is_visible("There's nothing at this address")
}

test "a profile lists a no, and offers an introduction only to other graduates" {
  tab = open_requests(declined_after(1))
  tab.click(css(".letter .name", text: "Greta Hoffman"))
  expect tab.texts(css(".offer a")) == ["Said no for Maya Okafor"]
  expect tab.count(css(".heading a")) == 0

  tab.click("Routes")
  tab.type("Graduate", "samir-haddad")
  tab.click("Requests")
  tab.click(css(".letter .name", text: "Greta Hoffman"))
  expect tab.texts(css(".heading a")) == ["Introduce Samir to Greta"]
}

test "a lowered allowance outlasts opting out and back in, and a new term" {
  tab = open_tab("/people/ingrid-vance")
  for _ in 0..2 { tab.click("Lower the allowance") }
  tab.click("Opt Ingrid out")
  tab.click("Opt Ingrid back in")
  expect left_on_profile(tab, "ingrid-vance") == "2 of 2 left"

  tab.click("Routes")
  tab.click("Draft 3 requests")
  tab.click("Start a new term")
  tab.click("Clear and start")
  expect tab.count(css(".letter")) == 0 and left_on_profile(tab, "ingrid-vance") == "2 of 2 left"
}
