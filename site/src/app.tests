import test_tabs { css, open_tab }
import ./helpers { left_on_requests }

with test_tabs

test "the example in README.md runs as it's shown" {
  tab = open_tab("/")
  expect ["Graduate", "Hopes to meet", "Most go-betweens"].map(field => tab.value(field))
    == ["maya-okafor", "someone in publishing", "3"]
  expect tab.texts(css(".open .eyebrow, .open .names, .open .score b"))
    == ["Strongest", "Maya → Poppy → Greta → Rafael", "63"]
  expect tab.texts(css(".chain .strength")) == ["Warm 63", "Close 72", "Close 86"]

  tab.click("Draft 3 requests")
  expect left_on_requests(tab, ["Poppy", "Greta", "Rafael"])
    == ["2 of 3 left", "1 of 2 left", "2 of 3 left"]
  expect tab.texts(css(".next h3")) == ["Helping Maya Okafor meet Rafael Duarte"]
  for at, name in ["Poppy", "Greta", "Rafael"] {
    expect tab.texts(css(".stage, .next .eyebrow")) == ["Under way", "{at + 1}. Ready to send"]
    tab.click("Copy the letter to {name}")
    expect (tab.copied() else "").contains("Hi {name},")
    tab.click("{name} said yes")
  }

  expect tab.texts(css(".stage")) == ["Introduced"]
}

test "an unknown address offers a way back" {
  tab = open_tab("/nowhere")
  tab.click("Find a route instead")
  expect tab.value("Hopes to meet") == "someone in publishing"
}

test "every screen fits a phone" {
  set_time_limit(120s)
  tab = open_tab("/")
  tab.resize(360, 740)
  tab.click("Draft 3 requests")
  for address in ["/", "/requests", "/people", "/people/ingrid-vance", "/groups", "/groups/crew"] {
    tab.visit(address)
    expect not tab.overflows_horizontally(css("html"))
  }
}

test "clicking and typing at random never breaks the page" {
  set_time_limit(120s)
  tab = open_tab("/")
  tab.click("Draft 3 requests")
  tab.run_random_steps(60)
}
