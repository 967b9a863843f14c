import test_tabs { css, open_tab }

with test_tabs

test "an unknown address offers a way back" {
  tab = open_tab("/nowhere")
  tab.click("Find a route instead")
  expect tab.value("Hopes to meet") == "someone in publishing"
}

test "every screen fits a phone" {
  set_time_limit(120s)
  tab = open_tab("/")
  tab.resize(360, 740)
  tab.click("Draft 3 requests")
  for address in ["/", "/requests", "/people", "/people/ingrid-vance", "/groups", "/groups/crew"] {
    tab.visit(address)
    expect not tab.overflows_horizontally(css("html"))
  }
}

test "clicking and typing at random never breaks the page" {
  set_time_limit(120s)
  tab = open_tab("/")
  tab.click("Draft 3 requests")
  tab.run_random_steps(60)
}
