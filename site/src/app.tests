import test_tabs { open_tab }

with test_tabs

test "an unknown address offers a way back" {
  tab = open_tab("/nowhere")
  tab.click("Find a route instead")
  expect tab.value("Hopes to meet") == "someone in publishing"
}
