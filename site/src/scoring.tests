import test_tabs { css, open_tab }

test "the sum that's shown gives the score that's shown" with test_tabs {
  tab = open_tab("/groups")
  tab.click("How ties are judged")
  expect tab.texts(css("dialog .strength")) == ["Warm 63"]
  tab.type(css("#size"), "8")
  tab.type(css("#years"), "4")
  expect tab.texts(css(".sum")) == ["100 × 40 ÷ (40 + 300), rounded up"]
  expect tab.texts(css("dialog .strength")) == ["Faint 12"]
  tab.click("Got it")
  expect tab.count(css(".sum")) == 0
}
