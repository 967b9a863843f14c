import test_tabs { css, open_tab }

with test_tabs

test "a group ties only those whose years overlap" {
  tab = open_tab("/people/greta-hoffman")
  tab.click(css(".stint a", text: "Margin Quarterly"))
  expect tab.texts(css("hgroup .strength")) == ["Warm 59", "Close 86"]
  expect tab.texts(css(".membership .name"))
    == ["Walter Osei", "Winnie Achebe", "Rafael Duarte", "Odile Marchand", "Greta Hoffman"]
  expect tab.texts(css(".verdict > :last-child"))
    == ["Warm 59", "No overlap", "Close 86", "Close 86", "2019–2022"]

  // Walter shares only 2019 with her, which is the 22nd of the 29 years that are drawn.
  walter = tab.attribute(css("[aria-label='Compare with Walter Osei'] .shared"), "style") else ""
  expect walter.contains("left: 72.41%") and walter.contains("width: 3.45%")

  tab.click("Compare with Winnie Achebe")
  expect tab.texts(css(".verdict > :last-child"))
    == ["Close 94", "2003–2012", "Close 86", "No overlap", "No overlap"]
  expect tab.count(css(".shared")) == 3
}

test "every group is listed, smallest first, and leads to its people" {
  tab = open_tab("/groups")
  expect tab.count(css(".group")) == 38
  expect tab.texts(css(".group > small"))[0] == "6 people at a time · 8 in the network"
  tab.click(css("h3", text: "Ancient Greek"))
  tab.click("Ruth Castellan")
  expect tab.texts(css("h1")) == ["Ruth Castellan"]
}

test "an unknown group isn't found" {
  expect open_tab("/groups/chess").is_visible("There's nothing at this address")
}
