import test_tabs { css, open_tab }

test "the directory finds someone by their job, and shows what they have left" with test_tabs {
  tab = open_tab("/")
  tab.click("Draft 3 requests")
  tab.click("People")
  expect tab.has_text(css("hgroup"), "66 of 72 members")
  tab.type(css("input[type=search]"), "cookbook")

  // Greta overlaps with Nell, Imogen and Darius at the paper, Odile, Rafael and Walter at the
  // quarterly, and Samir, Poppy and Hugo at the bakery.
  expect test_tabs.becomes_true(2s, () => tab.texts(css("tbody .name")) == ["Greta Hoffman"])
  expect tab.texts(css("tbody td")).ends_with(["Food", "2018", "9", "Can help", "1 of 2 left"])

  tab.click("Greta Hoffman")
  tab.back()
  expect tab.texts(css("tbody .name")) == ["Greta Hoffman"]
}

test "the directory doesn't count on anyone who has opted out or has nothing left" with test_tabs {
  tab = open_tab("/people/walter-osei")
  tab.click("Lower the allowance")
  tab.visit("/people?search=judith")
  expect tab.has_text(css("hgroup"), "65 of 72 members")
  expect tab.texts(css("tbody td")).ends_with(["Opted out", ""])
}
