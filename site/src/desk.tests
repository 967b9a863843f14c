import test_tabs { css, open_tab }

with test_tabs

test "someone who opted out isn't a go-between after a saved request turns out to be unreadable" {
  tab = open_tab("/people/poppy-lang")
  tab.click("Opt Poppy out")
  tab.click("Routes")
  tab.click("Draft 3 requests")

  // Maya never overlapped with Walter, which is how a request looks once a year is corrected.
  text = tab.stored(:local, "ledger") else panic("it was saved")
  tab.store(
    :local,
    "ledger",
    text.replace(`"helper":3,`, `"helper":15,`).replace(`"sender":3,`, `"sender":15,`),
  )
  tab.visit("/")
  expect tab.has_text(css(".alert"), "couldn't be read")
  expect tab.texts(css(".names"))[0] == "Maya → Jonah → Zadie → Dev"

  tab.click("Draft 3 requests")
  tab.visit("/people/poppy-lang")
  expect tab.texts(css(".offer .allowance")) == ["Opted out"]
}
