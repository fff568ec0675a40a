import test_tabs { css, open_tab }

with test_tabs

test "a reload or a copied link brings back the same run" {
  tab = open_tab("/")
  tab.click("Grant 300 Orchard St")
  tab.click("Next year")
  tab.type("Yearly budget", "250000")
  tab.click("Next year")
  figures = tab.texts(css(".town dd"))
  tab.click("Copy link")
  expect tab.copied()?.ends_with("/?run=7-400000.2-250000") == true
  tab.reload()
  expect tab.texts(css(".town dd")) == figures and tab.is_visible("Year 3 budget hearing")
  expect tab.texts(css(".funding strong")) == ["$250,000"]
  expect tab.count(css(".toast")) == 0
}

test "a damaged link starts a new run, and says so" {
  tab = open_tab("/?run=7-400000.oops")
  expect tab.is_visible("That link couldn't be read, so this is a new run.")
  expect tab.is_visible("Year 1 budget hearing") and tab.address() == "/?run=7"
}

test "new winters are different winters" {
  tab = open_tab("/")
  tab.type("Year", "10")
  figures = tab.texts(css(".town dd"))
  tab.click("New winters")
  expect tab.is_visible("Year 1 budget hearing")
  tab.type("Year", "10")
  expect tab.texts(css(".town dd")) != figures
}
