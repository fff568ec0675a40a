import test_tabs { css, open_tab, wait }

with test_tabs

test "the keys step, run and switch the maps" {
  tab = open_tab("/")
  for key in ["b", "n", "n", "n", "b"] { tab.press(key) }

  expect tab.texts(css(".clock")) == ["Year 2 of 30"]
  tab.press("p")
  wait(2s)
  tab.press("p")
  wait(1m)
  expect tab.texts(css(".clock")) == ["Year 4 of 30"]
  tab.press("i")
  expect tab.attribute("As last inspected", "aria-pressed") == "true"
}

test "typing in the search box runs no shortcut" {
  tab = open_tab("/")
  tab.click("Who's next")
  tab.press_in("Search", "n")
  expect tab.texts(css(".clock")) == ["Year 0 of 30"]
}
