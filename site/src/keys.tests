import test_tabs { open_tab, wait }
import ./readings { year_shown }

with test_tabs

test "the keys step, run and switch the maps" {
  tab = open_tab("/")
  for key in ["b", "n", "n", "n", "b"] { tab.press(key) }

  expect year_shown(tab) == 2
  tab.press("p")
  wait(2s)
  tab.press("p")
  wait(1m)
  expect year_shown(tab) == 4
  tab.press("i")
  expect tab.attribute("As last inspected", "aria-pressed") == "true"
}

test "typing in the search box runs no shortcut" {
  tab = open_tab("/")
  tab.click("Who's next")
  tab.press_in("Search", "n")
  expect year_shown(tab) == 0
}
