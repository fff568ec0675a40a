import test_tabs { css, open_tab, wait }
import ../readings { year_shown }

with test_tabs

test "the years run until they're paused" {
  tab = open_tab("/")
  tab.click("Run")
  wait(3s)
  tab.click("Pause")
  wait(1m)
  expect year_shown(tab) == 3
}

test "a fast run stops by itself at year 30, and can be replayed" {
  tab = open_tab("/")
  tab.click("Fast")
  tab.click("Run")
  wait(12s)
  expect year_shown(tab) == 30 and tab.is_disabled("Next year")
  tab.click("Replay")
  expect year_shown(tab) == 1
}

test "stepping or dragging the timeline pauses the run" {
  tab = open_tab("/")
  tab.click("Run")
  tab.click("Next year")
  wait(1m)
  expect year_shown(tab) == 2
  tab.click("Run")
  tab.type("Year", "20")
  wait(1m)
  expect year_shown(tab) == 20
}

test "the timeline shows the winters that have been played, and no others" {
  tab = open_tab("/")
  tab.type("Year", "4")
  tab.type("Year", "1")
  expect tab.count(css(".winter-hard")) == 3 and tab.count(css(".winter-ordinary")) == 1
  expect tab.count(css(".current.winter-hard + .winter-ordinary")) == 1
  expect tab.has_text(css(".news"), "Hard winter")
}
