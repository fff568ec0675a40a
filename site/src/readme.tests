// The example in README.md, step by step.
import test_tabs { BrowserTab, css, open_tab, wait }
import ./readings { bars, only_text, planned_work, prospect, year_shown }

with test_tabs

fn run_to_the_end(tab: BrowserTab) {
  tab.click("Run")
  wait(42s)
  expect year_shown(tab) == 30
}

test "the README's example goes as it says" {
  set_time_limit(2m)
  tab = open_tab("/")
  expect planned_work(tab) == "19 seals, 4 overlays"
  expect planned_work(tab, policy: "worst_first") == "1 rebuild"
  run_to_the_end(tab)
  expect only_text(tab, ".verdict h2") == "Sealbury ends 36 points ahead"
  expect bars(tab, "Average score") == ("67", "31") and bars(tab, "Potholes") == ("5,487", "18,876")

  tab.type("Year", "10")
  expect tab.is_visible("Year 11 budget hearing")
  expect tab.is_visible("100 Ridge Rd · Marcus Okafor")
  expect prospect(tab, "100 Ridge Rd") == "Rebuild for $302,610. It would push out 1 rebuild."
  tab.click("Grant 100 Ridge Rd")
  tab.click("Adopt the plan for year 11")
  expect tab.has_text(css(".toast"), "Years 11 to 30 were replaced.")
  run_to_the_end(tab)
  expect tab.is_visible(
    "You granted 1 request. With none, Sealbury would have scored 67 and had 5,487 potholes, "
      + "against your 66 and 5,485."
  )

  tab.type("Year", "10")
  tab.click("Withdraw 100 Ridge Rd")
  tab.type("Yearly budget", "200000")
  expect planned_work(tab) == "4 seals" and planned_work(tab, policy: "worst_first") == "No work"
  tab.click("Adopt the plan for year 11")
  run_to_the_end(tab)
  expect only_text(tab, ".verdict header p") == "After thirty years, and $8,000,000 each"
  expect bars(tab, "Average score") == ("37", "16")
  expect bars(tab, "Potholes") == ("10,070", "21,883")
}
