import test_tabs { css, open_tab }

with test_tabs

test "the final report compares the towns" {
  tab = open_tab("/")
  tab.type("Year", "30")
  expect tab.texts(css(".verdict header > *"))
    == ["After thirty years, and $12,000,000 each", "Sealbury ends 36 points ahead"]
  expect tab.texts(css(".verdict b")) == ["67", "31", "5,487", "18,876", "$3.2M", "$11.7M"]
  expect tab.texts(css(".verdict li")) == [
    "To match that score, Worstead would have needed about $950,000 a year. You averaged $400,000.",
    "No request jumped the line.",
    "Somebody always waits. In Sealbury, 300 Depot Ave was poor or failed for 30 of the 30 years.",
  ]
  expect tab.count(css(".hearing")) == 0
  tab.click("Go back, and decide differently")
  expect tab.is_visible("Year 1 budget hearing")
}

test "the final report says what would have happened without the grants" {
  tab = open_tab("/")
  tab.click("Grant 300 Orchard St")
  tab.type("Year", "30")
  expect tab.texts(css(".verdict li"))[1].starts_with(
    "You granted 1 request. With none, Sealbury would have scored 67 and had 5,487 potholes"
  )
}

test "with no money at all, the towns end level" {
  tab = open_tab("/")
  tab.type("Yearly budget", "0")
  tab.type("Year", "30")
  expect tab.texts(css(".verdict header > *"))
    == ["After thirty years, and $0 each", "The towns end level"]
}

test "the budget that the report names does get Worstead to that score, and one below it doesn't" {
  tab = open_tab("/")
  for (budget, is_enough) in [("950000", true), ("900000", false)] {
    tab.type("Year", "0")
    tab.type("Yearly budget", budget)
    tab.type("Year", "30")
    score = tab.texts(css(".verdict b"))[1].to_int() else panic("a score is a number")
    expect (score >= 67) == is_enough
  }
}

test "the report doesn't say that no budget would have matched, when one on the slider does" {
  tab = open_tab("/?run=10" + "-525000".repeat(30))
  expect tab.texts(css(".verdict b"))[0] == "79"
  expect tab.texts(css(".verdict li"))[0].starts_with("To match that score")
}

test "the report's bars are in proportion to their figures" {
  tab = open_tab("/")
  tab.type("Year", "30")
  potholes = ".verdict section:nth-of-type(2)"
  expect tab.attribute(css("{potholes} .town-upkeep span span"), "style") == "width: 29%;"
  expect tab.attribute(css("{potholes} .town-worst_first span span"), "style") == "width: 100%;"
}
