import test_tabs { BrowserTab, css, open_tab }
import ../map/atlas
import ../readings { bars, bars_titled, only_text, rows_under }
import ../rules/plays { play_steadily }

with test_tabs

fn rows(tab: BrowserTab, table: Str) -> List<Text> {
  tab.texts(css(".verdict .{table} td")).chunks(3).map(cells => cells.join(" "))
}

// The report's closing remarks, when Sealbury has ended ahead.
data Remarks { catching_up: Text, grants: Text }

fn remarks(tab: BrowserTab) -> Remarks {
  [catching_up, grants, ..] = tab.texts(css(".verdict li")) else panic("Sealbury is ahead")
  Remarks { catching_up, grants }
}

test "the final report compares the towns" {
  tab = open_tab("/")
  tab.type("Year", "30")
  expect tab.texts(css(".verdict header > *"))
    == ["After thirty years, and $12,000,000 each", "Sealbury ends 36 points ahead"]
  expect tab.texts(css(".verdict b"))
    == ["67", "31", "5,487", "18,876", "$3.2M", "$11.7M", "33%", "86%"]
  expect rows(tab, "kinds") == ["Side streets 79 59", "Through streets 79 25", "Main roads 39 0"]
  expect tab.count(css(".choices")) == 0
  expect tab.texts(css(".verdict li")) == [
    "To match that score, Worstead would have needed about $875,000 a year. You averaged $400,000.",
    "No request jumped the line.",
    "Somebody always waits. In Sealbury, 300 Depot Ave was poor or failed for 30 of the 30 years.",
  ]
  expect tab.count(css(".hearing")) == 0
  tab.click("Go back, and decide differently")
  expect tab.is_visible("Year 1 budget hearing")
}

test "the final report says what would have happened without the grants" {
  tab = open_tab("/")
  tab.click("Grant 300 Orchard St")
  tab.type("Year", "30")
  expect remarks(tab).grants.starts_with(
    "You granted 1 request. With none, Sealbury would have scored 67 and had 5,487 potholes"
  )
}

const all_off = "All choices off, no grants"
const most_years = "Most years that a street was poor or failed"

test "the report shows what counting traffic bought, and what it cost" {
  tab = open_tab("/")
  tab.click("Count traffic")
  tab.type("Year", "30")
  expect bars(tab, "Rough driving") == ("13%", "86%")
  expect rows(tab, "kinds") == ["Side streets 45 59", "Through streets 77 25", "Main roads 73 0"]
  expect tab.texts(css(".kinds th")) == ["Average score by kind", "Sealbury", "Worstead"]
  expect rows(tab, "choices")
    == ["Average score 63 67", "Rough driving 13% 33%", "{most_years} 30 30"]
  expect tab.texts(css(".choices th"))
    == ["Sealbury, on the same budgets", "As you ran it", all_off]
}

test "the report shows what a promise bought, and what it cost" {
  (promise, score, rough, years, street) =
    each((10, 47, 43, 16, "500 Depot Ave"), (15, 61, 36, 19, "700 Main St"))
  tab = open_tab("/")
  tab.click("{promise} years")
  tab.type("Year", "30")
  expect rows(tab, "choices")
    == ["Average score {score} 67", "Rough driving {rough}% 33%", "{most_years} {years} 30"]
  expect tab.has_text(
    css(".verdict ul"),
    "{street} was poor or failed for {years} of the 30 years.",
  )
}

test "the comparison without grants keeps her choices, and the other drops both" {
  tab = open_tab("/?run=7-400000t.2" + "-400000t".repeat(29))
  expect tab.has_text(css(".verdict ul"), "With none, Sealbury would have scored 63 and")
  expect rows_under(tab, ".choices", [all_off]) == ["67", "33%", "30"]
}

test "sealing with what's left is compared, even when it never adds a seal" {
  tab = open_tab("/")
  tab.click("Seal with what's left")
  tab.type("Year", "30")
  expect rows(tab, "choices")
    == ["Average score 67 67", "Rough driving 33% 33%", "{most_years} 30 30"]
}

test "the comparison without grants keeps sealing with what's left, and the other drops it" {
  plain = open_tab("/?run=7" + "-200000".repeat(30))
  ((score, _), (rough, _)) = (bars(plain, "Average score"), bars(plain, "Rough driving"))
  tab = open_tab("/")
  tab.type("Yearly budget", "200000")
  for control in ["Count traffic", "Seal with what's left", "Grant 300 School St"] {
    tab.click(control)
  }

  tab.type("Year", "30")
  expect tab.has_text(css(".verdict ul"), "Sealbury would have scored 25 and had 16,129 potholes")
  expect rows_under(tab, ".choices", [all_off]).starts_with([score, rough])
}

test "a choice that was on for one year is compared too" {
  tab = open_tab("/?run=7-400000w20" + "-400000".repeat(29))
  expect rows(tab, "choices")
    == ["Average score 67 67", "Rough driving 33% 33%", "{most_years} 30 30"]
}

test "with no money at all, the towns end level" {
  tab = open_tab("/")
  tab.type("Yearly budget", "0")
  tab.type("Year", "30")
  expect tab.texts(css(".verdict header > *"))
    == ["After thirty years, and $0 each", "The towns end level"]
}

test "the budget that the report names does get Worstead to that score, and one below it doesn't" {
  tab = open_tab("/")
  for (budget, is_enough) in [("875000", true), ("850000", false)] {
    tab.type("Year", "0")
    tab.type("Yearly budget", budget)
    tab.type("Year", "30")
    (_, theirs) = bars(tab, "Average score")
    expect (number(theirs) >= 67) == is_enough
  }
}

test "the report doesn't say that no budget would have matched, when one on the slider does" {
  tab = open_tab("/?run=10" + "-525000".repeat(30))
  expect bars(tab, "Average score") is ("79", _)
  expect remarks(tab).catching_up.starts_with("To match that score")
}

fn worstead_ends_on(seed: Int, budget: Int) -> Int {
  standing(play_steadily(seed, atlas.starting_town, budget), :worst_first, 30).score
}

fn number(text: Text?) -> Int { text?.to_int() else panic("it's a number") }

test "the report names the first budget on the slider that matches, whatever the run" {
  set_time_limit(120s)
  (seed, budget) = (each(7..=10), each(100_000, 400_000, 525_000))
  tab = open_tab("/?run={seed}")
  most = number(tab.attribute("Yearly budget", "max"))
  step = number(tab.attribute("Yearly budget", "step"))
  tab.type("Yearly budget", "{budget}")
  tab.type("Year", "30")
  (ours, _) = bars(tab, "Average score")
  on_offer = List.filled_by(most / step + 1, notch => notch * step)
  expected = match on_offer.first_where(it => worstead_ends_on(seed, it) >= number(ours)) {
    some(least) => "would have needed about ${least.with_commas()} a year"
    none => "couldn't have matched"
  }

  expect remarks(tab).catching_up.contains(expected)
}

test "the report's bars are in proportion to their figures" {
  tab = open_tab("/")
  tab.type("Year", "30")
  potholes = bars_titled(tab, "Potholes")
  expect tab.attribute(css("{potholes} .town-upkeep span span"), "style") == "width: 29%;"
  expect tab.attribute(css("{potholes} .town-worst_first span span"), "style") == "width: 100%;"
}

test "when Worstead ends ahead, the report names no budget that it would have needed" {
  tab = open_tab("/")
  tab.click("5 years")
  tab.type("Year", "30")
  expect only_text(tab, ".verdict h2") == "Worstead ends 3 points ahead"
  expect bars(tab, "Average score") == ("28", "31") and bars(tab, "Rough driving") == ("63%", "86%")
  expect not tab.has_text(css(".verdict ul"), "Worstead")
}

test "the budget that Worstead would have needed can be less than it had" {
  tab = open_tab("/")
  tab.type("Yearly budget", "1025000")
  tab.click("Count traffic")
  tab.type("Year", "30")
  expect only_text(tab, ".verdict h2") == "Sealbury ends 1 point ahead"
  expect bars(tab, "Average score") == ("76", "75")
  expect tab.is_visible(
    "To match that score, Worstead would have needed about $975,000 a year. You averaged $1,025,000."
  )
}
