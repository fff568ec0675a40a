import test_tabs { css, open_tab }
import ../readings { only_text, rows_under }
import ../reference { usual_run }

with test_tabs

test "the books add up to the dollar, through a cut" {
  tab = open_tab("/")
  tab.click("The books")
  expect tab.is_visible("The books open with the first year.")
  tab.type("Year", "2")
  tab.type("Yearly budget", "125000")
  tab.type("Year", "5")
  cells = tab.texts(css(".papers tbody td"))
    .map(cell => cell.replace("$", "").replace(",", "").to_int() else panic("{cell} isn't a sum"))
  var savings = (0, 0), spent = (0, 0)
  for year in 1..=5 {
    row = cells[(5 - year) * 6..][..6]
    expect row[..2] == [year, if year <= 2 { 400_000 } else { 125_000 }]
    savings = (savings.0 + row[1] - row[2], savings.1 + row[1] - row[4])
    spent = (spent.0 + row[2], spent.1 + row[4])
    expect savings == (row[3], row[5]) and savings.0 >= 0 and savings.1 >= 0
  }

  expect cells[4 * 6 + 2] == usual_run(1).years[0].upkeep.plan.spent
  expect tab.texts(css(".totals")) == [
    "Each town has been given $1,175,000. "
      + "Sealbury has spent ${spent.0.with_commas()} and saved ${savings.0.with_commas()}. "
      + "Worstead has spent ${spent.1.with_commas()} and saved ${savings.1.with_commas()}.",
  ]
}

test "a link that's cut short opens as another run, whose books still add up" {
  tab = open_tab("/?run=7-400000-4000")
  expect tab.is_visible("Year 3 budget hearing") and tab.count(css(".toast")) == 0
  expect only_text(tab, ".funding strong") == "$4,000"
  tab.click("The books")
  heads: List<Text> = [
    "In year", "Sealbury spent", "Worstead spent", "Sealbury's savings", "Worstead's savings",
  ]
  expect rows_under(tab, ".papers", heads).first() == "2 | $0 | $0 | $5,862 | $101,390"
}
