import test_tabs { BrowserTab, css, open_tab }
import ../readings { only_text, rows_under }
import ../reference { usual_run }

with test_tabs

// A column's numbers, from the first year on. The books list the latest year first.
fn amounts_under(tab: BrowserTab, head: Str) -> List<Int> {
  rows_under(tab, ".papers", [head])
    .reversed()
    .map(cell => cell.replace("$", "").replace(",", "").to_int() else panic("{cell} isn't a sum"))
}

test "the books add up to the dollar, through a cut" {
  tab = open_tab("/")
  tab.click("The books")
  expect tab.is_visible("The books open with the first year.")
  tab.type("Year", "2")
  tab.type("Yearly budget", "125000")
  tab.type("Year", "5")
  budgets = amounts_under(tab, "Each town's budget")
  expect amounts_under(tab, "In year") == [1, 2, 3, 4, 5]
  expect budgets == [400_000, 400_000, 125_000, 125_000, 125_000]

  var totals = "Each town has been given $1,175,000."
  for town in ["Sealbury", "Worstead"] {
    spent = amounts_under(tab, "{town} spent")
    var savings = 0
    for at, shown in amounts_under(tab, "{town}'s savings") {
      savings += budgets[at] - spent[at]
      expect shown == savings and savings >= 0
    }

    totals += " {town} has spent ${spent.sum().with_commas()} and saved ${savings.with_commas()}."
  }

  expect amounts_under(tab, "Sealbury spent").first() == usual_run(1).years[0].upkeep.plan.spent
  expect tab.texts(css(".totals")) == [totals]
}

test "a link that's cut short opens as another run, whose books still add up" {
  tab = open_tab("/?run=7-400000-4000")
  expect tab.is_visible("Year 3 budget hearing") and tab.count(css(".toast")) == 0
  expect only_text(tab, ".funding strong") == "$4,000"
  tab.click("The books")
  heads: List<Text> = [
    "In year", "Sealbury spent", "Worstead spent", "Sealbury's savings", "Worstead's savings",
  ]
  expect rows_under(tab, ".papers", heads).first() == "2 | $0 | $0 | $5,862 | $101,390"
}
