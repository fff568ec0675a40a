import test_tabs { BrowserTab, css, open_tab, wait }
import ../readings { only_text, planned_work, rows_under }
import ../reference { usual_run }

with test_tabs

test "each town's list is in its own order, and shows where the money stops" {
  tab = open_tab("/")
  tab.click("Who's next")
  for (button, policy) in [
    ("Sealbury's list", Policy.upkeep),
    ("Worstead's list", Policy.worst_first),
  ] {
    tab.click(button)
    plan = usual_run(1).years[0].of(policy).plan
    expect tab.texts(css(".papers tbody .link"))
      == plan.queue[..25].map(job => blocks[job.street].name)
    expect tab.texts(css(".papers tbody .badge"))
      == List<Text>.filled(plan.reach, "Funded") + List<Text>.filled(25 - plan.reach, "Waits")
    expect tab.count(css(".papers tbody .badge.success")) == plan.reach
  }
}

test "a granted request heads the list, with its figures" {
  tab = open_tab("/")
  tab.click("Who's next")
  tab.click("Grant 300 Orchard St")

  // It was found with 135 points of life. 865 more, at 38 a year, is 8,308 days, for $105 a foot.
  expect tab.texts(css(".papers tbody tr:first-child td")) == [
    "1",
    "300 Orchard St",
    "20 (failed), 2 years ago",
    "0 years",
    "Rebuild",
    "$302,400",
    "22.8",
    "79",
    "Granted",
  ]
  tab.click("Open 300 Orchard St")
  expect tab.texts(css("dialog h2")) == ["300 Orchard St"]
}

// The street, its wait, the figure that it's ranked by and its status, for the first rows.
fn first_rows(tab: BrowserTab, count: Int, figure: Str = "Days per dollar") -> List<Text> {
  rows_under(tab, ".line-up", ["Street", "Wait", figure, "Status"])[..count]
}

const by_traffic = "Days per dollar × traffic"

test "with traffic counted, the list shows how each figure is worked out" {
  tab = open_tab("/")
  tab.click("Who's next")
  tab.click("Count traffic")
  expect first_rows(tab, 1, figure: by_traffic)
    == ["100 Depot Ave | 0 years | 342 × 6 = 2,052 | Funded"]
  expect tab.has_text(css(".papers p.muted"), "by 3 on a through street and 6 on a main road.")
}

test "under a promise, the overdue streets head the list, and the seals wait behind them" {
  tab = open_tab("/")
  tab.type("Year", "10")
  tab.click("Who's next")
  expect first_rows(tab, 5).last() == "600 Mill Rd | 10 years | 80 | Funded"
  tab.click("10 years")
  expect first_rows(tab, 5) == [
    "600 Mill Rd | 10 years, overdue | 80 | Funded",
    "100 Ridge Rd | 10 years, overdue | 80 | Waits",
    "300 Depot Ave | 10 years, overdue | 72 | Waits",
    "600 Main St | 10 years, overdue | 72 | Waits",
    "100 Church Ave | 0 years | 345 | Waits",
  ]
  expect tab.has_text(css(".papers p.muted"), "promised a longest wait of 10 years,")
  tab.click("Count traffic")
  expect first_rows(tab, 4, figure: by_traffic) == [
    "300 Depot Ave | 10 years, overdue | 72 × 6 = 432 | Funded",
    "600 Main St | 10 years, overdue | 72 × 6 = 432 | Waits",
    "600 Mill Rd | 10 years, overdue | 80 × 3 = 240 | Waits",
    "100 Ridge Rd | 10 years, overdue | 80 × 3 = 240 | Waits",
  ]
}

// The place, street and status of some of the list's rows.
fn places(tab: BrowserTab, from: Int, to: Int) -> List<Text> {
  rows_under(tab, ".line-up", ["Place", "Street", "Status"])[from - 1..to]
}

test "the seals that are paid from what's left are funded, and keep their places" {
  tab = open_tab("/")
  tab.click("Who's next")
  tab.click("Count traffic")
  order = tab.texts(css(".papers tbody .link"))
  tab.click("Seal with what's left")
  expect tab.texts(css(".papers tbody .link")) == order
  expect places(tab, 14, 20) == [
    "14 | 600 Main St | Waits",
    "15 | 200 Orchard St | Funded",
    "16 | 100 Maple St | Funded",
    "17 | 200 Birch Ave | Funded",
    "18 | 300 Birch Ave | Funded",
    "19 | 400 Birch Ave | Funded",
    "20 | 300 Church Ave | Waits",
  ]
  tab.type("Yearly budget", "25000")
  expect places(tab, 1, 3)
    == ["1 | 100 Depot Ave | Funded", "2 | 500 Depot Ave | Waits", "3 | 100 Main St | Funded"]
}

fn introduction(tab: BrowserTab) -> Text { only_text(tab, ".papers p.muted") }

test "neither list says that each town stops at a dear job, once Sealbury doesn't" {
  stops = "works down its list until the next job costs more than it has left, and saves the rest."
  tab = open_tab("/")
  tab.click("Who's next")
  tab.click(each("Sealbury's list", "Worstead's list"))
  expect introduction(tab).starts_with("Each town {stops} Worstead ranks")
  tab.click("Seal with what's left")
  expect introduction(tab)
    .starts_with("Worstead {stops} When a job is too dear, Sealbury goes on down its list,")
}

test "Worstead's list has its own waits, and no choice changes it" {
  tab = open_tab("/")
  tab.type("Year", "10")
  tab.click("Who's next")
  tab.click("Worstead's list")
  year = usual_run(11).years[10].worst_first
  id = year.plan.queue[0].street
  expect year.before.streets[id].wait >= 5
  expect first_rows(tab, 1)[0]
    .starts_with("{blocks[id].name} | {year.before.streets[id].wait} years |")
  before = tab.texts(css(".papers .line-up"))
  expect before[0].contains("Days per dollar")
  for choice in ["Count traffic", "5 years", "Seal with what's left"] {
    tab.click(choice)
    expect tab.texts(css(".papers .line-up")) == before
  }
}

test "searching the list for a grade finds the streets that were inspected at it" {
  tab = open_tab("/")
  tab.click("Who's next")
  tab.type("Search", "failed")
  wait(1s)
  expect tab.texts(css(".papers tbody .link"))
    == ["300 Orchard St", "100 Ridge Rd", "300 Depot Ave"]
}

test "whatever a cell of the list shows, searching for it finds that street" {
  set_time_limit(120s)
  tab = open_tab("/")
  (year, choices) = each(("0", false), ("9", false), ("9", true))
  tab.type("Year", year)
  if choices {
    tab.click("Count traffic")
    tab.click("5 years")
  }

  tab.click("Who's next")
  street = tab.texts(css(".papers tbody .link"))[0]
  tab.type("Search", each(tab.texts(css(".papers tbody tr:first-child td"))))
  wait(1s)
  expect tab.texts(css(".papers tbody .link")).first() == street
}

test "Worstead's list says that Sealbury counts traffic and has promised, just when it has" {
  tab = open_tab("/")
  tab.click("Who's next")
  tab.click("Worstead's list")
  words = css(".papers p.muted")
  expect not tab.has_text(words, "traffic") and not tab.has_text(words, "overdue")
  tab.click("Count traffic")
  tab.click("10 years")
  expect tab.has_text(words, "Sealbury counts traffic,")
  expect tab.has_text(
    words,
    "longest wait of 10 years, so overdue streets come next after any grants",
  )
}

test "both lists say the same of Sealbury, and name just the choices of the hearing that's shown" {
  set_time_limit(2m)
  mixes = ["", "t", "s", "ts", "w5", "tw10", "sw15", "tsw20"]
  tab = open_tab("/?run=7" + mixes.map(mix => "-400000{mix}").join(""))
  tab.click("Who's next")
  for year, mix in mixes {
    tab.type("Year", "{year}")
    tab.click("Worstead's list")
    said = introduction(tab)
    expect said.contains("counts traffic") == mix.contains("t")
    expect said.contains("pays for each seal") == mix.contains("s")
    expect said.contains("overdue") == mix.contains("w")
    if mix.cut('w').1 is some(years) { expect said.contains("longest wait of {years} years") }
    tab.click("Sealbury's list")
    expect introduction(tab) == said
  }
}

test "sorting the list by cost moves no street's place, and changes no plan" {
  tab = open_tab("/")
  tab.click("Who's next")
  for first_row in [
    "100 Main St | $10,008 | 17 | Funded",
    "300 Depot Ave | $463,680 | 36 | Waits",
  ] {
    tab.click("Cost")
    expect rows_under(tab, ".line-up", ["Street", "Cost", "Place", "Status"]).first() == first_row
    expect planned_work(tab) == "19 seals, 4 overlays"
  }
}
