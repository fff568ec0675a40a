import test_tabs { css, open_tab, wait }
import ../readings { rows_under, year_shown }
import ../reference { usual_run }
import ../visits { open_desktop, played_run }

with test_tabs

test "the hearing says what each town would spend, to the dollar" {
  tab = open_tab("/")
  tab.click("Adopt the plan for year 1")
  run = usual_run(2)
  for policy in Policy.all {
    saved = 400_000 - run.years[0].of(policy).plan.spent
    jobs = run.years[1].of(policy).plan.funded()
    spent = jobs.sum(job => job.treatment.price * job.lane_feet)
    life = F64(jobs.sum(job => job.days_bought * job.lane_feet)) / (365.0 * 5280.0)
    expect tab.texts(css(".proposal.town-{policy.name} .sums")) == [
      "Spends ${spent.with_commas()} of ${(400_000 + saved).with_commas()} "
        + "(including ${saved.with_commas()} saved) and buys {life.to_fixed(1)} mile-years of road life.",
    ]
  }
}

test "the first year's plans are many small jobs, or one large one" {
  tab = open_tab("/")
  expect tab.texts(css(".proposal .work")) == ["19 seals, 4 overlays", "1 rebuild"]
  jobs = usual_run(1).years[0].upkeep.plan.funded().map(job => job.treatment)
  expect jobs.count(it => it == :seal) == 19 and jobs.count(it => it == :overlay) == 4
}

test "cutting all funding leaves the towns alike, and the cut stays in force" {
  tab = open_tab("/")
  tab.type("Yearly budget", "0")
  expect tab.texts(css(".funding small")) == ["A cut of $400,000. Each town gets this much."]
  expect tab.texts(css(".proposal .work")) == ["No work", "No work"]
  tab.type("Year", "12")
  expect tab.texts(css(".funding strong")) == ["$0"]
  expect tab.texts(css(".town.town-upkeep dd")) == tab.texts(css(".town.town-worst_first dd"))
}

test "changing the budget pauses the run" {
  tab = open_tab("/")
  tab.click("Run")
  tab.type("Yearly budget", "500000")
  wait(1m)
  expect tab.is_visible("Year 2 budget hearing")
  expect tab.texts(css(".funding small")) == ["A raise of $100,000. Each town gets this much."]
}

test "changing a year that was played gives a warning before it replaces the rest" {
  tab = open_tab("/")
  tab.type("Year", "10")
  tab.type("Year", "3")
  expect tab.count(css(".hearing .warning")) == 0
  tab.type("Yearly budget", "100000")
  expect tab.has_text(css(".hearing .warning"), "replaces the run from year 4 on")
  expect tab.count(css(".winter-unknown")) == 21
  tab.click("Adopt the plan for year 4")
  expect tab.count(css(".winter-unknown")) == 27 and tab.count(css(".hearing .warning")) == 0
}

test "a change to a year that was played can be taken back, with the later years intact" {
  tab = open_tab("/?run=7-400000-250000-75000")
  tab.type("Year", "0")
  tab.click("Grant 300 Orchard St")
  tab.type("Yearly budget", "900000")
  tab.click("Keep the year as it was played")
  expect tab.texts(css(".funding strong")) == ["$400,000"]
    and tab.is_visible("Grant 300 Orchard St")
  tab.type("Year", "3")
  expect tab.address() == "/?run=7-400000-250000-75000"
}

// How she comes back to a year that she changed, and tries to go past it.
type Approach = jump | drag | keys | play

test "coming forward again stops at a changed year, with the later years intact" {
  tab = open_tab("/?run=7-400000-250000-75000-900000")
  tab.type("Year", "2")
  tab.type("Yearly budget", "0")
  tab.type("Year", "0")
  match each(Approach.all) {
    :jump => tab.type("Year", "4")
    :drag => for year in 1..=4 { tab.type("Year", "{year}") }
    :keys => for _ in 1..=4 { tab.press("n") }
    :play => {
      tab.click("Run")
      wait(1m)
    }
  }

  expect tab.address() == "/?run=7-400000-250000-75000-900000"
  expect tab.has_text(css(".hearing .warning"), "replaces the run from year 3 on")
  expect tab.value("Year") == "2" and tab.is_disabled("Run") and tab.is_disabled("Next year")
  expect tab.has_text(css(".news"), "You changed year 3 earlier.")
  tab.click("Adopt the plan for year 3")
  expect tab.address() == "/?run=7-400000-250000-0"
}

test "a held year that's kept as it was played lets the years go on" {
  tab = open_tab("/?run=7-400000-250000-75000")
  tab.type("Year", "1")
  tab.type("Yearly budget", "0")
  for key in ["b", "n"] { tab.press(key) }

  tab.click("Keep the year as it was played")
  tab.click("Run")
  wait(2s)
  expect year_shown(tab) == 3
  expect tab.address() == "/?run=7-400000-250000-75000"
}

test "trying a change in one year doesn't lose the cut and the grant that wait in another" {
  tab = open_tab("/?run=7-400000")
  tab.type("Yearly budget", "325000")
  tab.click("Grant 300 Orchard St")
  tab.type("Year", "0")
  tab.type("Yearly budget", "900000")
  tab.click("Keep the year as it was played")
  tab.type("Year", "2")
  expect tab.address() == "/?run=7-400000-325000.2"
}

test "the money bar is split between the jobs and what's left" {
  tab = open_tab("/")
  bar = ".town-worst_first .money"
  expect tab.count(css("{bar} span")) == 2
  expect tab.attribute(css("{bar} .work-rebuild"), "style") == "flex-grow: 302610;"
  expect tab.attribute(css("{bar} span:last-child"), "style") == "flex-grow: {400_000 - 302_610};"
}

test "after a cut and a grant, the books show just what the hearing said would be spent" {
  tab = open_tab("/")
  tab.click("Next year")
  tab.type("Yearly budget", "325000")
  tab.click("Grant 300 Orchard St")
  promised = tab.texts(css(".proposal .sums")).map(sums => {
    ["Spends", amount, ..] = sums.words().list() else panic("it starts with what's spent")
    Text(amount)
  })

  tab.click("Adopt the plan for year 2")
  tab.click("The books")
  heads: List<Text> = ["In year", "Each town's budget", "Sealbury spent", "Worstead spent"]
  expect rows_under(tab, ".papers", heads).first() == "2 | $325,000 | {promised.join(" | ")}"
  expect tab.count(css(".town-upkeep [data-work='2']")) == 1
  expect tab.count(css(".town-worst_first [data-work='2']")) == 0
}

test "a double click on Adopt stops at a change that was left at the next hearing" {
  set_time_limit(2m)
  tab = open_desktop(played_run)
  tab.type("Year", "10")
  tab.click("Seal with what's left")
  tab.press("b")
  tab.double_click("Adopt the plan for year 10")
  expect year_shown(tab) == 10 and tab.address() == played_run
  expect tab.has_text(css(".hearing .warning"), "replaces the run from year 11 on")
  wait(2s)
  tab.click("Adopt the plan for year 11")
  expect tab.address() == "/?run=7" + "-400000".repeat(10) + "-400000s"

  // The notice leaves the button free for the next year.
  expect tab.has_text(css(".toast"), "Years 11 to 30 were replaced.")
  expect not tab.bounding_box(css(".toast")).overlaps(tab.bounding_box(css(".hearing")))
}

// Not every browser counts a second tap as a double one, so quick presses are tried too.
type Twice = double_click | clicks | taps | keys

test "a quick second press of Adopt runs the next year just if no change was left there" {
  set_time_limit(5m)
  (twice, played) = (each(Twice.all), each(1, 3))
  tab = open_desktop("/")
  for change in ["nothing", "budget", "choice", "grant", "taken back"] {
    tab.visit("/?run=7" + "-400000".repeat(played))
    tab.type("Year", "1")
    match change {
      "budget" => tab.type("Yearly budget", "0")
      "choice" => tab.click("Count traffic")
      "grant" => tab.click("Grant 300 Orchard St")
      "taken back" => for amount in ["0", "400000"] { tab.type("Yearly budget", amount) }
      else => {}
    }

    tab.type("Year", "0")
    adopt = css(".hearing .primary")
    if twice == :double_click { tab.double_click(adopt) }
    for _ in 0..2 {
      match twice {
        :double_click => {}
        :clicks => tab.click(adopt)
        :taps => tab.tap(adopt)
        :keys => tab.press_in(adopt, "enter")
      }

      wait(300ms)
    }

    is_changed = change is not ("nothing" | "taken back")
    expect year_shown(tab) == if is_changed { 1 } else { 2 }
    expect tab.address() == "/?run=7" + "-400000".repeat(max(played, year_shown(tab)))

    // A press that comes later does adopt it.
    wait(1s)
    tab.click(adopt)
    expect year_shown(tab) == if is_changed { 2 } else { 3 }
  }
}
