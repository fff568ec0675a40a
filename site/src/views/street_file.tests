import test_tabs { BrowserTab, css, open_tab, wait }
import ../readings { entry }
import ../reference { usual_run }

with test_tabs

// What the open file says of its street in Sealbury.
fn in_sealbury(tab: BrowserTab, term: Str) -> Text { entry(tab, ".side.town-upkeep", term) }

test "a street's file says why it waits" {
  tab = open_tab("/")
  tab.click("300 Orchard St")
  expect tab.texts(css("dialog hgroup p")) == ["Side street, with 2 lanes of 1,440 feet"]
  run = usual_run(1)
  for policy in Policy.all {
    plan = run.years[0].of(policy).plan
    ahead = plan.queue.map(job => job.street).find(2) else panic("it needs rebuilding")
    expect tab.texts(css(".side.town-{policy.name} dd")) == [
      "{run.start.streets[2].inspection.found.score()} (failed), 2 years ago",
      "None",
      "0 years",
      if policy == :upkeep { "Days per dollar: 79" } else { "Its last inspection's score: 20" },
      "Rebuild for $302,400. It waits, since it's number {ahead + 1} in line and the money covers {plan.funded().size}.",
    ]
  }
}

test "a street's file follows a grant through to the work" {
  tab = open_tab("/")
  tab.click("Grant 300 Orchard St")
  tab.click("300 Orchard St")
  expect in_sealbury(tab, "Coming year") == "Rebuild for $302,400. It's funded, by request."
  tab.click("Close")
  tab.click("Next year")
  tab.click(css(".town-worst_first [data-street='2']"))

  // The new street loses 20 points to traffic and 22 to the hard winter, which leaves 958.
  expect tab.texts(css(".side.town-upkeep .score")) == ["97 excellent"]
  expect tab.texts(css(".side.town-upkeep dd")) == [
    "100 (excellent), 1 year ago",
    "$302,400: rebuild in year 1",
    "0 years",
    "Nothing suits its last inspection. It needed no work at the time.",
  ]
  expect tab.attribute(css(".side.town-upkeep .true"), "points")?.ends_with(" 49.0,11.2") == true
  expect tab.attribute(css(".side.town-upkeep .believed"), "points")?.ends_with(" 49.0,8.0") == true
  expect tab.count(css(".side.town-upkeep circle")) == 1
  expect entry(tab, ".side.town-worst_first", "Work so far") == "None"
}

test "a street's file has its wait in each town, and follows the choices in Sealbury alone" {
  tab = open_tab("/")
  tab.type("Year", "10")
  tab.click("100 Ridge Rd")
  expect in_sealbury(tab, "Wait") == "10 years"
  expect in_sealbury(tab, "Ranked by") == "Days per dollar: 80"
  theirs = tab.texts(css(".side.town-worst_first dd"))
  tab.click("Close")
  tab.click("Count traffic")
  tab.click("10 years")
  tab.click("100 Ridge Rd")
  expect in_sealbury(tab, "Wait") == "10 years, overdue"
  expect in_sealbury(tab, "Ranked by")
    == "Its wait, and then days per dollar × traffic: 80 × 3 = 240"
  expect in_sealbury(tab, "Coming year")
    == "Rebuild for $302,610. It waits, since it's number 4 in line and the money covers 1."
  expect tab.texts(css(".side.town-worst_first dd")) == theirs
}

// What a street's file says of the coming year in Sealbury.
fn outlook_of(tab: BrowserTab, name: Str) -> Text {
  id = blocks.find_where(block => block.name == name) else panic("{name} is a street")
  tab.click(css(".town-upkeep [data-street='{id}']"))
  text = in_sealbury(tab, "Coming year")
  tab.click("Close")
  text
}

test "a street's file says when its seal is paid from what's left, or why it's passed over" {
  tab = open_tab("/?run=7-400000ts")
  tab.type("Year", "0")
  expect outlook_of(tab, "100 Depot Ave") == "Seal for $11,544. It's funded."
  expect outlook_of(tab, "200 Orchard St").ends_with(". It's paid from what's left.")
  expect outlook_of(tab, "600 Main St")
    == "Repave for $190,260. It waits, since it's number 14 in line and the money runs short at "
      + "number 14. What's left only pays for seals."
  expect outlook_of(tab, "300 Church Ave").ends_with(
    "number 20 in line and the money runs short at number 14. Too little is left by its turn."
  )
}

test "the seal that's gained in year 11 of a lean run is 200 Maple St's" {
  tab = open_tab("/?run=7" + "-200000t".repeat(10))
  expect outlook_of(tab, "200 Maple St").starts_with("Seal for $12,288. It waits,")
  tab.click("Seal with what's left")
  expect outlook_of(tab, "200 Maple St") == "Seal for $12,288. It's paid from what's left."
}

test "a seal that what's left would cover says that it waits for an overdue street" {
  tab = open_tab("/?run=7" + "-400000sw10".repeat(10))
  expect outlook_of(tab, "100 Church Ave").ends_with(
    "number 5 in line and the money runs short at number 2. "
      + "What's left is saved for overdue work, not seals."
  )
}

test "after the last year, a street's file has its wait, and no rank" {
  tab = open_tab("/")
  tab.type("Year", "30")
  tab.click("300 Depot Ave")
  expect tab.texts(css(".side.town-upkeep dt")) == ["Last inspection", "Work so far", "Wait"]
  expect in_sealbury(tab, "Work so far") == "None" and in_sealbury(tab, "Wait") == "30 years"
}

test "opening a street pauses the run, and Escape closes it" {
  tab = open_tab("/")
  tab.click("Run")
  tab.click("300 Orchard St")
  wait(1m)
  expect tab.count(css("dialog")) == 1
  tab.press("escape")
  expect tab.count(css("dialog")) == 0 and tab.is_visible("Year 2 budget hearing")
}
