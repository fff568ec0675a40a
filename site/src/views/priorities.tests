import test_tabs { BrowserTab, css, open_tab, wait }

with test_tabs

// Whether traffic is counted, and the promise that's pressed.
fn chosen(tab: BrowserTab) -> (Bool, Text) {
  (tab.is_checked("Count traffic"), tab.texts(css(".promise [aria-pressed='true']")).join(" "))
}

fn plan_of(tab: BrowserTab, policy: Str) -> Text {
  tab.texts(css(".proposal.town-{policy} p")).join(" | ")
}

// A town's score and its rough driving, after the last year.
fn ending(tab: BrowserTab, policy: Str = "upkeep") -> Text {
  tab.type("Year", "30")
  figures = tab.texts(css(".town.town-{policy} dd"))
  "{figures[0]}, {figures[2]}"
}

test "counting traffic changes Sealbury's plan at once, and not Worstead's" {
  tab = open_tab("/")
  theirs = plan_of(tab, "worst_first")
  expect chosen(tab) == (false, "No promise")
  expect plan_of(tab, "upkeep").starts_with("19 seals, 4 overlays | Spends $398,138 of $400,000")
  tab.click("Count traffic")
  expect plan_of(tab, "upkeep").starts_with("10 seals, 3 overlays | Spends $338,789 of $400,000")
  expect plan_of(tab, "worst_first") == theirs and tab.count(css(".overdue")) == 0
  tab.click("Count traffic")
  expect plan_of(tab, "upkeep").starts_with("19 seals, 4 overlays | Spends $398,138 of $400,000")
}

test "a promise changes nothing until a wait has reached it" {
  tab = open_tab("/")
  tab.type("Year", "9")
  tab.click("10 years")
  expect tab.texts(css(".overdue")) == ["No street is overdue."]
  expect plan_of(tab, "upkeep").contains("Spends $551,764 of")
}

test "the hearing says how many streets are overdue, and how many the plan pays for" {
  tab = open_tab("/")
  tab.type("Year", "10")
  theirs = plan_of(tab, "worst_first")
  expect plan_of(tab, "upkeep").starts_with("4 seals, 1 rebuild |")
  tab.click("10 years")
  expect tab.texts(css(".overdue")) == ["4 streets are overdue, and the plan pays for 1."]
  expect plan_of(tab, "upkeep").starts_with("1 rebuild | Spends $330,960 of $497,451")
  tab.click("Count traffic")
  expect plan_of(tab, "upkeep").starts_with("1 rebuild | Spends $463,680 of $497,451")
  expect plan_of(tab, "worst_first") == theirs
  tab.click("No promise")
  expect chosen(tab) == (true, "No promise") and tab.count(css(".overdue")) == 0
}

test "under a promise a grant still comes first, and a cut leaves the town saving" {
  tab = open_tab("/")
  tab.type("Year", "10")
  tab.click("10 years")
  expect tab.texts(css(".prospect"))[0] == "Rebuild for $302,610. It would push out 1 rebuild."
  tab.click("Grant 100 Ridge Rd")
  expect plan_of(tab, "upkeep").starts_with("1 rebuild | Spends $302,610 of $497,451")
  expect tab.texts(css(".overdue")) == ["4 streets are overdue, and the plan pays for 1."]
  tab.click("Withdraw 100 Ridge Rd")
  tab.type("Yearly budget", "100000")
  expect plan_of(tab, "upkeep").starts_with("No work | Spends $0 of $197,451")
  expect tab.texts(css(".overdue")) == ["4 streets are overdue, and the plan pays for none."]
}

test "the choices are part of a year's decision, when it's taken back, replaced or reloaded" {
  tab = open_tab("/")
  expect ending(tab) == "67, 33%"
  tab.type("Year", "10")
  for button in ["Keep the year as it was played", "Adopt the plan for year 11"] {
    expect chosen(tab) == (false, "No promise") and tab.count(css(".hearing .warning")) == 0
    tab.click("Count traffic")
    tab.click("15 years")
    expect tab.has_text(css(".hearing .warning"), "replaces the run from year 11 on")
    tab.click(button)
  }

  expect ending(tab) == "51, 16%"
  tab.reload()
  expect tab.address() == "/?run=7" + "-400000".repeat(10) + "-400000tw15".repeat(20)
  expect ending(tab) == "51, 16%"
  for (years, choices) in [(9, (false, "No promise")), (10, (true, "15")), (29, (true, "15"))] {
    tab.type("Year", "{years}")
    expect chosen(tab) == choices
  }
}

test "pressing the promise that's already made doesn't confirm a change that's held" {
  tab = open_tab("/?run=7-400000-400000-400000")
  tab.type("Year", "1")
  tab.click("10 years")
  for key in ["b", "n"] { tab.press(key) }

  tab.click("10 years")
  expect tab.is_disabled("Next year")
  tab.click("15 years")
  tab.click("Next year")
  expect tab.address() == "/?run=7-400000-400000w15"
}

test "an old link opens with both choices off" {
  tab = open_tab("/?run=7-400000-325000.2")
  expect tab.texts(css(".clock")) == ["Year 2 of 30"] and chosen(tab) == (false, "No promise")
  expect ending(tab) == "56, 53%" and ending(tab, policy: "worst_first") == "25, 91%"
}

test "making a choice pauses the run, and the keys still work after it" {
  tab = open_tab("/")
  tab.click("Run")
  tab.click(each("Count traffic", "5 years"))
  wait(1m)
  expect tab.is_visible("Year 2 budget hearing")
  choices = chosen(tab)
  tab.press("n")
  expect tab.is_visible("Year 3 budget hearing") and chosen(tab) == choices
}
