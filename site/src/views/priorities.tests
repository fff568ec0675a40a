import test_tabs { BrowserTab, css, open_tab, wait }
import ../readings { prospect, town_figure, year_shown }

with test_tabs

// Whether traffic is counted, and the promise that's pressed.
fn chosen(tab: BrowserTab) -> (Bool, Text) {
  (tab.is_checked("Count traffic"), tab.texts(css(".promise [aria-pressed='true']")).join(" "))
}

fn plan_of(tab: BrowserTab, policy: Str) -> Text {
  tab.texts(css(".proposal.town-{policy} p")).join(" | ")
}

// A town's score and its rough driving, after the last year.
fn ending(tab: BrowserTab, policy: Str = "upkeep") -> Text {
  tab.type("Year", "30")
  "{town_figure(tab, policy, "Average score")}, {town_figure(tab, policy, "Rough driving")}"
}

test "counting traffic changes Sealbury's plan at once, and not Worstead's" {
  tab = open_tab("/")
  theirs = plan_of(tab, "worst_first")
  expect chosen(tab) == (false, "No promise")
  expect plan_of(tab, "upkeep").starts_with("19 seals, 4 overlays | Spends $398,138 of $400,000")
  tab.click("Count traffic")
  expect plan_of(tab, "upkeep").starts_with("10 seals, 3 overlays | Spends $338,789 of $400,000")
  expect plan_of(tab, "worst_first") == theirs and tab.count(css(".overdue")) == 0
  tab.click("Count traffic")
  expect plan_of(tab, "upkeep").starts_with("19 seals, 4 overlays | Spends $398,138 of $400,000")
}

test "a promise changes nothing until a wait has reached it" {
  tab = open_tab("/")
  tab.type("Year", "9")
  tab.click("10 years")
  expect tab.texts(css(".overdue")) == ["No street is overdue."]
  expect plan_of(tab, "upkeep").contains("Spends $551,764 of")
}

test "the hearing says how many streets are overdue, and how many the plan pays for" {
  tab = open_tab("/")
  tab.type("Year", "10")
  theirs = plan_of(tab, "worst_first")
  expect plan_of(tab, "upkeep").starts_with("4 seals, 1 rebuild |")
  tab.click("10 years")
  expect tab.texts(css(".overdue")) == ["4 streets are overdue, and the plan pays for 1."]
  expect plan_of(tab, "upkeep").starts_with("1 rebuild | Spends $330,960 of $497,451")
  tab.click("Count traffic")
  expect plan_of(tab, "upkeep").starts_with("1 rebuild | Spends $463,680 of $497,451")
  expect plan_of(tab, "worst_first") == theirs
  tab.click("No promise")
  expect chosen(tab) == (true, "No promise") and tab.count(css(".overdue")) == 0
}

test "under a promise a grant still comes first, and a cut leaves the town saving" {
  tab = open_tab("/")
  tab.type("Year", "10")
  tab.click("10 years")
  expect prospect(tab, "100 Ridge Rd") == "Rebuild for $302,610. It would push out 1 rebuild."
  tab.click("Grant 100 Ridge Rd")
  expect plan_of(tab, "upkeep").starts_with("1 rebuild | Spends $302,610 of $497,451")
  expect tab.texts(css(".overdue")) == ["4 streets are overdue, and the plan pays for 1."]
  tab.click("Withdraw 100 Ridge Rd")
  tab.type("Yearly budget", "100000")
  expect plan_of(tab, "upkeep").starts_with("No work | Spends $0 of $197,451")
  expect tab.texts(css(".overdue")) == ["4 streets are overdue, and the plan pays for none."]
}

test "the choices are part of a year's decision, when it's taken back, replaced or reloaded" {
  tab = open_tab("/")
  expect ending(tab) == "67, 33%"
  tab.type("Year", "10")
  for button in ["Keep the year as it was played", "Adopt the plan for year 11"] {
    expect chosen(tab) == (false, "No promise") and tab.count(css(".hearing .warning")) == 0
    tab.click("Count traffic")
    tab.click("15 years")
    expect tab.has_text(css(".hearing .warning"), "replaces the run from year 11 on")
    tab.click(button)
  }

  expect ending(tab) == "51, 16%"
  tab.reload()
  expect tab.address() == "/?run=7" + "-400000".repeat(10) + "-400000tw15".repeat(20)
  expect ending(tab) == "51, 16%"
  for (years, choices) in [(9, (false, "No promise")), (10, (true, "15")), (29, (true, "15"))] {
    tab.type("Year", "{years}")
    expect chosen(tab) == choices
  }
}

test "pressing the promise that's already made doesn't confirm a change that's held" {
  tab = open_tab("/?run=7-400000-400000-400000")
  tab.type("Year", "1")
  tab.click("10 years")
  for key in ["b", "n"] { tab.press(key) }

  tab.click("10 years")
  expect tab.is_disabled("Next year")
  tab.click("15 years")
  tab.click("Next year")
  expect tab.address() == "/?run=7-400000-400000w15"
}

test "an old link opens with all three choices off" {
  tab = open_tab("/?run=7-400000-325000.2")
  expect year_shown(tab) == 2 and chosen(tab) == (false, "No promise")
  expect not tab.is_checked(sealing)
  expect ending(tab) == "56, 53%" and ending(tab, policy: "worst_first") == "25, 91%"
}

test "making a choice pauses the run, and the keys still work after it" {
  tab = open_tab("/")
  tab.click("Run")
  tab.click(each("Count traffic", "5 years", "Seal with what's left"))
  wait(1m)
  expect tab.is_visible("Year 2 budget hearing")
  choices = chosen(tab)
  tab.press("n")
  expect tab.is_visible("Year 3 budget hearing") and chosen(tab) == choices
}

const sealing = "Seal with what's left"

// The year 1 hearing, with traffic counted.
fn hearing_on(budget: Int) -> BrowserTab {
  tab = open_tab("/")
  tab.type("Yearly budget", "{budget}")
  tab.click("Count traffic")
  tab
}

// A town's score, rough driving and potholes, after the last year.
fn full_ending(tab: BrowserTab, policy: Str = "upkeep") -> Text {
  "{ending(tab, policy: policy)}, {town_figure(tab, policy, "Potholes opened")}"
}

test "sealing with what's left changes Sealbury's plan at once, and reaches the map and the books" {
  tab = hearing_on(400_000)
  theirs = plan_of(tab, "worst_first")
  expect not tab.is_checked(sealing)
  tab.click(sealing)
  expect plan_of(tab, "upkeep").starts_with("15 seals, 3 overlays | Spends $396,557 of $400,000")
  expect plan_of(tab, "worst_first") == theirs
  expect tab.count(css(".town-upkeep .money .work-seal")) == 15
  tab.click("Adopt the plan for year 1")
  expect tab.is_checked(sealing) and tab.count(css(".town-upkeep [data-work]")) == 18
  expect tab.texts(css(".spending.town-upkeep li"))
    == ["Seal $209k", "Overlay $188k", "Repave $0", "Rebuild $0"]
  tab.click("The books")
  expect tab.texts(css(".papers tbody td"))
    == ["1", "$400,000", "$396,557", "$3,443", "$302,610", "$97,390"]
}

test "on a small budget, a seal is only added if it fits" {
  (budget, when_off, when_on) = each(
    (25_000, "1 seal | Spends $11,544", "2 seals | Spends $21,552"),
    (50_000, "3 seals | Spends $39,228", "3 seals | Spends $39,228"),
    (0, "No work | Spends $0", "No work | Spends $0"),
  )
  tab = hearing_on(budget)
  expect plan_of(tab, "upkeep").starts_with("{when_off} of")
  tab.click(sealing)
  expect plan_of(tab, "upkeep").starts_with("{when_on} of")
}

test "a request pushes out the seals that are paid from what's left too" {
  tab = hearing_on(400_000)
  expect prospect(tab, "300 School St").ends_with("It would push out 5 seals, 1 overlay.")
  tab.click(sealing)
  expect prospect(tab, "300 School St").ends_with("It would push out 7 seals, 1 overlay.")
  tab.click("Grant 300 School St")
  expect plan_of(tab, "upkeep").starts_with("8 seals, 2 overlays, 1 repave | Spends $398,259 of")
}

test "on $200,000 a year, sealing with what's left trades a little score for fewer potholes" {
  (is_on, figures) = each((true, "25, 45%, 16,129"), (false, "26, 41%, 17,553"))
  tab = hearing_on(200_000)
  if is_on { tab.click(sealing) }
  expect full_ending(tab) == figures
  expect full_ending(tab, policy: "worst_first") == "16, 95%, 24,399"
}

test "sealing with what's left is part of a year's decision, taken back, replaced or reloaded" {
  tab = hearing_on(200_000)
  tab.type("Year", "30")
  tab.type("Year", "10")
  for button in ["Keep the year as it was played", "Adopt the plan for year 11"] {
    expect not tab.is_checked(sealing) and tab.count(css(".hearing .warning")) == 0
    expect plan_of(tab, "upkeep").contains("Spends $486,776 of")
    tab.click(sealing)
    expect plan_of(tab, "upkeep").contains("Spends $499,064 of")
    expect tab.has_text(css(".hearing .warning"), "replaces the run from year 11 on")
    tab.click(button)
  }

  expect full_ending(tab) == "25, 48%, 16,854"
  tab.reload()
  expect tab.address() == "/?run=7" + "-200000t".repeat(10) + "-200000ts".repeat(20)
  expect full_ending(tab) == "25, 48%, 16,854"
  for (years, is_on) in [(9, false), (10, true), (29, true)] {
    tab.type("Year", "{years}")
    expect tab.is_checked(sealing) == is_on
  }
}

test "an old link that counts traffic doesn't seal with what's left" {
  tab = open_tab("/?run=7-400000t")
  expect tab.is_visible("Year 2 budget hearing") and not tab.is_checked(sealing)
  expect plan_of(tab, "upkeep").starts_with("13 seals, 2 overlays | Spends $293,492 of")
  expect full_ending(tab) == "63, 13%, 7,009"
}

test "no seal is added while an overdue street goes unpaid, and the hearing says why" {
  tab = open_tab("/")
  tab.type("Year", "9")
  for choice in [sealing, "10 years"] { tab.click(choice) }

  expect tab.texts(css(".overdue")) == ["No street is overdue."]
  tab.click("Next year")
  expect plan_of(tab, "upkeep").starts_with("1 rebuild | Spends $330,960 of $497,451")
  expect tab.texts(css(".overdue")) == [
    "4 streets are overdue, and the plan pays for 1. What's left is saved for overdue work, not seals.",
  ]
}
