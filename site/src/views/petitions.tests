import test_tabs { css, open_tab, wait }
import ../readings { only_text, planned_work, prospect }

with test_tabs

// 300 Orchard St is street 2. It has two lanes of 1,440 feet, at $105 a foot to rebuild.
const orchard = "Rebuild for $302,400."

test "granting a request pushes out the work that it said it would" {
  tab = open_tab("/")
  expect prospect(tab, "300 Orchard St") == "{orchard} It would push out 11 seals, 4 overlays."
  expect tab.texts(css(".proposal .work")) == ["19 seals, 4 overlays", "1 rebuild"]
  tab.click("Grant 300 Orchard St")
  expect prospect(tab, "300 Orchard St") == "{orchard} Granted. It pushes out 11 seals, 4 overlays."
  expect tab.texts(css(".proposal .work")) == ["8 seals, 1 rebuild", "1 rebuild"]
  tab.click("Withdraw 300 Orchard St")
  expect tab.texts(css(".proposal .work")) == ["19 seals, 4 overlays", "1 rebuild"]
}

test "a granted street is rebuilt, and its resident doesn't come back" {
  tab = open_tab("/")
  expect tab.count(css(".town-upkeep [data-request='2']")) == 1
  tab.click("Grant 300 Orchard St")
  tab.click("Next year")
  expect tab.count(css(".town-upkeep .grade-excellent[data-street='2']")) == 1
  expect tab.count(css("[data-request='2']")) == 0
  tab.type("Year", "0")
  expect tab.is_visible("Withdraw 300 Orchard St")
}

test "a resident who is turned down comes back" {
  tab = open_tab("/")
  tab.click("Next year")
  expect tab.texts(css(".who"))[0] == "300 Orchard St · Priya Reyes"
  expect tab.texts(css(".petition q"))[0] == "You sealed half the town since I last asked."
}

test "a second request can't be granted with money that the first has taken" {
  tab = open_tab("/")
  expect tab.texts(css(".who .link")) == ["300 Orchard St", "300 School St"]
  expect tab.is_visible("Grant 300 School St")
  tab.click("Grant 300 Orchard St")
  expect prospect(tab, "300 School St") == "Repave for $139,860. The town is $42,260 short."
  expect not tab.is_visible("Grant 300 School St")
}

test "a cut after a grant leaves it unpaid, until the money is put back" {
  tab = open_tab("/")
  tab.click("Grant 300 Orchard St")
  tab.type("Yearly budget", "300000")
  expect prospect(tab, "300 Orchard St")
    == "{orchard} The town is $2,400 short, so the grant won't be paid."
  expect not planned_work(tab).contains("rebuild")
  tab.type("Yearly budget", "325000")
  expect planned_work(tab).contains("1 rebuild")
}

test "a grant's shortfall leaves out the later grants, which it would go ahead of" {
  tab = open_tab("/")
  tab.type("Yearly budget", "450000")
  tab.click("Grant 300 Orchard St")
  tab.click("Grant 300 School St")
  tab.type("Yearly budget", "325000")
  expect prospect(tab, "300 Orchard St").starts_with("{orchard} Granted.")
  tab.type("Yearly budget", "300000")
  expect prospect(tab, "300 Orchard St")
    == "{orchard} The town is $2,400 short, so the grant won't be paid."
}

test "granting a request pauses the run" {
  tab = open_tab("/")
  tab.click("Run")
  tab.click("Grant 300 Orchard St")
  wait(1m)
  expect tab.is_visible("Year 2 budget hearing")
}

test "with money to spare, the requests are already planned, and then they stop" {
  tab = open_tab("/")
  tab.type("Yearly budget", "1200000")
  tab.click("Next year")
  expect prospect(tab, "300 Orchard St") == "{orchard} It's already in the plan."
  tab.type("Year", "5")
  expect tab.is_visible("Nobody has come to complain this year.")
}

test "a request can't be granted while no treatment suits the last inspection" {
  tab = open_tab("/")
  tab.type("Year", "18")
  expect prospect(tab, "400 Birch Ave")
    == "Inspected at 60 (fair), 3 years ago. It can't take a fourth coat, and wasn't yet bad enough to repave."
  expect tab.is_visible("Grant 500 Depot Ave") and not tab.is_visible("Grant 400 Birch Ave")
}

test "a request that pushes out none of the year's work says whose savings it spends" {
  tab = open_tab("/")
  tab.type("Year", "6")
  (first, second) = ("100 Mill Rd", "600 Mill Rd")
  expect prospect(tab, first)
    == "Rebuild for $295,680. It would spend money that's being saved for 300 School St. This year the town would save $51,009 instead of $346,689."
  expect prospect(tab, second)
    == "Rebuild for $330,960. It would spend money that's being saved for 300 School St. This year the town would save $15,729 instead of $346,689."
  tab.click("Grant 100 Mill Rd")
  expect prospect(tab, first)
    == "Rebuild for $295,680. Granted. It spends money that was being saved for 300 School St. This year the town saves $51,009 instead of $346,689."
  expect prospect(tab, second) == "Rebuild for $330,960. The town is $187,819 short."
  tab.click("Withdraw 100 Mill Rd")
  tab.type("Year", "10")
  expect prospect(tab, "100 Ridge Rd") == "Rebuild for $302,610. It would push out 1 rebuild."
}

test "a raise that lets in an earlier grant takes a later one's money, and the hearing says so" {
  tab = open_tab("/")
  sums = ".proposal.town-upkeep .sums"
  tab.type("Yearly budget", "450000")
  tab.click("Grant 300 Orchard St")
  tab.click("Grant 300 School St")
  tab.type("Yearly budget", "300000")
  expect prospect(tab, "300 Orchard St")
    == "{orchard} The town is $2,400 short, so the grant won't be paid."
  expect planned_work(tab) == "12 seals, 1 repave"
  expect only_text(tab, sums).starts_with("Spends $287,780 of $300,000")
  tab.type("Yearly budget", "325000")
  expect planned_work(tab) == "1 seal, 1 rebuild"
  expect only_text(tab, sums).starts_with("Spends $313,944 of $325,000")
  expect prospect(tab, "300 School St")
    == "Repave for $139,860. The town is $117,260 short, so the grant won't be paid."
}

test "a resident who is turned down four times says that it's the last, and stays away" {
  tab = open_tab("/")
  for hearing in 8..=13 {
    tab.type("Year", "{hearing - 1}")
    at = tab.texts(css(".who")).find("100 Ridge Rd · Marcus Okafor")
    expect (at is not none) == (9 <= hearing <= 12)
    if at is some(place) {
      speech = tab.texts(css(".petition q"))[place]
      expect (speech == "This is the last time I'll ask.") == (hearing == 12)
    }
  }
}
