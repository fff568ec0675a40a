import test_tabs { BrowserTab, css, open_tab }

with test_tabs

test "a reload or a copied link brings back the same run" {
  tab = open_tab("/")
  tab.click("Grant 300 Orchard St")
  tab.click("Next year")
  tab.type("Yearly budget", "250000")
  tab.click("Next year")
  figures = tab.texts(css(".town dd"))
  tab.click("Copy link")
  expect tab.copied()?.ends_with("/?run=7-400000.2-250000") == true
  tab.reload()
  expect tab.texts(css(".town dd")) == figures and tab.is_visible("Year 3 budget hearing")
  expect tab.texts(css(".funding strong")) == ["$250,000"]
  expect tab.count(css(".toast")) == 0
}

test "a damaged link starts a new run, and says so" {
  tab = open_tab("/?run=7-400000.oops")
  expect tab.is_visible("That link couldn't be read, so this is a new run.")
  expect tab.is_visible("Year 1 budget hearing") and tab.address() == "/?run=7"
}

test "starting over keeps the winters, and can be undone" {
  tab = open_tab("/?run=41-100000-100000")
  tab.click("Run")
  tab.click("Start over")
  expect tab.address() == "/?run=41" and tab.is_visible("Run")
  expect tab.texts(css(".funding strong")) == ["$400,000"]
  tab.click("Undo")
  expect tab.address() == "/?run=41-100000-100000-100000"
}

test "new winters are different winters" {
  tab = open_tab("/")
  tab.type("Year", "10")
  figures = tab.texts(css(".town dd"))
  tab.click("New winters")
  expect tab.is_visible("Year 1 budget hearing")
  tab.type("Year", "10")
  expect tab.texts(css(".town dd")) != figures
}

// The newest toast is the first.
fn undo(tab: BrowserTab, place: Int) {
  tab.click(css(".toast:nth-child({place + 1}) button", text: "Undo"))
}

test "after a double click on Start over, pressing both Undos doesn't lose the run for good" {
  tab = open_tab("/?run=41-100000-250000")
  tab.click("Start over")
  tab.click("Start over")
  undo(tab, 1)
  expect tab.address() == "/?run=41-100000-250000"
  undo(tab, tab.count(css(".toast")) - 1)
  expect tab.address() == "/?run=41" and tab.count(css(".toast")) > 0
  undo(tab, 0)
  expect tab.address() == "/?run=41-100000-250000"
}

type Press = next_year | start_over | new_winters | newest_undo | oldest_undo

fn press(tab: BrowserTab, button: Press) {
  match button {
    :next_year => tab.click("Next year")
    :start_over => tab.click("Start over")
    :new_winters => tab.click("New winters")
    :newest_undo => undo(tab, 0)
    :oldest_undo => undo(tab, tab.count(css(".toast")) - 1)
  }
}

test "whichever press takes played years away, the newest Undo brings them back" {
  set_time_limit(5m)
  tab = open_tab("/?run=41-100000")
  press(tab, each(Press.start_over, :new_winters))
  press(tab, each(Press.all))
  before = tab.address()
  press(tab, each(Press.all))
  if tab.address().starts_with(before) { return }
  expect tab.count(css(".toast")) > 0
  undo(tab, 0)
  expect tab.address() == before
}
