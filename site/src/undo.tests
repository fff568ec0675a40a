// The notice and the Undo that come with losing played years, to a change or to starting over.
import test_tabs { BrowserTab, css, open_tab, wait }
import ./readings { town_figure, year_shown }
import ./visits { cell_at, open_desktop, open_phone, played_run, slide }

with test_tabs

const timeline = css(".timeline")
const notice = css(".toast")

test "on a phone, replaced years get a notice, whose Undo brings them back with the change waiting" {
  set_time_limit(2m)
  tab = open_phone(played_run)
  tab.type("Year", "10")
  tab.tap("Count traffic")
  slide(tab, timeline, cell_at(tab, 25), 10.0, [(0.0, 120.0)])
  tab.tap("Next year")
  expect tab.address() == "/?run=7" + "-400000".repeat(10) + "-400000t"
  expect tab.texts(notice) == ["Years 11 to 30 were replaced. Undo ×"]
  box = tab.bounding_box(notice)
  expect box.x >= 0.0
    and box.x + box.width <= 375.0
    and box.y >= 0.0
    and box.y + box.height <= 667.0
  tab.tap("Undo")
  expect tab.is_visible("Year 11 budget hearing") and tab.is_checked("Count traffic")
  expect tab.is_disabled("Next year") and tab.address() == played_run
  tab.tap("Keep the year as it was played")
  tab.type("Year", "30")
  expect town_figure(tab, "upkeep", "Average score") == "67"
  expect town_figure(tab, "worst_first", "Average score") == "31"
}

test "a drag through many years has one notice, and one Undo" {
  set_time_limit(2m)
  tab = open_desktop(played_run)
  tab.type("Year", "10")
  tab.click("Count traffic")
  tab.point_at(timeline, cell_at(tab, 10), 10.0)
  tab.pointer_down()
  for year in 11..=25 { tab.point_at(timeline, cell_at(tab, year), 10.0) }

  tab.pointer_up()
  expect year_shown(tab) == 25 and tab.count(notice) == 1
  tab.click("Undo")
  expect year_shown(tab) == 10 and tab.address() == played_run
}

type WayForward = next_year | key | run | jump | adopt

fn go_forward(tab: BrowserTab, way: WayForward) {
  match way {
    :next_year => if tab.is_enabled("Next year") { tab.click("Next year") }
    :key => tab.press("n")
    :run => {
      tab.press("p")
      wait(1500ms)
      if tab.is_visible("Pause") { tab.click("Pause") }
    }
    :jump => tab.type("Year", "{year_shown(tab) + 3}")
    :adopt => tab.click(css(".hearing .primary"))
  }
}

// A change that's `left` is one that she has gone away from, and come back to.
type Change = unchanged | fresh | left

test "there's a notice just when played years go, and its Undo brings them all back" {
  set_time_limit(2m)
  (way, change) = (each(WayForward.all), each(Change.all))
  tab = open_tab("/")
  for year in [1, 3, 4] {
    tab.visit("/?run=7-400000-250000-75000-900000")
    tab.type("Year", "{year}")
    if change != :unchanged { tab.click("Count traffic") }
    if change == :left {
      for key in ["b", "n"] { tab.press(key) }
    }

    (address, hearing) = (tab.address(), tab.texts(css(".hearing")))
    go_forward(tab, way)
    is_kept = "{tab.address()}-".starts_with("{address}-")
    expect is_kept == (year == 4 or change == :unchanged or (change == :left and way != :adopt))
    expect tab.count(notice) == if is_kept { 0 } else { 1 }
    if is_kept { continue }
    replacement = tab.address()
    tab.click("Undo")
    expect tab.address() == address and tab.texts(css(".hearing")) == hearing
    expect tab.is_disabled("Run") and tab.is_disabled("Next year")

    // That replaced played years too.
    tab.click("Undo")
    expect tab.address() == replacement
  }
}

test "Undo pauses a run, and the changes to later years come back too" {
  tab = open_tab("/?run=7-400000-250000-75000")
  tab.type("Yearly budget", "0")
  tab.type("Year", "1")
  tab.click("Count traffic")
  tab.click("Run")
  wait(9s)
  tab.click("Undo")
  wait(1m)
  expect year_shown(tab) == 1 and tab.is_visible("Run")
  tab.click("Keep the year as it was played")
  tab.type("Year", "4")
  expect tab.address() == "/?run=7-400000-250000-75000-0"
}

test "the notice lasts ten seconds, and then for as long as the pointer is on it" {
  tab = open_tab("/?run=7-400000")
  tab.type("Year", "0")
  tab.click("Count traffic")
  tab.click("Next year")
  wait(9900ms)
  expect tab.texts(notice) == ["Year 1 was replaced. Undo ×"]
  is_pointed_at = each(false, true)
  if is_pointed_at { tab.hover("Undo") }
  wait(if is_pointed_at { 1m } else { 200ms })
  expect tab.count(notice) == if is_pointed_at { 1 } else { 0 }
}

test "starting over keeps the winters, and can be undone" {
  tab = open_tab("/?run=41-100000-100000")
  tab.click("Run")
  tab.click("Start over")
  expect tab.address() == "/?run=41" and tab.is_visible("Run")
  expect tab.texts(css(".funding strong")) == ["$400,000"]
  tab.click("Undo")
  expect tab.address() == "/?run=41-100000-100000-100000"
}

// The newest toast is the first.
fn undo(tab: BrowserTab, place: Int) {
  tab.click(css(".toast:nth-child({place + 1}) button", text: "Undo"))
}

test "after a double click on Start over, pressing both Undos doesn't lose the run for good" {
  tab = open_tab("/?run=41-100000-250000")
  tab.click("Start over")
  tab.click("Start over")
  undo(tab, 1)
  expect tab.address() == "/?run=41-100000-250000"
  undo(tab, tab.count(notice) - 1)
  expect tab.address() == "/?run=41" and tab.count(notice) > 0
  undo(tab, 0)
  expect tab.address() == "/?run=41-100000-250000"
}

type Press = next_year | start_over | new_winters | newest_undo | oldest_undo

fn press(tab: BrowserTab, button: Press) {
  match button {
    :next_year => tab.click("Next year")
    :start_over => tab.click("Start over")
    :new_winters => tab.click("New winters")
    :newest_undo => undo(tab, 0)
    :oldest_undo => undo(tab, tab.count(notice) - 1)
  }
}

test "whichever press takes played years away, the newest Undo brings them back" {
  set_time_limit(5m)
  tab = open_tab("/?run=41-100000")
  press(tab, each(Press.start_over, :new_winters))
  press(tab, each(Press.all))
  before = tab.address()
  press(tab, each(Press.all))
  if tab.address().starts_with(before) { return }
  expect tab.count(notice) > 0
  undo(tab, 0)
  expect tab.address() == before
}
