// How the timeline and the budget answer a mouse and a finger.
import test_tabs { BrowserTab, css }
import ../visits { cell_at, open_desktop, open_phone, played_run, slide, year_shown }

with test_tabs

const timeline = css(".timeline")
const track = css(".funding")

fn budget(tab: BrowserTab) -> Text { tab.texts(css(".funding strong"))[0] }

// The point that's this share of the way along the budget's track.
fn on_track(tab: BrowserTab, share: F64) -> (F64, F64) {
  (input, frame) = (tab.bounding_box("Yearly budget"), tab.bounding_box(track))
  (input.x - frame.x + input.width * share, input.y - frame.y + input.height / 2.0)
}

// The played run's year 11 hearing, scrolled so that the budget is on the screen.
fn phone_at_hearing() -> BrowserTab {
  tab = open_phone(played_run)
  tab.type("Year", "10")
  tab.scroll_by(css(".masthead"), 0.0, 400.0)
  tab
}

test "a swipe up from the budget's track scrolls the page, and a sideways drag sets the budget" {
  tab = phone_at_hearing()
  top = tab.bounding_box(track).y
  (x, y) = on_track(tab, 0.8)
  slide(tab, track, x, y, [(0.0, -120.0)])
  expect tab.bounding_box(track).y < top - 50.0 and budget(tab) == "$400,000"
  tab.tap("Next year")
  expect year_shown(tab) == 11 and tab.address() == played_run and tab.count(css(".toast")) == 0
  slide(tab, track, x, y, [(on_track(tab, 0.5).0 - x, 0.0)])
  expect budget(tab) == "$600,000"
}

test "after a change, a swipe down from the timeline runs no year" {
  tab = phone_at_hearing()
  tab.tap("Count traffic")
  slide(tab, timeline, cell_at(tab, 25), 10.0, [(0.0, 120.0)])
  expect year_shown(tab) == 10 and tab.address() == played_run
}

type Hand = mouse | finger

fn open_for(hand: Hand, address: Str) -> BrowserTab {
  if hand == :mouse { open_desktop(address) } else { open_phone(address) }
}

fn drag(tab: BrowserTab, hand: Hand, from: F64, to: F64) {
  if hand == :finger { return slide(tab, timeline, from, 10.0, [(to - from, 0.0)]) }
  tab.point_at(timeline, from, 10.0)
  tab.pointer_down()
  tab.point_at(timeline, to, 10.0)
  tab.pointer_up()
}

test "the marker can be dragged forward from year 0" {
  hand = each(Hand.all)
  tab = open_for(hand, "/")
  drag(tab, hand, cell_at(tab, 0), cell_at(tab, 10))
  expect year_shown(tab) == 10
}

test "the marker can be dragged back from year 30, and the year beside it can be pressed" {
  hand = each(Hand.all)
  tab = open_for(hand, played_run)
  drag(tab, hand, cell_at(tab, 30), cell_at(tab, 10))
  expect year_shown(tab) == 10 and tab.address() == played_run
  drag(tab, hand, cell_at(tab, 11), cell_at(tab, 11))
  expect year_shown(tab) == 11
}
