// How the timeline and the budget answer a mouse and a finger.
import test_tabs { BrowserTab, css, wait }
import ../readings { only_text, year_shown }
import ../visits { cell_at, open_desktop, open_phone, played_run, slide }

with test_tabs

const timeline = css(".timeline")
const track = css(".funding")

fn budget(tab: BrowserTab) -> Text { only_text(tab, ".funding strong") }

// The point that's this share of the way along the budget's track.
fn on_track(tab: BrowserTab, share: F64) -> (F64, F64) {
  (input, frame) = (tab.bounding_box("Yearly budget"), tab.bounding_box(track))
  (input.x - frame.x + input.width * share, input.y - frame.y + input.height / 2.0)
}

// The played run's year 11 hearing, scrolled so that the budget is on the screen.
fn phone_at_hearing() -> BrowserTab {
  tab = open_phone(played_run)
  tab.type("Year", "10")
  tab.scroll_by(css(".masthead"), 0.0, 400.0)
  tab
}

test "a swipe up from the budget's track scrolls the page, and a sideways drag sets the budget" {
  set_time_limit(2m)
  tab = phone_at_hearing()
  top = tab.bounding_box(track).y
  (x, y) = on_track(tab, 0.8)
  slide(tab, track, x, y, [(0.0, -120.0)])
  expect tab.bounding_box(track).y < top - 50.0 and budget(tab) == "$400,000"
  tab.tap("Next year")
  expect year_shown(tab) == 11 and tab.address() == played_run and tab.count(css(".toast")) == 0
  slide(tab, track, x, y, [(on_track(tab, 0.5).0 - x, 0.0)])
  expect budget(tab) == "$600,000"
}

test "after a change, a swipe down from the timeline runs no year" {
  set_time_limit(2m)
  tab = phone_at_hearing()
  tab.tap("Count traffic")
  slide(tab, timeline, cell_at(tab, 25), 10.0, [(0.0, 120.0)])
  expect year_shown(tab) == 10 and tab.address() == played_run
}

type Hand = mouse | finger

fn open_for(hand: Hand, address: Str) -> BrowserTab {
  if hand == :mouse { open_desktop(address) } else { open_phone(address) }
}

fn Hand.press(self, tab: BrowserTab, x: F64) {
  if self == :finger { return tab.finger_down(timeline, x, 10.0) }
  tab.point_at(timeline, x, 10.0)
  tab.pointer_down()
}

fn Hand.move(self, tab: BrowserTab, x: F64, y: F64) {
  if self == :finger { tab.finger_move(timeline, x, y) } else { tab.point_at(timeline, x, y) }
}

fn Hand.lift(self, tab: BrowserTab) {
  if self == :finger { tab.finger_up() } else { tab.pointer_up() }
}

fn drag(tab: BrowserTab, hand: Hand, from: F64, to: F64) {
  hand.press(tab, from)
  if to != from { hand.move(tab, to, 10.0) }
  hand.lift(tab)
}

test "the marker can be dragged forward from year 0" {
  set_time_limit(2m)
  hand = each(Hand.all)
  tab = open_for(hand, "/")
  drag(tab, hand, cell_at(tab, 0), cell_at(tab, 10))
  expect year_shown(tab) == 10
}

test "the marker can be dragged back from year 30, and the year beside it can be pressed" {
  set_time_limit(2m)
  hand = each(Hand.all)
  tab = open_for(hand, played_run)
  drag(tab, hand, cell_at(tab, 30), cell_at(tab, 10))
  expect year_shown(tab) == 10 and tab.address() == played_run
  drag(tab, hand, cell_at(tab, 11), cell_at(tab, 11))
  expect year_shown(tab) == 11
}

// Each is where a finger goes, across and down from where it landed.
const swipes: List<List<(F64, F64)>> = [
  [(0.0, -60.0)],
  [(0.0, 60.0)],
  [(0.0, 20.0)],
  [(-35.0, -60.0)],
  [(9.0, 1.0), (9.0, 60.0)],
  [(0.0, -40.0), (-90.0, -40.0)],
]

test "no swipe up or down from any control changes a decision or the year" {
  set_time_limit(5m)
  panel = each(".controls", ".funding", ".priorities", ".petition:first-child", ".hearing footer")
  tab = phone_at_hearing()
  tab.tap("Count traffic")
  before = (year_shown(tab), only_text(tab, ".hearing"))
  frame = tab.bounding_box(css(panel))
  for box in tab.bounding_boxes(css("{panel} :is(button, input)")) {
    // A wide control gets every kind of swipe, each from another place.
    for at, stops in swipes[..if box.width > 200.0 { swipes.size } else { 1 }] {
      if panel != ".controls" {
        tab.scroll_by(css(".clock"), 0.0, tab.bounding_box(css(panel)).y - 300.0)
      }

      x = box.x - frame.x + box.width * (0.2 + 0.14 * F64(at))
      slide(tab, css(panel), x, box.y - frame.y + box.height / 2.0, stops)
      expect (year_shown(tab), only_text(tab, ".hearing")) == before and tab.address() == played_run
    }
  }
}

// The browser counts this as a tap, so it does press a button.
test "a stroke up or down that's too short to scroll sets neither slider" {
  set_time_limit(2m)
  tab = phone_at_hearing()
  (x, y) = on_track(tab, 0.8)
  slide(tab, track, x, y, [(0.0, 12.0)])
  slide(tab, timeline, cell_at(tab, 25), 10.0, [(0.0, 12.0)])
  expect budget(tab) == "$400,000" and year_shown(tab) == 10
}

test "wherever the marker is, a press goes to the year under it" {
  set_time_limit(5m)
  hand = each(Hand.all)
  tab = open_for(hand, played_run)

  // Each press lands near the edge of a cell, and most are right beside the marker.
  forward = List.filled_by(31, year => (year, 0.1))
  back = [29, 28, 27, 15, 14, 2, 1, 0].map(year => (year, 0.9))
  for (year, share) in forward + back {
    hand.press(tab, cell_at(tab, year, share: share))
    hand.lift(tab)
    expect year_shown(tab) == year
  }
}

test "wherever a drag starts, the year follows it, even off the timeline" {
  set_time_limit(5m)
  hand = each(Hand.all)
  tab = open_for(hand, played_run)
  for start in [0, 9, 10, 11, 30] {
    tab.type("Year", "10")
    hand.press(tab, cell_at(tab, start))
    for (year, y) in [(20, 10.0), (21, 10.0), (3, 60.0), (30, 200.0), (0, 10.0)] {
      hand.move(tab, cell_at(tab, year), y)
      expect year_shown(tab) == year
    }

    hand.lift(tab)
  }
}

test "a finger can drag the marker by just one year, however slowly" {
  set_time_limit(2m)
  tab = phone_at_hearing()
  tab.finger_down(timeline, cell_at(tab, 10), 10.0)
  wait(2s)
  tab.finger_move(timeline, cell_at(tab, 9), 10.0)
  tab.finger_up()
  expect year_shown(tab) == 9
}

test "a tap or a click sets the budget, unless it's on the thumb, and then the keys do too" {
  set_time_limit(2m)
  tab = phone_at_hearing()
  hand = each(Hand.all)
  for (share, amount) in [
    (0.355, "$400,000"), (0.01, "$0"), (0.99, "$1,200,000"), (0.8, "$975,000"),
  ] {
    (x, y) = on_track(tab, share)
    if hand == :finger {
      slide(tab, track, x, y, [])
    } else {
      tab.point_at(track, x, y)
      tab.pointer_down()
      tab.pointer_up()
    }

    expect budget(tab) == amount
  }

  tab.press("left")
  expect budget(tab) == "$950,000" and tab.value("Yearly budget") == "950000"
}

test "the keys move the timeline on from where it was dragged or tapped" {
  set_time_limit(2m)
  hand = each(Hand.all)
  tab = open_for(hand, "/")
  drag(tab, hand, cell_at(tab, if hand == :mouse { 0 } else { 5 }), cell_at(tab, 5))
  tab.press("right")
  expect year_shown(tab) == 6
}

test "touching either slider pauses the run, though no value is chosen" {
  set_time_limit(2m)
  tab = phone_at_hearing()
  for target in [timeline, track] {
    tab.tap("Run")
    expect tab.is_visible("Pause")
    (x, y) = if target == track { on_track(tab, 0.8) } else { (cell_at(tab, 25), 10.0) }
    slide(tab, target, x, y, [(0.0, 12.0)])
    expect tab.is_visible("Run") and budget(tab) == "$400,000"
  }

  expect year_shown(tab) == 12
}
