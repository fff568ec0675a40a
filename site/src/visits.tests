// Ways to open the page and to handle it, which the page tests share.
import test_tabs { BrowserTab, css, open_blank_tab }

// Thirty years with nothing changed, in which Sealbury ends at 67 and Worstead at 31.
pub const played_run: Text = "/?run=7" + "-400000".repeat(30)

pub fn open_phone(address: Str) -> BrowserTab {
  tab = open_blank_tab()
  tab.add_touch_screen()
  tab.resize(375, 667)
  tab.visit(address)
  tab
}

pub fn open_desktop(address: Str) -> BrowserTab {
  tab = open_blank_tab()
  tab.resize(1440, 900)
  tab.visit(address)
  tab
}

// How far along the timeline a year's cell is. A `share` of 0.5 is its middle.
pub fn cell_at(tab: BrowserTab, year: Int, share: F64 = 0.5) -> F64 {
  cell = tab.bounding_box(css(".timeline li:nth-child({year + 1})"))
  cell.x + cell.width * share - tab.bounding_box(css(".timeline")).x
}

// Slides a finger from a point of the target through each of `stops`, which are measured from
// there. It goes no further than the screen's edge.
pub fn slide(tab: BrowserTab, target: Str, x: F64, y: F64, stops: [(F64, F64)]) {
  // The page may scroll under the finger, so the way is measured on the bar, which stays put.
  bar = css(".controls")
  (from, frame) = (tab.bounding_box(target), tab.bounding_box(bar))
  (left, top) = (from.x + x - frame.x, from.y + y - frame.y)
  tab.finger_down(target, x, y)
  for (across, down) in stops {
    tab.finger_move(bar, max(left + across, 1.0), max(top + down, 1.0))
  }

  tab.finger_up()
}
