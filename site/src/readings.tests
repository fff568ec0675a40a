// Ways to read the page's figures by the labels that stand beside them, which the page tests share.
import test_tabs { BrowserTab, css }

fn place_of(label: Str, labels: [Text]) -> Int {
  labels.find(label) else panic("{label} isn't among {labels.join(", ")}")
}

// The year on the clock, all of whose words are checked too.
pub fn year_shown(tab: BrowserTab) -> Int {
  clock = only_text(tab, ".clock")
  year = only_text(tab, ".clock strong").to_int() else panic("the clock has a number")
  expect clock == "Year {year} of 30"
  year
}

// One of the figures under a town's map.
pub fn town_figure(tab: BrowserTab, policy: Str, term: Str) -> Text {
  entry(tab, ".town.town-{policy}", term)
}

// What a list of terms says of one of them.
pub fn entry(tab: BrowserTab, list: Str, term: Str) -> Text {
  tab.texts(css("{list} dd"))[place_of(term, tab.texts(css("{list} dt")))]
}

// A table's rows, each with just its cells under these heads, as in "100 Main St | Funded".
pub fn rows_under(tab: BrowserTab, table: Str, heads: [Text]) -> List<Text> {
  all_heads = tab.texts(css("{table} thead th"))
  rows = tab.texts(css("{table} tbody td")).chunks(all_heads.size)
  rows.map(row => heads.map(head => row[place_of(head, all_heads)]).join(" | "))
}

// Sealbury's figure and Worstead's, from a pair of the final report's bars.
pub fn bars(tab: BrowserTab, title: Str) -> (Text, Text) {
  section = bars_titled(tab, title)
  (only_text(tab, "{section} .town-upkeep b"), only_text(tab, "{section} .town-worst_first b"))
}

// The selector for that pair.
pub fn bars_titled(tab: BrowserTab, title: Str) -> Text {
  ".verdict section:nth-of-type({place_of(title, tab.texts(css(".verdict h3"))) + 1})"
}

// What the hearing says that a street's request would cost.
pub fn prospect(tab: BrowserTab, street: Str) -> Text {
  tab.texts(css(".prospect"))[place_of(street, tab.texts(css(".who .link")))]
}

// The work that the hearing says a town would do, such as "19 seals, 4 overlays".
pub fn planned_work(tab: BrowserTab, policy: Str = "upkeep") -> Text {
  only_text(tab, ".proposal.town-{policy} .work")
}

pub fn only_text(tab: BrowserTab, selector: Str) -> Text {
  [text] = tab.texts(css(selector)) else panic("just one element matches {selector}")
  text
}
