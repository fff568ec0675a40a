// Ways to read the page's figures by the labels that stand beside them, which the page tests share.
import test_tabs { BrowserTab, css }

fn place_of(label: Str, labels: [Text]) -> Int {
  labels.find(label) else panic("{label} isn't among {labels.join(", ")}")
}

// A table's rows, each with just its cells under these heads, as in "100 Main St | Funded".
pub fn rows_under(tab: BrowserTab, table: Str, heads: [Text]) -> List<Text> {
  all_heads = tab.texts(css("{table} thead th"))
  rows = tab.texts(css("{table} tbody td")).chunks(all_heads.size)
  rows.map(row => heads.map(head => row[place_of(head, all_heads)]).join(" | "))
}

// Sealbury's figure and Worstead's, from a pair of the final report's bars.
pub fn bars(tab: BrowserTab, title: Str) -> (Text, Text) {
  section = ".verdict section:nth-of-type({place_of(title, tab.texts(css(".verdict h3"))) + 1})"
  (only_text(tab, "{section} .town-upkeep b"), only_text(tab, "{section} .town-worst_first b"))
}

// What the hearing says that a street's request would cost.
pub fn prospect(tab: BrowserTab, street: Str) -> Text {
  tab.texts(css(".prospect"))[place_of(street, tab.texts(css(".who .link")))]
}

// The work that the hearing says a town would do, such as "19 seals, 4 overlays".
pub fn planned_work(tab: BrowserTab, policy: Str = "upkeep") -> Text {
  only_text(tab, ".proposal.town-{policy} .work")
}

pub fn only_text(tab: BrowserTab, selector: Str) -> Text {
  [text] = tab.texts(css(selector)) else panic("just one element matches {selector}")
  text
}
