import test_tabs { css, open_tab }
import ../map/atlas { blocks }

with test_tabs

test "in any year, every street that a mouse can open has a button in the list" {
  set_time_limit(120s)
  tab = open_tab("/")
  tab.type("Year", "{each(0, 1, 15, 29, 30)}")
  tab.click("Who's next")
  var names = List<Text>()
  loop {
    names += tab.texts(css(".papers tbody button"))
    if not tab.is_visible("Next page") or tab.is_disabled("Next page") { break }
    tab.click("Next page")
  }

  expect names.size == tab.count(css(".town-upkeep .street"))
  expect names.sorted() == blocks.map(block => block.name).sorted()
}
