import test_tabs { css, open_tab }
import ../reference { usual_run }
import ../rules/plan { Policy }

with test_tabs

test "after the last year, a street can be opened with only the keyboard" {
  tab = open_tab("/")
  tab.type("Year", "30")
  tab.press_in("Who's next", "enter")
  expect tab.is_visible("Open 300 Orchard St")
  tab.press_in("Open 300 Orchard St", "enter")
  expect tab.texts(css("dialog h2")) == ["300 Orchard St"]
}

test "after the last year, the list has each street's true score in both towns" {
  tab = open_tab("/")
  tab.type("Year", "30")
  tab.click("Who's next")
  run = usual_run(30)
  expected = List.filled_by(25, id => id).flat_map(id => {
    scores = Policy.all.map(policy => run.town(policy, 30).streets[id].pavement.score())
    [blocks[id].name, "{scores[0]}", "{scores[1]}"]
  })

  expect tab.texts(css(".papers tbody td")) == expected
}
