import test_tabs { css, open_tab }

with test_tabs

test "the towns start out alike" {
  tab = open_tab("/")
  expect tab.texts(css(".town-upkeep dd")) == ["67", "11", "25%", "0", "$2.9M"]
  expect tab.texts(css(".town-worst_first dd")) == ["67", "11", "25%", "0", "$2.9M"]
  expect tab.count(css(".town-upkeep .street")) == 53
}

test "every part of the page fits a phone" {
  set_time_limit(120s)
  tab = open_tab("/")
  tab.resize(360, 740)
  for (year, paper) in [("0", "Why seal?"), ("9", "Who's next"), ("30", "The books")] {
    tab.type("Year", year)
    tab.click(paper)
    expect not tab.overflows_horizontally(css("html"))
  }
}

test "with every choice on, the hearing, the list and the report still fit a phone" {
  set_time_limit(120s)
  tab = open_tab("/?run=7" + "-400000tsw10".repeat(30))
  tab.resize(360, 740)
  tab.click("Who's next")
  for (year, panel) in [("30", ".verdict"), ("10", ".hearing")] {
    tab.type("Year", year)
    expect not tab.overflows_horizontally(css("html"))
      and not tab.overflows_horizontally(css(panel))
  }
}

test "a click on a map opens a street, but dragging a zoomed map doesn't" {
  set_time_limit(120s)
  tab = open_tab("/")
  street = css(".town-upkeep [data-street='49']")
  tab.click(css(".town-upkeep [aria-label='Zoom in']"))
  tab.drag(street, css(".town-upkeep [data-street='43']"))
  expect tab.count(css("dialog")) == 0
  tab.click(street)
  expect tab.texts(css("dialog h2")) == ["400 Main St"]
}

test "no run of clicks and keys breaks the page" {
  set_time_limit(120s)
  open_tab("/").run_random_steps(150)
}
