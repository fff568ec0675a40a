import test_tabs { css, open_tab }

with test_tabs

test "the towns start out alike" {
  tab = open_tab("/")
  expect tab.texts(css(".town-upkeep dd")) == ["67", "11", "0", "$2.9M"]
  expect tab.texts(css(".town-worst_first dd")) == ["67", "11", "0", "$2.9M"]
  expect tab.count(css(".town-upkeep .street")) == 53
}
