import test_tabs { css, open_tab }

with test_tabs

test "the map opens with six islands and a lake" {
  tab = open_tab("/")
  expect tab.count(css(".shore.depth-1")) == 6
  expect tab.count(css(".shore.depth-2")) == 1
}
