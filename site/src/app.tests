import test_tabs { css, open_tab }

with test_tabs

test "the board shows each piece of the puzzle" {
  tab = open_tab("/")
  expect tab.count(css(".hole")) == 63 and tab.count(css(".peg")) == 10
  expect tab.count(css(".band")) == 4 and tab.count(css(".bead")) == 4
}
