import test_tabs { css, open_tab }

with test_tabs

test "the pool starts full" {
  tab = open_tab("/")
  expect tab.count(css(".cell.wet")) == 37
  expect tab.count(css(".rock")) == 2
}
