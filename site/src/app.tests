import test_tabs { css, open_tab }

with test_tabs

test "the pool starts full" {
  tab = open_tab("/")
  expect tab.count(css(".cell.wet")) == 37
  expect tab.count(css(".rock")) == 2
}

test "a crab is drawn where it stands, with a guard on each side that holds an anemone" {
  tab = open_tab("/")
  expect tab.attribute(css("#crab-3 .boxer"), "style") == "transform: translate(200px, -173.2px);"
  expect tab.attribute(css("#crab-3 .turned"), "style") == "transform: rotate(180deg);"
  expect tab.texts(css("#crab-3 .claw-right")) == ["5"]
  expect (tab.count(css("#crab-3 .guard.left")), tab.count(css("#crab-3 .guard.right"))) == (0, 1)
}
