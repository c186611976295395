import test_tabs { css, open_tab, wait }
import ../page_helpers { open_bout }

with test_tabs

test "a side that never moves is left on the sand, and loses" {
  tab = open_tab("/")
  var seen = List<(Int, Int, Text)>()
  while not tab.is_visible("Indigo wins") {
    seen.push(
      (
        tab.count(css(".cell.wet")),
        tab.count(css(".cell.ebbing")),
        tab.texts(css(".tide strong"))[0],
      )
    )
    tab.click("End turn")
    wait(2s)
  }

  expect seen[1..4] == [(37, 0, "Round 2"), (37, 18, "Round 3"), (19, 0, "Round 4")]
  expect tab.texts(css(".score .side-coral b")) == ["0"]
  expect tab.texts(css(".result h2")) == ["The Hatchling wins"]
  tab.click("Rematch")
  expect tab.is_visible("Round 1") and tab.count(css(".result")) == 0
}

test "Rematch can't be pressed while the bout's last play is still being shown" {
  tab = open_bout(["A friend"])
  while not tab.is_visible("Indigo wins") { tab.press("e") }
  expect tab.count("Rematch") == 0
  wait(1s)
  expect tab.count("Rematch") == 1
}
