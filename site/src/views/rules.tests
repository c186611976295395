import test_tabs { css, open_tab }

with test_tabs

test "the line under the pool and the rules both give all three reasons for a red mark" {
  tab = open_tab("/")
  expect tab.has_text(
    css(".caption"),
    "A red mark risks losing Pip to the sun, or a theft from Pip or a teammate.",
  )
  tab.click("Rules")
  for reason in ["take that crab’s last anemone", "rob that crab", "rob a teammate"] {
    expect tab.has_text(css(".rules"), reason)
  }
}

test "the rules explain both kinds of bout" {
  tab = open_tab("/")
  tab.click("Rules")
  for rule in [
    "To the finish. The pool loses a ring every three rounds",
    "To the bell. The pool loses a ring after round 2 and another after round 4",
    "The greater total size wins",
  ] {
    expect tab.has_text(css(".rules"), rule)
  }
}

test "the rules say that either side may be taken" {
  tab = open_tab("/")
  tab.click("Rules")
  expect tab.has_text(css(".rules"), "you may take either side")
}
