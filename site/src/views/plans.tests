import test_tabs { css, open_tab }
import ../page_helpers { commentary, end_turns, listed_plans, open_bout, play_count }

with test_tabs

test "a plan is listed, drawn, and followed a move at a time" {
  tab = open_tab("/")
  expect tab.texts(css(".plans b"))
    == ["Baron’s 3 with a bigger 5", "Squall’s 4 past an empty right claw"]
  expect tab.texts(css(".follow")) == ["4 moves", "5 moves"]
  expect tab.count(css(".route")) == 0
  tab.hover("Next move against Baron")
  expect tab.attribute(css(".tracks"), "d") == "M-200.0 173.2L-200.0 173.2L-150.0 86.6L-50.0 -86.6"
  tab.click("Next move against Baron")
  tab.hover("End turn")
  expect tab.attribute(css(".tracks"), "d") == "M-200.0 173.2L-150.0 86.6L-50.0 -86.6"
  expect tab.is_visible("Scuttle 1 northeast → Scuttle 2 northeast → Steal with the right claw")
}

test "a click on a plan's words keeps its route on the pool, and a second lets it go" {
  tab = open_tab("/")
  for routes in [1, 0] {
    tab.click(css(".raid", showing: "Squall’s 4"))
    tab.hover("Rules")
    expect play_count(tab) == 0 and tab.count(css(".route")) == routes
  }
}

test "a plan lights up only while this turn has the moves for it" {
  tab = open_tab("/")
  tab.click("Lessons")
  expect tab.texts(css(".follow.now")) == ["2 moves"]
  tab.click("Scuttle 1 east")
  expect tab.texts(css(".follow")) == ["2 moves"] and tab.count(css(".follow.now")) == 0
}

test "the plans that are listed allow for the tide" {
  (turns, id, plans): (Int, Int, List<Text>) = each(
    (0, 0, ["Baron’s 3 in 4 moves", "Squall’s 4 in 5 moves"]),
    (0, 1, []),
    (6, 0, ["Baron’s 3 in 4 moves", "Squall’s 2 in 5 moves"]),
    (6, 1, ["Squall’s 2 in 5 moves"]),
    (10, 1, ["Jab’s 1 in 5 moves"]),
    (12, 1, []),
  )
  tab = open_bout(["A friend"])
  end_turns(tab, turns)
  tab.click(css("#spot-{id}"))
  expect listed_plans(tab) == plans
  expect tab.texts(css(".plans h2 span")) == ["if the rival stands still"]
}

test "a plan that's followed as the tide goes out keeps its thief, and takes what it named" {
  tab = open_bout(["A friend"])
  end_turns(tab, 12)
  tab.click(css("#spot-2"))
  expect listed_plans(tab) == ["Baron’s 1 in 5 moves"]
  for _ in 0..5 {
    if tab.is_visible("Indigo has 2 moves left") { tab.click("End turn") }
    tab.click("Next move against Baron")
  }

  expect commentary(tab)[0].starts_with("Mango steals Baron’s 1")
  expect tab.is_visible("Round 9")
}
