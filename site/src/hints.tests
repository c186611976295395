// Hints, on the page.
import test_tabs { css, open_tab }
import ./bout { Bout }
import ./helpers { bout_after, skirmish }
import ./opponent
import ./page_helpers { control, resume, select_crab }

with test_tabs

test "a hint picks out a crab and its move, and goes once that's made" {
  tab = open_tab("/")
  tab.click("Lessons")
  tab.click("Hint")
  expect tab.texts(css(".caption")) == ["Hint for Pip: Scuttle 2 east."]
  tab.click(css(".hinted"))
  expect tab.count(css(".hinted")) == 0
  tab.press("h")
  tab.click(css(".hinted"))
  expect tab.is_visible("Coral wins")
}

test "a hint can be read while a mark has the focus" {
  tab = open_tab("/")
  tab.click("Lessons")
  tab.press_in("Scuttle 1 east", "h")
  expect tab.texts(css(".caption")) == ["Hint for Pip: Scuttle 2 east."]
}

test "a turn's second hint doesn't take back its first" {
  var late = Bout(:computer(:flats, :finish, :hatchling, :coral))
  while late.game.round < 9 {
    for next in opponent.decide(late.game, :hatchling, 0).plays { expect late.play(next) }
    expect late.play(:rest)
  }

  tab = resume(late)
  tab.click("Hint")
  expect tab.texts(css(".caption")) == ["Hint for Pip: Pivot to face southwest."]
  tab.click(css(".hinted"))
  if each(false, true) { tab.reload() }
  tab.click("Hint")
  expect tab.texts(css(".caption")) == ["Hint: End your turn."]
}

test "whatever was pointed at, a hint takes its place, and a change of crab forgets it" {
  set_time_limit(2m)
  kept = bout_after(:friend(:doorstep, :finish), skirmish)
  (tab, position) = (resume(kept), kept.game)
  controls = position.moves().filter(move => move.crab == 0).map(move => control(position, move))
  shortcut = each("c", "h")
  for target in controls
      + ["Next move against Jab", "Next move against Baron", "Next move against Squall"] {
    tab.hover(target)
    expect tab.count(css(".preview, .route")) == 1
    tab.press(shortcut)
    expect tab.has_text(css(".caption"), "Hint") == (shortcut == "h")

    // The pointer leaves while Pip's controls aren't there to hear it.
    for id in [1, 2] { select_crab(tab, id) }
    tab.hover("Rules")
    select_crab(tab, 0)
    expect tab.count(css(".preview, .route")) == 0
  }
}
