import test_tabs { css }
import ./board { crab_ids }
import ./game { Game }
import ./helpers { approach_on_jab, friends_in_doorstep, skirmish }
import ./opponent
import ./page_helpers { control, resume, select_crab }
import ./words

with test_tabs

test "a turn's second hint doesn't take back its first" {
  var late = Bout(:computer(:flats, :hatchling))
  while late.game.round < 9 {
    for next in opponent.decide(late.game, :hatchling, 0).plays { expect late.play(next) }
    expect late.play(:rest)
  }

  tab = resume(late)
  tab.click("Hint")
  expect tab.texts(css(".caption")) == ["Hint for Pip: Pivot to face southwest."]
  tab.click(css(".hinted"))
  if each(false, true) { tab.reload() }
  tab.click("Hint")
  expect tab.texts(css(".caption")) == ["Hint: End your turn."]
}

test "every move and its danger are shown to the keyboard, as they are to the pointer" {
  set_time_limit(2m)
  kept = friends_in_doorstep(each(approach_on_jab, skirmish))
  (tab, position) = (resume(kept), kept.game)
  for move in position.moves() {
    caption = "{words.order(position.board, move)}." + match danger.danger_after(position, move) {
      some(:sun(id)) => " {words.sun_warning(id)}."
      some(:theft(raid)) =>
        " Then {words.warning(position.board.after(move) else panic("refused"), raid)}."
      none => ""
    }

    select_crab(tab, move.crab)

    tab.hover(control(position, move))
    expect tab.texts(css(".caption")) == [caption] and tab.count(css(".preview")) == 1
    tab.hover("Rules")
    expect tab.count(css(".preview")) == 0

    tab.focus(control(position, move))
    expect tab.texts(css(".caption")) == [caption] and tab.count(css(".preview")) == 1
    tab.focus("Rules")
    expect tab.count(css(".preview")) == 0
  }
}

test "whatever was pointed at, a hint takes its place, and a change of crab forgets it" {
  set_time_limit(2m)
  kept = friends_in_doorstep(skirmish)
  (tab, position) = (resume(kept), kept.game)
  controls = position.moves().filter(move => move.crab == 0).map(move => control(position, move))
  shortcut = each("c", "h")
  for target in controls
      + ["Next move against Jab", "Next move against Baron", "Next move against Squall"] {
    tab.hover(target)
    expect tab.count(css(".preview, .route")) == 1
    tab.press(shortcut)
    expect tab.has_text(css(".caption"), "Hint") == (shortcut == "h")

    // The pointer leaves while Pip's controls aren't there to hear it.
    for id in [1, 2] { select_crab(tab, id) }
    tab.hover("Rules")
    select_crab(tab, 0)
    expect tab.count(css(".preview, .route")) == 0
  }
}
