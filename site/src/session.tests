// Selecting, previewing and playing moves on the page, and the computer's replies.
import test_tabs { css, open_tab, wait }
import ./helpers { approach_on_jab, bout_after, skirmish }
import ./page_helpers { command, commentary, control, play_count, resume, select_crab }
import ./words

with test_tabs

test "a crab scuttles and pivots by its marks, and undo takes each move back" {
  tab = open_tab("/")
  tab.click("Pivot to face northwest")
  expect tab.is_visible("Coral has 1 move left")
  tab.press_in("Scuttle 2 northeast", "enter")
  expect tab.is_visible("Pip, row 4 cell 3, facing northwest, left claw 0, right claw 5")
  tab.click("Undo")
  tab.click("Undo")
  expect tab.is_visible("Pip, row 6 cell 1, facing north, left claw 0, right claw 5")
  expect tab.is_visible("Coral has 2 moves left") and tab.is_disabled("Undo")
}

test "only a crab whose turn it is can be selected" {
  tab = open_tab("/")
  tab.click(css("#spot-2"))
  expect tab.is_disabled(css("#spot-4"))
  tab.click("Split")
  expect tab.texts(css("#crab-2 .pompom")) == ["2", "2"]
}

test "the selected crab is still selected after the computer's turn, but not after a reload" {
  tab = open_tab("/")
  command(tab, 2, ["End turn"])
  wait(2s)
  expect tab.is_visible("Round 2") and tab.attribute(css("#spot-2"), "aria-pressed") == "true"
  tab.reload()
  expect tab.attribute(css("#spot-0"), "aria-pressed") == "true"
}

test "the score and the commentary follow a split and a drop" {
  tab = open_tab("/")
  tab.click("Split")
  expect tab.texts(css(".score b")) == ["15", "15"]
  tab.click("Drop left 2")
  expect tab.texts(css(".score b")) == ["13", "15"]
  expect commentary(tab) == ["Pip drops the left 2.", "Pip splits 5 into 2 + 3."]
}

test "the keys play, but not for the computer or behind the rules" {
  tab = open_tab("/")
  tab.click("Rules")
  tab.press("s")
  tab.click("Close")
  for key in ["c", "c", "s", "e", "e", "s"] { tab.press(key) }
  expect commentary(tab) == ["Coral ends its turn.", "Mango splits 4 into 2 + 2."]
  tab.press("u")
  expect tab.is_visible("Coral has 1 move left")
}

test "the computer takes its turn, and nobody can move for it" {
  tab = open_tab("/")
  tab.click("End turn")
  expect tab.is_visible("Indigo has 2 moves left")
  expect tab.count(css(".target")) == 0 and tab.is_disabled("End turn") and tab.is_disabled("Split")
  wait(2s)
  expect tab.is_visible("Coral has 2 moves left") and tab.is_visible("Round 2")
}

test "undo stops the computer in the middle of its turn" {
  tab = open_tab("/")
  tab.click("End turn")
  wait(1s)
  expect tab.is_visible("Indigo has 1 move left")
  tab.click("Undo")
  wait(5s)
  expect tab.is_visible("Round 1") and play_count(tab) == 0
}

test "pointing at a move shows it without making it" {
  tab = open_tab("/")
  tab.hover("Split")
  expect tab.texts(css(".preview .pompom")) == ["2", "3"]
  expect tab.texts(css(".caption")) == ["Split 5 into 2 + 3."]
  tab.hover("End turn")
  expect tab.count(css(".preview")) == 0 and tab.texts(css("#crab-0 .pompom")) == ["5"]
}

test "the keyboard can see what a split would do without making it" {
  tab = open_tab("/")
  tab.focus("Split")
  expect tab.texts(css(".preview .pompom")) == ["2", "3"]
  expect tab.texts(css(".caption")) == ["Split 5 into 2 + 3."]
  tab.press("tab")
  expect tab.count(css(".preview")) == 0
}

test "every move and its danger are shown to the keyboard, as they are to the pointer" {
  set_time_limit(2m)
  kept = bout_after(:friend(:doorstep, :finish), each(approach_on_jab, skirmish))
  (tab, position) = (resume(kept), kept.game)
  for move in position.moves() {
    caption = "{words.order(position.board, move)}." + match danger.danger_after(position, move) {
      some(:sun(id)) => " {words.sun_warning(id)}."
      some(:theft(raid)) =>
        " Then {words.warning(position.board.after(move) else panic("refused"), raid)}."
      none => ""
    }

    select_crab(tab, move.crab)

    tab.hover(control(position, move))
    expect tab.texts(css(".caption")) == [caption] and tab.count(css(".preview")) == 1
    tab.hover("Rules")
    expect tab.count(css(".preview")) == 0

    tab.focus(control(position, move))
    expect tab.texts(css(".caption")) == [caption] and tab.count(css(".preview")) == 1
    tab.focus("Rules")
    expect tab.count(css(".preview")) == 0
  }
}

test "a crab that's selected again isn't drawn where its old preview was" {
  tab = open_tab("/")
  tab.focus("Scuttle 1 east")
  for _ in 0..3 { tab.press("c") }
  expect tab.count(css(".preview")) == 0 and tab.count(css(".faded")) == 0
}
