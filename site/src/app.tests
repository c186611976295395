import test_tabs { css, open_blank_tab, open_tab, wait }
import ./page_helpers { commentary, open_bout, open_on, play_count }

with test_tabs

test "the pool starts full" {
  tab = open_tab("/")
  expect tab.count(css(".cell.wet")) == 37
  expect tab.count(css(".rock")) == 2
}

test "a crab is drawn where it stands, with a guard on each side that holds an anemone" {
  tab = open_tab("/")
  expect tab.attribute(css("#crab-3 .boxer"), "style") == "transform: translate(200px, -173.2px);"
  expect tab.attribute(css("#crab-3 .turned"), "style") == "transform: rotate(180deg);"
  expect tab.texts(css("#crab-3 .claw-right")) == ["5"]
  expect (tab.count(css("#crab-3 .guard.left")), tab.count(css("#crab-3 .guard.right"))) == (0, 1)
}

test "a crab scuttles and pivots by its marks, and undo takes each move back" {
  tab = open_tab("/")
  tab.click("Pivot to face northwest")
  expect tab.is_visible("Coral has 1 move left")
  tab.press_in("Scuttle 2 northeast", "enter")
  expect tab.is_visible("Pip, row 4 cell 3, facing northwest, left claw 0, right claw 5")
  tab.click("Undo")
  tab.click("Undo")
  expect tab.is_visible("Pip, row 6 cell 1, facing north, left claw 0, right claw 5")
  expect tab.is_visible("Coral has 2 moves left") and tab.is_disabled("Undo")
}

test "only a crab whose turn it is can be selected" {
  tab = open_tab("/")
  tab.click(css("#spot-2"))
  expect tab.is_disabled(css("#spot-4"))
  tab.click("Split")
  expect tab.texts(css("#crab-2 .pompom")) == ["2", "2"]
}

test "pointing at a move shows it without making it" {
  tab = open_tab("/")
  tab.hover("Split")
  expect tab.texts(css(".preview .pompom")) == ["2", "3"]
  expect tab.texts(css(".caption")) == ["Split 5 into 2 + 3."]
  tab.hover("End turn")
  expect tab.count(css(".preview")) == 0 and tab.texts(css("#crab-0 .pompom")) == ["5"]
}

test "the computer takes its turn, and nobody can move for it" {
  tab = open_tab("/")
  tab.click("End turn")
  expect tab.is_visible("Indigo has 2 moves left")
  expect tab.count(css(".target")) == 0 and tab.is_disabled("End turn") and tab.is_disabled("Split")
  wait(2s)
  expect tab.is_visible("Coral has 2 moves left") and tab.is_visible("Round 2")
}

test "undo stops the computer in the middle of its turn" {
  tab = open_tab("/")
  tab.click("End turn")
  wait(1s)
  expect tab.is_visible("Indigo has 1 move left")
  tab.click("Undo")
  wait(5s)
  expect tab.is_visible("Round 1") and play_count(tab) == 0
}

test "a side that never moves is left on the sand, and loses" {
  tab = open_tab("/")
  var seen = List<(Int, Int, Text)>()
  while not tab.is_visible("Indigo wins") {
    seen.push(
      (
        tab.count(css(".cell.wet")),
        tab.count(css(".cell.ebbing")),
        tab.texts(css(".tide strong"))[0],
      )
    )
    tab.click("End turn")
    wait(2s)
  }

  expect seen[1..4] == [(37, 0, "Round 2"), (37, 18, "Round 3"), (19, 0, "Round 4")]
  expect tab.texts(css(".score .side-coral b")) == ["0"]
  expect tab.texts(css(".result h2")) == ["The Hatchling wins"]
  tab.click("Rematch")
  expect tab.is_visible("Round 1") and tab.count(css(".result")) == 0
}

test "the score and the commentary follow a split and a drop" {
  tab = open_tab("/")
  tab.click("Split")
  expect tab.texts(css(".score b")) == ["15", "15"]
  tab.click("Drop left 2")
  expect tab.texts(css(".score b")) == ["13", "15"]
  expect commentary(tab) == ["Pip drops the left 2.", "Pip splits 5 into 2 + 3."]
}

test "a hint picks out a crab and its move, and goes once that's made" {
  tab = open_tab("/")
  tab.click("Lessons")
  tab.click("Hint")
  expect tab.texts(css(".caption")) == ["Hint for Pip: Scuttle 2 east."]
  tab.click(css(".hinted"))
  expect tab.count(css(".hinted")) == 0
  tab.press("h")
  tab.click(css(".hinted"))
  expect tab.is_visible("Coral wins")
}

test "the keys play, but not for the computer or behind the rules" {
  tab = open_tab("/")
  tab.click("Rules")
  tab.press("s")
  tab.click("Close")
  for key in ["c", "c", "s", "e", "e", "s"] { tab.press(key) }
  expect commentary(tab) == ["Coral ends its turn.", "Mango splits 4 into 2 + 2."]
  tab.press("u")
  expect tab.is_visible("Coral has 1 move left")
}

test "regrowth is called out, and shows on the anemones" {
  tab = open_bout(["A friend"])
  for label in ["Split", "End turn", "End turn", "End turn"] { tab.click(label) }
  expect tab.texts(css(".callout")) == ["+2"]
  expect tab.texts(css("#crab-0 .pompom")) == ["3", "4"]
}

test "a phone fits the page, plays by touch, and scrolls back up for a lesson" {
  tab = open_blank_tab()
  tab.add_touch_screen()
  tab.resize(360, 640)
  tab.visit("/")
  expect not tab.overflows_horizontally(css("html"))
  tab.tap("Pivot to face south")
  expect tab.is_visible("Coral has 1 move left") and tab.count(css(".preview")) == 0
  tab.tap("Lessons")
  expect tab.bounding_box(css("h1")).y > 0.0
}

test "no run of random presses breaks the page" {
  set_time_limit(5m)
  tab = open_tab("/")
  tab.run_random_steps(150)
  expect tab.count(css("h1")) == 1
}

test "anemones, guards and marks are drawn on the side that their names say" {
  tab = open_tab("/")
  spot = tab.bounding_box(css("#spot-1"))
  middle = spot.x + spot.width / 2.0
  expect tab.bounding_box(css("#crab-1 .claw-right text")).x > middle
  expect tab.bounding_box(css("#crab-1 .guard.right")).x
    > tab.bounding_box(css("#crab-1 .guard.left")).x

  tab.click(css("#spot-1"))
  northeast = tab.bounding_box("Pivot to face northeast")
  expect northeast.x > middle and northeast.y < tab.bounding_box("Pivot to face southeast").y
  expect tab.bounding_box("Scuttle 1 east").x > middle
}

test "the keyboard can see what a split would do without making it" {
  tab = open_tab("/")
  tab.focus("Split")
  expect tab.texts(css(".preview .pompom")) == ["2", "3"]
  expect tab.texts(css(".caption")) == ["Split 5 into 2 + 3."]
  tab.press("tab")
  expect tab.count(css(".preview")) == 0
}

test "a hint can be read while a mark has the focus" {
  tab = open_tab("/")
  tab.click("Lessons")
  tab.press_in("Scuttle 1 east", "h")
  expect tab.texts(css(".caption")) == ["Hint for Pip: Scuttle 2 east."]
}

test "a crab that's selected again isn't drawn where its old preview was" {
  tab = open_tab("/")
  tab.focus("Scuttle 1 east")
  for _ in 0..3 { tab.press("c") }
  expect tab.count(css(".preview")) == 0 and tab.count(css(".faded")) == 0
}

test "Rematch can't be pressed while the bout's last play is still being shown" {
  tab = open_bout(["A friend"])
  while not tab.is_visible("Indigo wins") { tab.press("e") }
  expect tab.count("Rematch") == 0
  wait(1s)
  expect tab.count("Rematch") == 1
}

test "on a phone, each crab's name is at least 10 pixels high" {
  // A line of text is about a sixth taller than its letters.
  names = open_on(:phone).bounding_boxes(css(".arena .name"))
  expect names.size == 6 and names.all(name => name.height >= 11.7)
}
