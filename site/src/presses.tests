import test_tabs { BrowserTab, css, open_tab, wait }
import ./board { Move }
import ./bout { Bout }
import ./helpers { bout_after, pip_beside_baron, skirmish }
import ./page_helpers {
  Device, commentary, control, end_turns, is_red, load, middle_of, open_bout, open_on, play_count,
  press_at, resume, select_crab, start_bout, wait_for_release,
}
import ./planner
import ./words

with test_tabs

test "a double click on Split splits once, and a drop frees the claw that it names" {
  tab = open_tab("/")
  expect tab.is_disabled("Drop right")
  tab.double_click("Split")
  expect tab.texts(css("#crab-0 .pompom")) == ["2", "3"]
  tab.click("Drop right 3")
  expect tab.texts(css("#crab-0 .pompom")) == ["2"]
}

test "a double click on End turn doesn't end a friend's turn too" {
  tab = open_bout(["A friend"])
  tab.double_click("End turn")
  wait(5s)
  expect tab.is_visible("Indigo has 2 moves left")
}

test "a double click on a turn's last move doesn't move for a friend" {
  tab = open_bout(["A friend"])
  tab.click("Scuttle 1 east")
  tab.double_click("Split")
  expect tab.is_visible("Indigo has 2 moves left")
}

test "a double click on the barb of an arrow pivots, and doesn't then rob the victim below it" {
  tab = open_on(:laptop)
  load(tab, pip_beside_baron())
  tab.point_at(css(".arena > svg"), -91.0, -72.0)
  tab.double_click(css(".arena > svg"))
  expect commentary(tab)[0] == "Pip pivots to face north."
}

test "a double click on a plan's button steals and keeps the prize, and a later click goes on" {
  tab = open_on(:laptop)
  load(tab, pip_beside_baron())
  tab.double_click("Next move against Baron")
  expect commentary(tab)[0] == "Pip steals Baron’s 3 with a bigger 5."
  expect tab.texts(css(".score b")) == ["18", "12"] and tab.is_visible("Coral has 1 move left")
  wait(1s)
  tab.click("Next move against Baron")
  expect commentary(tab)[0] == "Pip drops the left 3."
}

test "a double tap on a plan's button makes one move, and a tap a second later makes the next" {
  tab = open_on(:phone)
  load(tab, pip_beside_baron())
  for _ in 0..2 { tab.tap("Next move against Baron") }
  expect commentary(tab)[0] == "Pip steals Baron’s 3 with a bigger 5."
  wait(1s)
  tab.tap("Next move against Baron")
  expect commentary(tab)[0] == "Pip drops the left 3."
}

test "a double click or tap on any control makes one play, whichever move of the turn it is" {
  set_time_limit(5m)
  device = each(Device.all)
  tab = open_on(device)
  var halfway = pip_beside_baron()
  expect halfway.play(:move(Move(2, :pivot(1))))
  for kept in [Bout(:friend(:narrows, :finish)), pip_beside_baron(), halfway] {
    load(tab, kept)
    listed = planner.raids(kept.game, 0, planner.longest_plan)
    controls = kept.game.moves()
        .filter(move => move.crab == 0)
        .map(move => control(kept.game, move))
      + listed.map(plan => "Next move against {words.name(plan.victim)}")
    for target in controls {
      // An order goes by the browser's count of taps, and a test's taps are never counted as two.
      if device == :phone and target.contains(".orders") { continue }

      tab.hover(target)
      if device == :laptop {
        tab.double_click(target)
      } else {
        spot = middle_of(tab.bounding_box(target))
        for _ in 0..2 { press_at(tab, device, spot) }
      }

      expect play_count(tab) == kept.history.size + 1
      tab.press("u")
      wait(1s)
    }
  }
}

test "holding Enter on a mark makes one move" {
  tab = open_tab("/")
  tab.click("Lessons")
  tab.focus("Scuttle 1 east")
  tab.key_down("enter")
  tab.key_repeat("enter")
  tab.key_up("enter")
  expect commentary(tab) == ["Pip scuttles 1 east."]
}

test "a key that's held on any control makes one play" {
  set_time_limit(2m)
  kept = bout_after(:friend(:doorstep, :finish), skirmish)
  (tab, position) = (resume(kept), kept.game)
  held = each("enter", "space")
  controls = position.moves().map(move => (move.crab, control(position, move)))
    + [(0, "End turn"), (0, "Next move against Squall")]
  for (id, target) in controls {
    select_crab(tab, id)
    tab.focus(target)
    tab.key_down(held)
    for _ in 0..3 { tab.key_repeat(held) }
    tab.key_up(held)
    expect play_count(tab) == skirmish.size + 1
    tab.press("u")
  }
}

// Mango is down to a 1 on dry sand, so each of her marks is red. Duchess's aren't.
fn open_with_mango_withering() -> BrowserTab {
  tab = open_on(:phone)
  start_bout(tab, ["A friend"], device: :phone)
  end_turns(tab, 12, device: :phone)
  tab.tap(css("#spot-2"))
  tab
}

fn asks_for_second_tap(tab: BrowserTab) -> Bool {
  tab.has_text(css(".caption"), "Tap again to do it")
}

test "a finger's first tap on a red mark says why it's red, and the second makes the move" {
  tab = open_with_mango_withering()
  tab.tap("Scuttle 1 west")
  expect play_count(tab) == 12 and tab.count(css(".preview")) == 1
  expect tab.texts(css(".caption"))
    == ["Scuttle 1 west. The sun would take Mango’s last anemone. Tap again to do it."]

  for target in [css("#spot-1"), css("#spot-2"), "Scuttle 1 west"] { tab.tap(target) }
  expect play_count(tab) == 12
  tab.tap("Scuttle 1 west")
  expect commentary(tab)[0] == "Mango scuttles 1 west."
  expect not asks_for_second_tap(tab)
}

test "a tap anywhere else cancels the first, even on the sand or a button that's disabled" {
  set_time_limit(2m)
  tab = open_with_mango_withering()

  // The corner of the orders is Drop left.
  expect tab.is_disabled("Drop left")
  for place in [css(".arena"), css("h1"), css(".orders"), css("#spot-2"), "Hint"] {
    tab.tap(css("#spot-2"))
    tab.tap("Scuttle 1 west")
    expect asks_for_second_tap(tab) and play_count(tab) == 12
    tab.finger_down(place, 25.0, 25.0)
    tab.finger_up()
    expect not asks_for_second_tap(tab) and tab.count(css(".preview")) == 0
  }

  expect tab.has_text(css(".caption"), "Hint")
}

test "a tap on another red mark asks afresh, and one on End turn ends the turn" {
  tab = open_with_mango_withering()
  for mark in ["Scuttle 1 west", "Pivot to face south", "Scuttle 1 west"] {
    tab.tap(mark)
    expect tab.texts(css(".caption"))[0].starts_with(mark) and asks_for_second_tap(tab)
  }

  tab.tap("End turn")
  expect play_count(tab) == 13 and tab.is_visible("Indigo has 2 moves left")
}

test "a finger that scrolls between the two taps doesn't cancel the first" {
  tab = open_with_mango_withering()
  tab.tap("Scuttle 1 west")
  tab.finger_down(css("h1"), 5.0, 5.0)
  tab.cancel_touch()
  tab.tap("Scuttle 1 west")
  expect play_count(tab) == 13
}

test "a red button takes two taps too, and stays where it is between them" {
  tab = open_with_mango_withering()
  for _ in 0..2 { tab.press("u") }
  tab.tap(css("#spot-2"))
  place = tab.bounding_box("Split")
  tab.tap("Split")
  expect tab.texts(css(".caption"))
    == ["Split 2 into 1 + 1. The sun would take Mango’s last anemone. Tap again to do it."]
  wait_for_release(tab)
  expect play_count(tab) == 10 and tab.bounding_box("Split") == place
  tab.tap("Split")
  expect play_count(tab) == 11
}

test "a plan's button makes a red move at one tap" {
  tab = open_with_mango_withering()
  expect is_red(tab, "Pivot to face northeast") and tab.count(css(".target:not(.risky)")) == 0
  tab.tap("Next move against Baron")
  expect commentary(tab)[0] == "Mango pivots to face northeast." and not asks_for_second_tap(tab)
}

test "the mouse and the keyboard make a red move at once, even on a touch screen" {
  tab = open_with_mango_withering()
  if each(true, false) {
    tab.click("Scuttle 1 west")
  } else {
    tab.press_in("Scuttle 1 west", "enter")
  }

  expect play_count(tab) == 13
}
