// Bouts to the bell, on the page.
import test_tabs { BrowserTab, css, wait }
import ./page_helpers {
  command, commentary, end_turns, follow_hint, is_red, listed_plans, open_bout, open_on,
  result_card, select_crab, start_bout,
}

with test_tabs

test "a bout to the bell says so from its start, and one to the finish never does" {
  tab = open_bout(["A friend", "To the bell"])
  expect tab.texts(css(".commentary p"))
    == ["Claws up! Hold more than your rival when the bell rings."]
  var gauges = List<Text>()
  for _ in 1..=5 {
    gauges.push(tab.texts(css(".tide small")).join(" | "))
    end_turns(tab, 2)
  }

  expect gauges == [
    "The tide ebbs after round 2 | Bell after round 12",
    "The tide ebbs after this round | Bell after round 12",
    "The tide ebbs after round 4 | Bell after round 12",
    "The tide ebbs after this round | Bell after round 12",
    "The bell rings after round 12",
  ]

  if each(true, false) {
    tab.click("Lessons")
  } else {
    start_bout(tab, ["To the finish"], button: "Abandon and start")
  }

  expect tab.texts(css(".commentary p")) == ["Claws up! The side that’s left empty-clawed loses."]
  expect tab.texts(css(".tide small")) == ["The tide ebbs after round 3"]
}

test "on a phone, the gauge fits beside the title with the bell in it, and doesn't move the pool" {
  tab = open_on(:phone)
  header = tab.bounding_box(css("#stage > header"))
  start_bout(tab, ["A friend", "To the bell"])
  for _ in 1..=4 {
    (title, lines) = (tab.bounding_box(css("h1")), tab.bounding_boxes(css(".tide small")))
    expect lines.size == 2 and not tab.overflows_horizontally(css("html, #stage > header"))
    expect tab.bounding_box(css("#stage > header")).height == header.height
    for line in lines {
      expect line.x >= title.x + title.width and line.x + line.width <= 390.0
      expect line.height < 20.0
    }

    end_turns(tab, 2)
  }
}

test "in a bout to the bell, crabs that never move are dried out by its quicker tide" {
  tab = open_bout(["A friend", "To the bell"])
  bars = List.filled_by(12, i => tab.attribute(css(".tide rect:nth-of-type({i + 1})"), "height"))
  expect bars == ["28", "28", "21", "21", "14", "14", "14", "14", "14", "14", "14", "14"]

  var seen = List<Text>()
  for _ in 1..=6 {
    cells = "{tab.count(css(".cell.wet"))} wet, {tab.count(css(".cell.ebbing"))} ebbing"
    seen.push(
      "{cells}, {tab.texts(css(".score b")).join(" to ")}. {tab.texts(css(".tide small"))[0]}"
    )
    end_turns(tab, 2)
  }

  expect seen == [
    "37 wet, 0 ebbing, 15 to 15. The tide ebbs after round 2",
    "37 wet, 18 ebbing, 15 to 15. The tide ebbs after this round",
    "19 wet, 0 ebbing, 15 to 15. The tide ebbs after round 4",
    "19 wet, 12 ebbing, 13 to 13. The tide ebbs after this round",
    "7 wet, 0 ebbing, 11 to 11. The bell rings after round 12",
    "7 wet, 0 ebbing, 7 to 7. The bell rings after round 12",
  ]
  expect tab.is_visible("Round 7") and tab.texts(css("#alarm-0, #alarm-1")) == ["!", "!"]
  end_turns(tab, 1)
  expect tab.is_visible("Indigo wins") and not tab.has_text(css(".commentary"), "bell")
  expect result_card(tab).starts_with("Coral was left empty-clawed in round 7.")
}

test "a level count goes to the side with more crabs" {
  tab = open_bout(["A friend", "To the bell"])
  command(tab, 0, ["Pivot to face northwest", "Scuttle 2 northeast"])
  command(tab, 4, ["Pivot to face southwest", "Scuttle 1 southeast"])
  command(tab, 0, ["Scuttle 1 northeast", "Split"])
  command(tab, 5, ["Pivot to face southwest", "Scuttle 2 southeast"])
  end_turns(tab, 20)
  expect result_card(tab).starts_with("Indigo wins at the bell, 10 to 10, with more crabs.")
}

// Brings Pip, Jab, Duchess and Baron into the middle seven cells of a bout to the bell, and then
// ends this many turns.
fn open_in_the_middle(turns: Int) -> BrowserTab {
  tab = open_bout(["A friend", "To the bell"])
  command(tab, 0, ["Pivot to face northwest", "Scuttle 2 northeast"])
  command(tab, 3, ["Pivot to face southeast", "Scuttle 2 southwest"])
  command(tab, 1, ["Pivot to face northeast", "Scuttle 1 northwest"])
  command(tab, 4, ["Pivot to face southwest", "Scuttle 1 southeast"])
  end_turns(tab, turns)
  tab
}

test "the bell ends a level bout, over a reload too, and undo and Rematch carry on to the bell" {
  tab = open_in_the_middle(20)
  for _ in 0..2 {
    expect result_card(tab)
      == "Coral wins at the bell, 11 to 11, since Indigo had the last move. Coral made no thefts, and Indigo made no thefts."
    expect tab.is_visible("Round 12") and tab.is_visible("Coral wins")
    expect commentary(tab)[0] == "Indigo ends its turn. The bell rings."
    expect tab.count(css(".target")) == 0
      and tab.is_disabled("End turn")
      and tab.is_disabled("Split")
    tab.reload()
  }

  tab.click("Undo")
  expect tab.is_visible("Round 12") and tab.is_visible("Indigo has 2 moves left")
  expect result_card(tab) == "" and not tab.has_text(css(".commentary"), "bell")

  end_turns(tab, 1)
  wait(1s)
  tab.click("Rematch")
  expect tab.is_visible("Round 1") and tab.is_visible("The tide ebbs after round 2")
}

test "plans and red marks stop at the bell" {
  tab = open_in_the_middle(16)
  select_crab(tab, 0)
  expect listed_plans(tab) == ["Jab’s 5 in 3 moves", "Baron’s 3 in 3 moves"]
  select_crab(tab, 1)
  expect listed_plans(tab) == ["Jab’s 5 in 4 moves"]

  end_turns(tab, 1)
  select_crab(tab, 3)
  expect is_red(tab, "Scuttle 1 southwest")

  end_turns(tab, 1)
  for id in [0, 1] {
    select_crab(tab, id)
    expect tab.is_visible("Round 12") and listed_plans(tab).is_empty()
  }

  end_turns(tab, 1)
  select_crab(tab, 3)
  expect tab.count("Scuttle 1 southwest") == 1 and not is_red(tab, "Scuttle 1 southwest")
}

test "a red move in round 12 can lose the bout to a theft with the very last move" {
  tab = open_in_the_middle(18)
  select_crab(tab, 0)
  expect is_red(tab, "Scuttle 1 northeast")
  command(tab, 0, ["Scuttle 1 northeast", "End turn"])
  select_crab(tab, 4)
  expect listed_plans(tab) == ["Pip’s 5 in 2 moves"]
  command(tab, 4, ["Drop left 3", "Next move against Pip"])
  expect result_card(tab)
    == "Indigo wins at the bell, 13 to 6. Coral made no thefts, and Indigo made 1 theft."
}

test "in round 12, each preview ends with the totals that the bell would find" {
  tab = open_in_the_middle(17)
  select_crab(tab, 3)
  tab.hover("Split")
  expect tab.texts(css(".caption")) == ["Split 5 into 2 + 3."]

  end_turns(tab, 1)
  select_crab(tab, 1)
  tab.hover("Scuttle 1 southeast")
  expect is_red(tab, "Scuttle 1 southeast")
  expect tab.texts(css(".caption"))[0].ends_with(". At the bell: Coral 9, Indigo 11.")

  select_crab(tab, 0)
  tab.hover("Split")
  expect tab.texts(css(".caption")) == ["Split 5 into 2 + 3. At the bell: Coral 13, Indigo 11."]
  tab.click("Split")
  end_turns(tab, 2)
  expect result_card(tab).starts_with("Coral wins at the bell, 13 to 11.")
}

test "following the hints wins the last turn for indigo" {
  tab = open_in_the_middle(19)
  while not tab.is_disabled("Hint") { follow_hint(tab) }

  expect result_card(tab).starts_with("Indigo wins at the bell")
}

test "the computer's last turn rings the bell, and undo takes back both" {
  set_time_limit(2m)
  tab = open_bout(["To the bell"])
  while not tab.has_text(css(".turn"), "wins") {
    follow_hint(tab)
    wait(2s)
  }

  expect commentary(tab)[0].ends_with("The bell rings.")
  expect result_card(tab).starts_with("Coral wins at the bell")
  expect tab.texts(css(".result h2")) == ["You beat the Hatchling!"]
  tab.click("Undo")
  wait(5s)
  expect tab.is_visible("Round 12") and tab.has_text(css(".turn"), "Coral has")
}
