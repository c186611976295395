// Playing as indigo against the computer, on the page.
import test_tabs { BrowserTab, css, open_tab, wait }
import ./board { Move }
import ./game { Play }
import ./helpers { bout_after }
import ./page_helpers {
  as_coral, as_indigo, commentary, new_bout_offer, open_bout, play_count, result_card, resume,
  start_bout,
}

with test_tabs

const indigo_against_scrapper: List<Str> = ["Scrapper", as_indigo, "Narrows", "To the finish"]

test "as indigo, the computer opens the bout, and then the marks and the advice are for indigo" {
  tab = open_bout(indigo_against_scrapper)
  expect tab.is_visible("Coral has 2 moves left")
  expect tab.count(css(".target, .plans")) == 0
  expect tab.is_disabled("End turn") and tab.is_disabled("Hint") and tab.is_disabled("Split")
  for key in ["s", "e", "h"] { tab.press(key) }
  expect play_count(tab) == 0

  wait(2s)
  expect tab.is_visible("Indigo has 2 moves left") and tab.is_visible("Round 1")
  expect tab.attribute(css("#spot-3"), "aria-pressed") == "true" and tab.is_disabled(css("#spot-0"))
  expect tab.has_text(css(".plans h2"), "Jab’s flanks") and tab.count(css(".target")) > 0
  expect tab.texts(css(".score span")) == ["Scrapper", "You"]
  expect tab.texts(css(".score .side-coral span")) == ["Scrapper"]
  expect tab.attribute(css("#crab-3 .boxer"), "style") == "transform: translate(200px, -173.2px);"

  tab.click("Hint")
  hint = tab.texts(css(".caption"))[0]
  expect hint == "Hint: End your turn."
    or ["Jab", "Baron", "Squall"].any(name => hint.starts_with("Hint for {name}:"))
}

test "the computer opens after its whole pause, even if it was about to move in the old bout" {
  tab = open_tab("/")
  has_played = each(true, false)
  if has_played { tab.click("End turn") } else { start_bout(tab, [as_indigo]) }
  wait(600ms)
  start_bout(tab, [as_indigo], button: if has_played { "Abandon and start" } else { "Start" })
  wait(800ms)
  expect play_count(tab) == 0
  wait(200ms)
  expect play_count(tab) == 1
}

// The status, the commentary, and all about each crab.
fn position(tab: BrowserTab) -> (List<Text>, List<Text?>) {
  (
    tab.texts(css(".turn, .score p, .commentary li")),
    List.filled_by(6, id => tab.attribute(css("#spot-{id}"), "aria-label")),
  )
}

test "a reload and a look at the lessons both keep a bout as indigo" {
  tab = open_bout(indigo_against_scrapper)
  wait(2s)
  tab.click("Split")
  before = position(tab)
  tab.reload()
  wait(5s)
  expect position(tab) == before and tab.is_visible("Indigo has 1 move left")
  expect new_bout_offer(tab).side == as_indigo

  tab.click("Lessons")
  wait(5s)
  expect tab.is_visible("Coral has 2 moves left") and new_bout_offer(tab).side == as_indigo
  tab.click("Scuttle 2 east")
  expect commentary(tab) == ["Pip scuttles 2 east."]

  tab.click("Back to the bout")
  wait(5s)
  expect position(tab) == before
  tab.click("Drop left 2")
  expect commentary(tab)[0] == "Jab drops the left 2."
}

test "as indigo, undo takes back the computer's reply, but never its opening" {
  tab = open_bout(indigo_against_scrapper)
  for _ in 0..2 {
    wait(1s)
    expect tab.is_disabled("Undo")
    tab.press("u")
  }

  opened = position(tab)
  expect tab.is_visible("Indigo has 2 moves left")
  expect new_bout_offer(tab).prompt
    == ["This replaces your unfinished bout, in round 1", "Abandon and start"]
  tab.click("End turn")
  wait(2s)
  expect tab.is_visible("Round 2")
  tab.click("Undo")
  wait(5s)
  expect position(tab) == opened and tab.is_disabled("Undo")
}

test "after a bout as indigo, coral can be chosen again" {
  tab = open_bout(indigo_against_scrapper)
  start_bout(tab, [as_coral])
  tab.reload()
  wait(5s)
  expect play_count(tab) == 0 and tab.texts(css(".score span")) == ["You", "Scrapper"]
}

test "indigo loses to the Champion by standing still, and the computer opens the rematch" {
  set_time_limit(2m)
  tab = open_bout(["Champion", as_indigo, "To the bell"])
  for _ in 1..=7 {
    wait(2s)
    tab.press("e")
  }

  expect result_card(tab).starts_with("Indigo was left empty-clawed")
  expect tab.texts(css(".result h2")) == ["The Champion wins"] and tab.is_visible("Coral wins")

  tab.click("Rematch")
  expect tab.is_visible("Bell after round 12") and tab.is_disabled("End turn")
  wait(2s)
  expect tab.is_visible("Round 1") and tab.is_visible("Indigo has 2 moves left")
  expect tab.texts(css(".score span")) == ["Champion", "You"]
}

// In the Narrows, these bring Pip, Jab, Duchess and Baron into the middle seven cells.
const into_the_middle: List<Play> = [
  :move(Move(0, :pivot(5))),
  :move(Move(0, :scuttle(:right, 2))),
  :move(Move(3, :pivot(2))),
  :move(Move(3, :scuttle(:right, 2))),
  :move(Move(1, :pivot(1))),
  :move(Move(1, :scuttle(:left, 1))),
  :move(Move(4, :pivot(4))),
  :move(Move(4, :scuttle(:left, 1))),
]

// Opens a bout to the bell against the Hatchling, after these plays.
fn resume_as_indigo(plays: [Play]) -> BrowserTab {
  tab = resume(bout_after(:computer(:narrows, :bell, :hatchling, :indigo), plays))
  expect play_count(tab) == plays.size
  tab
}

test "as indigo, the last move is yours, and the card says who won" {
  (orders, title, ending): (List<Str>, Str, Str) = each(
    (["Split", "End turn"], "You beat the Hatchling!", "Indigo wins at the bell, 13 to 11."),
    (
      ["End turn"],
      "The Hatchling wins",
      "Coral wins at the bell, 11 to 11, since Indigo had the last move.",
    ),
  )
  tab = resume_as_indigo(into_the_middle + List.filled(19, Play.rest))
  for order in orders { tab.click(order) }
  wait(1s)
  expect tab.texts(css(".result h2")) == [title]
  expect tab.texts(css(".result p"))[0].starts_with(ending)
}

test "as indigo, the warnings are for indigo's crabs, and only in its turn" {
  // Mango and Squall are both down to a 1 on dry sand, and it's coral's turn in round 6.
  tab = resume_as_indigo(into_the_middle + List.filled(6, Play.rest))
  expect tab.count(css(".alarm, .threats, .target")) == 0
  wait(2s)
  expect tab.has_text(css(".threats"), "The sun would take Squall’s last anemone")
  expect tab.count(css("#alarm-5")) == 1 and tab.count(css("#alarm-0, #alarm-1, #alarm-2")) == 0
}
