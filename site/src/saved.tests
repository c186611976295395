import random
import test_tabs { css, open_tab, wait }
import ./board { Move }
import ./helpers { approach_on_jab, bout_after, expect_no_weak_split }
import ./opponent
import ./page_helpers { commentary, load, load_text, play_count, resume, start_bout }

test "a saved bout is replayed only as far as it's legal" {
  split = Play.move(Move(0, :split))
  saved = Saved { setup: :friend(:flats), plays: [split, split, :rest] }
  expect Saved.of(saved.replayed()) == Saved { ..saved, plays: [split] }
}

fn reloaded(bout: Bout) -> Bout { json.decode<Saved>(json.encode(Saved.of(bout))).replayed() }

test "at every play of a bout, a reload gives back all of it" (seed: u32) {
  set_time_limit(2m)
  setup = Setup.computer(:doorstep, each(Kind.all), :hatchling, each(Side.all))
  var bout = bout_after(setup, approach_on_jab)
  while not bout.game.is_over() {
    if bout.awaits_person() {
      expect bout.play(opponent.decide(bout.game, :hatchling, seed).plays[0])
    } else {
      bout.play_for_computer(seed)
    }

    expect reloaded(bout) == bout
  }
}

test "the computer keeps to its turn, though it's reloaded after every play" (
  pool: Pool,
  seed: u32,
) {
  set_time_limit(2m)
  var bout = Bout(:computer(pool, :finish, :hatchling, each(Side.all)))
  while not bout.game.is_over() {
    (start, played) = (copy bout.game, bout.history.size)
    plays = opponent.decide(start, :hatchling, seed).plays
    for at, play in plays {
      if bout.awaits_person() {
        expect bout.play(play)
      } else {
        bout.play_for_computer(seed +% u32(at))
      }

      bout = reloaded(bout)
    }

    made = bout.history[played..].map(entry => entry.play)
    expect_no_weak_split(start, made)
    expect made == plays
  }
}

test "the computer thinks again if a save has no legal play to finish its turn with" {
  intended = each("", `,"intended":{"move":{"crab":0,"step":"split"}}`)
  text = `{"plays":["rest",{"move":{"crab":3,"step":"split"}}]` + intended + "}"
  var bout = json.decode<Saved>(text).replayed()
  expect bout.history.size == 2
  bout.play_for_computer(1)
  expect bout.history.size == 3 and bout.awaits_person()
}

test "a save that's cut short drops what the computer intended" {
  split = Play.move(Move(3, :split))
  expect Saved { plays: [:rest, :move(Move(0, :split))], intended: split }.replayed().intended
    is none
}

test "a save from before there were kinds is of a bout to the finish" {
  text = `{"setup":{"friend":"narrows"},"plays":["rest","rest","rest","rest","rest"],"fears":[]}`
  game = json.decode<Saved>(text).replayed().game
  expect (game.kind, game.round, game.board.total(:coral)) == (:finish, 3, 15)
}

test "only a bout against the computer can be saved as indigo" {
  (setup, side): (Matchup, Side) = each(
    (:computer(:flats, :champion), :indigo),
    (:friend(:flats), :coral),
    (:lesson(:bigger), :coral),
  )
  expect Saved { setup, side: :indigo }.replayed().setup.side() == side
}

// The rest of these tests save and reload on the page.

test "a reload in the computer's turn carries on, and can still be undone" with test_tabs {
  tab = open_tab("/")
  tab.click("Split")
  tab.click("End turn")
  wait(1s)
  tab.reload()
  expect tab.is_visible("Indigo has 1 move left")
  wait(1s)
  expect tab.is_visible("Round 2") and tab.texts(css("#crab-0 .pompom")) == ["2", "3"]
  tab.click("Undo")
  expect tab.is_visible("Coral has 1 move left")
}

test "the move that ends the computer's turn is saved" with test_tabs {
  tab = open_tab("/")
  tab.click("End turn")
  wait(2s)
  tab.reload()
  expect tab.is_visible("Round 2") and tab.is_visible("Coral has 2 moves left")
}

test "the computer finishes the turn that it chose, after a reload and a look at the lessons"
    with test_tabs {
  var halfway = Bout(:computer(:flats, :finish, :scrapper, :coral))
  expect halfway.play(:rest) and halfway.play(:move(Move(3, :split)))

  // It would never think of this afresh.
  halfway.intended = :move(Move(3, :drop(:right)))
  tab = resume(halfway)
  tab.reload()
  tab.click("Lessons")
  tab.click("Back to the bout")
  wait(1s)
  expect commentary(tab)[0] == "Jab drops the right 3."
}

test "the commentary says that the computer gave up a split, and still does later" with test_tabs {
  tab = resume(bout_after(:computer(:doorstep, :finish, :hatchling, :coral), approach_on_jab))
  line = "Jab thinks better of a split, since Pip could take a half."

  // Whether the split looks best is partly chance.
  wait(2s)
  for _ in 0..20 {
    if tab.has_text(css(".commentary"), line) { break }
    tab.click("Undo")
    tab.click("Scuttle 2 northeast")
    wait(2s)
  }

  expect tab.has_text(css(".commentary"), line)
  told = commentary(tab)
  if each(true, false) {
    tab.reload()
  } else {
    for label in ["Lessons", "Back to the bout"] { tab.click(label) }
  }

  expect commentary(tab) == told
}

test "a save that can't be read gives a fresh bout" with test_tabs {
  tab = open_tab("/")
  tab.click("Split")
  load_text(tab, `{"plays":[{"move":{"crab":9}}]}`)
  expect tab.is_visible("Coral has 2 moves left")
}

test "opening the page leaves a save alone, even one that it can't wholly use" with test_tabs {
  text = each(`{"plays":[{"move":{"crab":3,"step":"split"}}]}`, `{"from_a_later_release":1}`, "?")
  tab = open_tab("/")
  load_text(tab, text)
  expect tab.is_visible("Coral has 2 moves left") and tab.stored(:local, "bout") == text
}

test "a bout that was saved before there was a choice of sides opens as it was, as coral"
    with test_tabs {
  tab = open_tab("/")
  load_text(
    tab,
    `{"setup":{"computer":["elbow","scrapper"]},"kind":"bell","plays":["rest",{"move":{"crab":3,"step":"split"}},"rest"],"fears":[]}`,
  )
  wait(5s)
  expect commentary(tab)
    == ["Indigo ends its turn.", "Jab splits 5 into 2 + 3.", "Coral ends its turn."]
  expect tab.texts(css(".score span")) == ["You", "Scrapper"]
  expect tab.is_visible("Coral has 2 moves left") and not tab.is_disabled("End turn")
}

test "a bout that was saved as indigo opens, and is saved again in the same format" with test_tabs {
  choices = `{"setup":{"computer":["elbow","champion"]},"kind":"bell","side":"indigo",`
  tab = open_tab("/")
  load_text(tab, choices + `"plays":["rest",{"move":{"crab":3,"step":"split"}}],"fears":[]}`)
  expect tab.texts(css(".score span")) == ["Champion", "You"]
  expect commentary(tab)[0] == "Jab splits 5 into 2 + 3."
  expect tab.is_visible("Indigo has 1 move left")
  tab.click("Undo")
  expect tab.is_disabled("Undo")
  expect tab.stored(:local, "bout") == choices + `"plays":["rest"],"fears":[]}`
}

test "two tabs play their own bouts at once" with test_tabs {
  (first, second) = (open_tab("/"), open_tab("/"))
  first.click("End turn")
  second.click("Split")
  wait(2s)
  expect first.is_visible("Round 2") and first.texts(css("#crab-0 .pompom")) == ["5"]
  expect second.is_visible("Coral has 1 move left")
}

test "leaving the lessons comes back to this tab's bout, whatever another has saved"
    with test_tabs {
  (first, second) = (open_tab("/"), open_tab("/"))
  first.click("Split")
  first.click("Lessons")
  second.click("Scuttle 1 east")
  first.click("Back to the bout")
  expect commentary(first) == ["Pip splits 5 into 2 + 3."]
}

test "a look at the lessons in an idle tab doesn't erase the bout that another has saved"
    with test_tabs {
  (idle, busy) = (open_tab("/"), open_tab("/"))
  busy.click("Split")
  idle.click("Lessons")
  idle.click("Back to the bout")
  busy.reload()
  expect commentary(busy) == ["Pip splits 5 into 2 + 3."]
}

type Errand = play | undo | new_bout | lesson | reload

test "whatever two tabs do, what's saved is the bout that was last changed" with test_tabs {
  set_time_limit(2m)
  tabs = [open_tab("/"), open_tab("/")]
  var dice = random.new(1), kept = Bout(:friend(:flats, :finish))
  var bouts = [copy kept, copy kept]
  for tab in tabs { load(tab, kept) }

  // Plays are the likeliest, so that the two bouts differ most of the time.
  errands: List<Errand> = [:play, :play, :play, :undo, :new_bout, :lesson, :lesson, :reload]
  for _ in 0..40 {
    at = dice.below(2)
    (tab, before) = (tabs[at], copy bouts[at])
    match errands[dice.below(errands.size)] {
      :play => {
        tab.press("e")
        expect bouts[at].play(:rest)
      }
      :undo => {
        tab.press("u")
        bouts[at].undo()
      }
      :new_bout => {
        start_bout(
          tab,
          [],
          button: if before.history.is_empty() { "Start" } else { "Abandon and start" },
        )
        bouts[at] = Bout(:friend(:flats, :finish))
        kept = bouts[at]
      }
      :lesson => for label in ["Lessons", "End turn", "Undo", "Back to the bout"] {
        tab.click(label)
      }
      :reload => {
        tab.reload()
        bouts[at] = kept
      }
    }

    if bouts[at] != before { kept = bouts[at] }
    expect play_count(tab) == bouts[at].history.size
    expect tab.stored(:local, "bout") == json.encode(Saved.of(kept))
  }
}
