import json
import test_tabs { BrowserTab, css, open_tab, wait }
import ./board { crab_ids }
import ./game { Game }
import ./helpers { finds_theft, is_risky }
import ./opponent
import ./words

with test_tabs

fn load(tab: BrowserTab, kept: Bout) {
  tab.store(:local, "bout", json.encode(Saved.of(kept)))
  tab.reload()
}

// The mark or the button that makes a move, if it also matches `filter`.
fn control(position: Game, move: Move, filter: Str = "") -> Text {
  held = position.board.crabs[move.crab].claws
  match move.step {
    :split => css(".orders button{filter}", showing: "Split")
    :drop(claw) => css(".orders button{filter}", showing: "Drop {claw.name} {held.size_in(claw)}")
    else => css(".target{filter}[aria-label=\"{words.order(position.board, move)}\"]")
  }
}

test "through a whole bout, the red marks and alarms on the page are those that a search finds" {
  set_time_limit(5m)
  tab = open_tab("/")
  var played = Bout(:friend(:narrows)), red = List<Move>()
  load(tab, played)
  while not played.game.is_over() {
    position = copy played.game
    for id in crab_ids {
      is_ready = side_of(id) == position.turn and not position.board.crabs[id].is_out()
      is_open = is_ready and finds_theft(position.left_by(position.turn), id)
      expect (tab.count(css("#alarm-{id}")) == 1) == is_open
      if is_ready { tab.press_in(css("#spot-{id}"), "enter") }

      for move in position.moves().filter(move => move.crab == id) {
        is_red = tab.count(control(position, move, filter: ".risky")) == 1
        expect is_red == is_risky(position, move)
        if is_red { red.push(move) }
      }
    }

    next = opponent.decide(position, :scrapper, 1).plays[0]
    expect played.play(next)
    if next is :move(move) {
      tab.press_in(css("#spot-{move.crab}"), "enter")
      tab.press_in(control(position, move), "enter")
    } else {
      tab.press_in("End turn", "enter")
    }
  }

  // The bout has to be long and close enough to show something.
  expect played.game.round >= 13
  expect red.any(move => side_of(move.crab) == :coral)
    and red.any(move => side_of(move.crab) == :indigo)
  expect red.any(move => move.step == :split) and red.any(move => move.step is :drop(_))
}

test "the computer finishes the turn that it chose, after a reload and a look at the lessons" {
  var halfway = Bout(:computer(:flats, :scrapper))
  expect halfway.play(:rest) and halfway.play(:move(Move(3, :split)))

  // It would never think of this afresh.
  halfway.intended = :move(Move(3, :drop(:right)))
  tab = open_tab("/")
  load(tab, halfway)
  tab.reload()
  tab.click("Lessons")
  tab.click("Back to the bout")
  wait(1s)
  expect tab.texts(css(".commentary li"))[0] == "Jab drops the right 3."
}

test "a turn's second hint doesn't take back its first" {
  var late = Bout(:computer(:flats, :hatchling))
  while late.game.round < 9 {
    for next in opponent.decide(late.game, :hatchling, 0).plays { expect late.play(next) }
    expect late.play(:rest)
  }

  tab = open_tab("/")
  load(tab, late)
  tab.click("Hint")
  expect tab.texts(css(".caption")) == ["Hint for Pip: Pivot to face southwest."]
  tab.click(css(".hinted"))
  if each(false, true) { tab.reload() }
  tab.click("Hint")
  expect tab.texts(css(".caption")) == ["Hint: End your turn."]
}
