import test_tabs { css, open_tab }
import ./bout { Bout }
import ./helpers {
  board_with, crab_at, endangered_by, ended_with, expect_comes_true, finds_theft, is_risky,
  last_turn, positions,
}
import ./kind { Kind }
import ./opponent
import ./page_helpers { command, control, end_turns, is_red, load, open_bout, select_crab }
import ./words

fn raid_after(game: Game, move: Move) -> Raid? {
  if danger_after(game, move) is some(:theft(raid)) { raid } else { none }
}

test "a split is a danger when it thins the guard that's facing a rival" {
  game = Game(board_with([crab_at(0, 3, left: 4)], [crab_at(-2, 3, right: 3)]))
  expect raid_after(game, Move(0, :split))?.theft.prize.size == 2
  expect danger_after(game, Move(0, :scuttle(:left, 1))) is none
}

test "the sun is a danger only to a crab that it would leave with nothing" {
  coral = [crab_at(0, 3, left: 1, right: 1), crab_at(-3, 3, left: 2), crab_at(1, 1, left: 1)]
  board = board_with(coral, [crab_at(0, -3, left: 1)])
  expect withering(Game(board, round: 3)).is_empty()
  expect withering(Game(board, round: 4)) == [0]
  expect withering(Game(board, round: 4, turn: :indigo)) == [3]
  expect withering(Game(board, round: 7)) == [0, 2]
}

test "a split, a drop or a step out of the water can leave a crab to the sun" {
  coral = [crab_at(0, 3, left: 2, right: 1), crab_at(-3, 3, left: 2), crab_at(1, 1, left: 1)]
  game = Game(board_with(coral, [crab_at(0, -3, left: 5)]), round: 4)
  expect danger_after(game, Move(0, :drop(:left))) == :sun(0)
  expect danger_after(game, Move(0, :drop(:right))) is none
  expect danger_after(game, Move(1, :split)) == :sun(1)
  expect danger_after(game, Move(2, :scuttle(:right, 1))) == :sun(2)
  expect danger_after(game, Move(2, :scuttle(:left, 1))) is none
}

test "a theft doesn't save a thief from the sun with a 1, unless it wins the bout" {
  (thief, victim, strike) = (crab_at(1, 0, left: 1), crab_at(0, 0, left: 1), Move(0, :steal(3)))
  last = Game(board_with([thief], [victim]), round: 13)
  not_last = Game(board_with([thief], [victim, crab_at(0, -3, left: 5)]), round: 13)
  expect danger_after(last, strike) is none
  expect danger_after(not_last, strike) == :sun(0)
}

test "in the last turn the sun is still a danger, even to a side that would win the count" {
  indigo = [crab_at(0, -2, left: 1), crab_at(1, 0, left: 3, right: 3)]
  game = last_turn([crab_at(0, 0, right: 5)], indigo)
  expect game.left_by(:indigo).winner() == :indigo
  expect withering(game) == [3] and danger_after(game, Move(3, :pivot(1))) == :sun(3)
  expect danger_after(game, Move(4, :pivot(1))) is none
}

test "stepping out of a thief's way is a danger, unless the teammate behind was open anyway" {
  // Pip stands between Jab and Duchess's empty claw, and Baron can reach her from the other side.
  coral = [crab_at(-1, 3, facing: 1, left: 5), crab_at(0, 3, right: 2)]
  (jab, baron) = (crab_at(-2, 3, right: 3), crab_at(2, 1, facing: 2, right: 3))
  away = Move(0, :scuttle(:left, 2))
  expect raid_after(Game(board_with(coral, [jab])), away)?.parties() == (3, 1)
  expect danger_after(Game(board_with(coral, [jab, baron])), away) is none
}

test "of two thefts, the one with the bigger prize is told, though it takes a move longer" {
  // Jab could beat the 2 where he stands, or step round the back for the 5.
  board = board_with([crab_at(0, 0, left: 2, right: 5)], [crab_at(-1, 0, facing: 1, left: 3)])
  game = Game(board).after(:move(Move(0, :pivot(5)))) else panic("refused")
  expect raid_after(game, Move(0, :pivot(0)))?.theft.prize.size == 5
}

// The size of each anemone that the first theft of this turn could take from these crabs.
fn prizes(game: Game, victims: [CrabId]) -> List<Int> {
  game.moves().flat_map(move => {
    :steal(victim) = move.step else {
      next = game.after(:move(move)) else panic("refused")
      return if next.turn == game.turn { prizes(next, victims) } else { [] }
    }

    robbed = game.board.after(move) else panic("refused")
    lost = game.board.crabs[victim].claws.total() - robbed.crabs[victim].claws.total()
    if victims.has(victim) { [lost] } else { [] }
  })
}

test "a move is marked exactly when playing on shows a danger" (seed: u32) {
  set_time_limit(2m)
  for game in positions(seed) {
    for move in game.moves() {
      found = danger_after(game, move)
      end = ended_with(game, move)
      expect (found == :sun(move.crab)) == end.board.crabs[move.crab].is_out()
      if found == :sun(move.crab) { continue }

      victims = endangered_by(game, move)
      expect (found is none) == victims.is_empty()
      if victims.is_empty() { continue }

      some(:theft(raid)) = found else panic("the sun is after the wrong crab")
      chief: List<CrabId> = if victims.has(move.crab) { [move.crab] } else { victims }
      expect chief.has(raid.victim) and raid.theft.prize.size == prizes(end, chief).max()
      expect_comes_true(end, raid)
    }
  }
}

// The rest of these tests read the red marks and the warnings back from the page.

test "a warning comes true if it's ignored" with test_tabs {
  tab = open_bout(["A friend"])
  for label in ["Pivot to face northwest", "Scuttle 2 northeast", "End turn"] { tab.click(label) }
  tab.click("Scuttle 1 northeast")
  expect tab.count(css(".alarm")) == 0

  // Pip's 5 covers both the cells above it only while it faces northwest.
  expect tab.count(css(`.risky[aria-label^="Pivot"]`)) == 5
  warning = "Squall could steal Pip’s 5 past an empty left claw"
  tab.hover("Pivot to face north")
  expect tab.texts(css(".caption")) == ["Pivot to face north. Then {warning}."]
  tab.click("Pivot to face north")
  tab.click("End turn")
  expect tab.texts(css(".threats li")) == [warning] and tab.count(css("#alarm-0")) == 1

  tab.click("End turn")
  tab.click(css("#spot-5"))
  tab.click("Scuttle 1 east")
  tab.click("Steal Pip’s 5 past an empty left claw")
  expect tab.texts(css("#crab-5 .pompom")) == ["4", "5"]
  expect tab.texts(css(".score b")) == ["10", "20"] and tab.count(css("#spot-0")) == 0
}

test "a crab that's about to wither away is in danger, and each move that leaves it so is red"
    with test_tabs {
  tab = open_bout(["A friend"])
  end_turns(tab, 12)
  warning = "The sun would take Mango’s last anemone"
  expect tab.texts(css(".threats li")) == [warning]
  expect tab.texts(css("#alarm-2")) == ["!"] and tab.count(css(".alarm")) == 1
  tab.click(css("#spot-1"))
  expect tab.count(css(".target")) > 0 and tab.count(css(".risky")) == 0
  tab.click(css("#spot-2"))
  expect (tab.count(css(".target")), tab.count(css(".target.risky"))) == (6, 6)

  tab.click("Pivot to face northeast")
  tab.hover("Scuttle 1 northwest")
  expect is_red(tab, "Scuttle 1 northwest")
  expect tab.texts(css(".caption")) == ["Scuttle 1 northwest. {warning}."]
  expect tab.attribute("Scuttle 1 northwest", "aria-description") == warning
  tab.hover("Scuttle 2 northwest")
  expect not is_red(tab, "Scuttle 2 northwest")
  expect tab.texts(css(".caption")) == ["Scuttle 2 northwest."]
}

test "a move that uncovers a teammate is red, and a theft from the crab that moves is told first"
    with test_tabs {
  tab = open_bout(["A friend"])
  for (id, order) in [
    (2, "Scuttle 1 west"),
    (0, "Pivot to face northwest"),
    (5, "Pivot to face southwest"),
    (5, "Scuttle 1 southeast"),
    (0, "Scuttle 2 northeast"),
  ] {
    command(tab, id, [order])
  }

  expect tab.count(css(".threats")) == 0
  tab.hover("Scuttle 1 southwest")
  expect is_red(tab, "Scuttle 1 southwest")
  expect tab.has_text(css(".caption"), "Then Squall could steal Duchess’s 3")
  tab.hover("Scuttle 1 northeast")
  expect is_red(tab, "Scuttle 1 northeast") and tab.has_text(css(".caption"), "could steal Pip’s 5")
  expect tab.count("Pivot to face southwest") == 1 and not is_red(tab, "Pivot to face southwest")
}

test "a theft's warning explains a prize that the sun will shrink, in the list and in a preview"
    with test_tabs {
  tab = open_bout(["A friend"])
  end_turns(tab, 7)
  tab.click(css("#spot-4"))
  for label in [
    "Pivot to face southwest",
    "Scuttle 2 southeast",
    "End turn",
    "Scuttle 1 southeast",
    "End turn",
  ] {
    tab.click(label)
  }

  why = "once the sun shrinks Mango’s 2"
  expect tab.texts(css("#crab-2 .pompom")) == ["2"]
  expect tab.texts(css(".threats li")) == ["Baron could steal Mango’s 1 with a bigger 3, {why}"]
  select_crab(tab, 2)
  tab.hover("Pivot to face south")
  expect tab.texts(css(".caption"))
    == ["Pivot to face south. Then Baron could steal Mango’s 1 from behind, {why}."]
}

test "through a whole bout, the red marks and alarms on the page are those that a search finds"
    with test_tabs {
  set_time_limit(5m)
  tab = open_tab("/")
  kind = each(Kind.all)
  var played = Bout(:friend(:narrows, kind)), red = List<Move>()
  load(tab, played)
  while not played.game.is_over() {
    position = copy played.game
    dying = crab_ids.filter(
      id => position.left_by(position.turn).board.crabs[id].is_out()
        and not position.board.crabs[id].is_out()
    )
    expect tab.texts(css(".threats .sun")) == dying.map(words.sun_warning)
    for id in crab_ids {
      is_ready = side_of(id) == position.turn and not position.board.crabs[id].is_out()
      is_open = is_ready and finds_theft(position.left_by(position.turn), id)
      expect (tab.count(css("#alarm-{id}")) == 1) == (is_open or dying.has(id))
      if is_ready { select_crab(tab, id) }

      for move in position.moves().filter(move => move.crab == id) {
        is_marked = tab.count(control(position, move, filter: ".risky")) == 1
        expect is_marked == is_risky(position, move)
        if is_marked { red.push(move) }
      }
    }

    next = opponent.decide(position, :scrapper, 1).plays[0]
    expect played.play(next)
    if next is :move(move) {
      select_crab(tab, move.crab)
      tab.press_in(control(position, move), "enter")
    } else {
      tab.press_in("End turn", "enter")
    }
  }

  // The bout has to be long and close enough to show something.
  expect if kind == :bell { played.game.has_bell_rung } else { played.game.round >= 13 }
  expect red.any(move => side_of(move.crab) == :coral)
    and red.any(move => side_of(move.crab) == :indigo)
  expect red.any(move => move.step == :split) and red.any(move => move.step is :drop(_))
}
