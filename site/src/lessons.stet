// Puzzles of one turn each, which teach the rules in order.
import json { Json }
import ./board { Board, CrabId, Move }
import ./claws { AnemoneSize, Claws, whole }
import ./crab { Crab }
import ./game { Game, Play }
import ./hex { Cell }
import ./planner { Raid }
import ./reach

pub type Goal = win | stay_safe | split_safely

pub table Lesson | title: Str          | goal: Goal {
  bigger         | "The bigger pompom" | :win
  facing         | "About face"        | :win
  flank          | "The bare side"     | :win
  free_claw      | "A claw to spare"   | :win
  split          | "One becomes two"   | :split_safely
  tide           | "Mind the tide"     | :stay_safe
  teamwork       | "The old one-two"   | :win
}

pub Lesson is Json

pub table briefing(lesson: Lesson) -> Str {
  :bigger    => "Crabs only walk sideways. Press a circle to scuttle up to Jab, and then steal the 3 with your 4."
  :facing    => "Each claw covers the two colored edges on its side. Press an arrow to turn your 4 toward Jab, and steal."
  :flank     => "Only the claws that face each other count. Your 2 can’t beat a 5, so get round to Jab’s empty claw and steal."
  :free_claw => "Nothing guards a crab’s back, but a thief needs a free claw. Drop the anemone that you don’t need, and steal."
  :split     => "There’s a thief on each side, and a tie holds one off. Press Split to guard both sides, and end your turn out of danger."
  :tide      => "Anemones wither on dry sand, and yours is down to 1. Reach the water, with your guard toward Jab."
  :teamwork  => "Two moves can go to two crabs, so press one to select it. Leave Jab with nothing."
}

pub fn Lesson.next(self) -> Lesson? { Lesson.all.get(Int(self) + 1) }

// Why a turn didn't pass its lesson.
pub type Shortfall = withered | rival_still_armed | open_to(Raid) | no_split

// Judges coral's turn, by its plays and the game that they left. Returns none if it passes.
pub fn Lesson.shortfall(self, plays: [Play], game: Game) -> Shortfall? {
  spec has_split = any id: CrabId { plays.has(:move(Move { crab: id, step: :split })) }

  // Nobody passes lesson 5 without splitting, or with a crab that could then be robbed.
  claim if result is none and self == :split { has_split }
  claim if result is none and self == :split and not game.is_over() {
    every id: CrabId { not reach.can_be_robbed(game.left_by(:coral), id) }
  }

  // Nobody is failed for a reason that isn't so, or for something that the lesson didn't ask.
  claim match result {
    some(:withered) => game.winner() == :indigo
    some(:rival_still_armed) => @goal == :win and game.board.total(:indigo) > 0
    some(:open_to(raid)) => @goal != :win and reach.can_be_robbed(game.left_by(:coral), raid.victim)
    some(:no_split) => self == :split and not has_split
    none => true
  }

  // Indigo never moves in a lesson, so only the sun can beat coral.
  if game.winner() == :indigo { return :withered }
  if not game.is_over() {
    if @goal == :win { return :rival_still_armed }
    if planner.threats(game, :coral).first() is some(raid) { return :open_to(raid) }
  }

  if @goal == :split_safely and not plays.any(is_split) { return :no_split }
  none
}

// The play that the lesson insists on, while it can be made. The Champion might not choose it.
pub fn Lesson.required_play(self, game: Game) -> Play? {
  if @goal != :split_safely { return none }
  game.moves().map(move => Play.move(move)).first_where(is_split)
}

fn is_split(play: Play) -> Bool { play is :move(move) and move.step == :split }

pub fn Lesson.opening(self) -> Game {
  match self {
    :bigger => stage([right_handed(-2, 0, 4)], [left_handed(1, 0, 3)])
    :facing => stage([left_handed(0, 0, 4)], [left_handed(1, 0, 3)])
    :flank => stage([Crab { ..right_handed(-1, -1, 2), facing: 3 }], [left_handed(0, 0, 5)])
    :free_claw => stage([two_handed(0, 1, 2, 4)], [left_handed(0, 0, 5)])
    :split => stage(
      [right_handed(1, -3, 4)],
      [right_handed(0, -3, 2), left_handed(2, -3, 2)],
      rocks: [Cell(0, -2), Cell(1, -2)],
    )
    :tide => stage([right_handed(0, 3, 1)], [left_handed(1, 1, 1)], round: 7)
    :teamwork => stage([right_handed(-1, 0, 3), left_handed(0, 1, 1)], [two_handed(0, 0, 5, 4)])
  }
}

fn stage(
  coral: [Crab],
  indigo: [Crab],
  rocks: [Cell; 2] = [Cell(3, -2), Cell(-3, 2)],
  round: Int = 1,
) -> Game {
  var crabs = [facing_north(0, 0, Claws {}); 6]
  for i, member in coral { crabs[i] = member }
  for i, member in indigo { crabs[3 + i] = member }
  Game(Board.of(crabs, rocks) else panic("a lesson has two things in one cell"), round: round)
}

fn left_handed(q: Int, r: Int, size: AnemoneSize) -> Crab {
  facing_north(q, r, Claws { left: whole(size) })
}

fn right_handed(q: Int, r: Int, size: AnemoneSize) -> Crab {
  facing_north(q, r, Claws { right: whole(size) })
}

fn two_handed(q: Int, r: Int, left: AnemoneSize, right: AnemoneSize) -> Crab {
  facing_north(q, r, Claws { left: whole(left), right: whole(right) })
}

fn facing_north(q: Int, r: Int, claws: Claws) -> Crab {
  Crab { cell: Cell(q, r), facing: 0, claws }
}
