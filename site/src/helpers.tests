// Positions for the tests to start from, and plain searches to compare the rules with.
import random
import ./board { Board, CrabId, Move, Side, crab_ids, side_of }
import ./bout { Bout }
import ./claws { Anemone, AnemoneSize, Claws, whole }
import ./crab { Crab, Facing }
import ./game { Game, Play }
import ./hex { Cell }
import ./kind { Kind, bell_round }
import ./planner { Raid }
import ./pools { Pool }
import ./setup { Setup }
import ./tide { Round }

// A size of 0 leaves that claw empty.
pub fn crab_at(q: Int, r: Int, facing: Facing = 0, left: Int = 0, right: Int = 0) -> Crab {
  Crab { cell: Cell(q, r), facing, claws: Claws { left: sized(left), right: sized(right) } }
}

fn sized(size: Int) -> Anemone? { whole(try AnemoneSize.of(size)) }

// Any crabs that aren't listed are out. The rocks lie at the far east and west.
pub fn board_with(coral: [Crab], indigo: [Crab]) -> Board {
  var crabs = [crab_at(0, 0); 6]
  for i, member in coral { crabs[i] = member }
  for i, member in indigo { crabs[3 + i] = member }
  Board.of(crabs, [Cell(-3, 0), Cell(3, 0)]) else panic("two things share a cell")
}

// Indigo is about to play the last turn before the bell.
pub fn last_turn(coral: [Crab], indigo: [Crab]) -> Game {
  Game(board_with(coral, indigo), round: 12, turn: :indigo, kind: :bell)
}

// Of a few random moves, the one that leaves the crabs nearest the middle. Crabs that only wandered
// would seldom meet, and would all wither long before the bell.
pub fn crowding_move(game: Game, edit dice: random.Rng, tries: Int = 3) -> Move {
  moves = game.moves()
  drawn = List.filled_by(tries, _ => moves[dice.below(moves.size)])
  drawn.min_by(move => spread_after(game.board, move)) else panic("no move was drawn")
}

fn spread_after(board: Board, move: Move) -> Int {
  (board.after(move) else panic("refused")).crabs.sum(member => member.cell.ring())
}

// A game that's been played at random for a while, and isn't over.
pub fn scuffle(seed: u32, kind: Kind = :finish) -> Game {
  var dice = random.new(seed)
  var game = Pool.all[dice.below(Pool.all.size)].opening(kind)
  for _ in 0..4 + dice.below(30) {
    next = game.after(:move(crowding_move(game, edit dice))) else panic("refused")
    if not next.is_over() { game = next }
  }

  game
}

pub fn bout_after(setup: Setup, plays: [Play]) -> Bout {
  var bout = Bout(setup)
  for play in plays { expect bout.play(play) }
  bout
}

// Bouts between friends, stopped after each move of random play.
pub fn brawls(count: Int) -> List<Bout> {
  var dice = random.new(1), found = List<Bout>()
  for at in 0..count {
    var bout = Bout(:friend(Pool.all[at % Pool.all.size], :finish))
    while not bout.game.is_over() {
      found.push(bout)
      expect bout.play(:move(crowding_move(bout.game, edit dice)))
    }
  }

  found
}

// In the Doorstep, these bring Pip near enough to rob Jab if he splits, which he'd like to.
pub const approach_on_jab: List<Play> = [
  :move(Move(0, :scuttle(:right, 1))),
  :move(Move(0, :pivot(5))),
  :move(Move(3, :scuttle(:right, 1))),
  :move(Move(5, :scuttle(:left, 1))),
  :move(Move(2, :scuttle(:left, 1))),
  :move(Move(0, :scuttle(:right, 2))),
]

// Those same plays and a few more leave Pip next to Jab and Baron, and give coral every kind of
// move.
pub const skirmish: List<Play> =
  approach_on_jab + [Play.rest, :move(Move(0, :scuttle(:right, 1))), :rest, :rest]

// Each round that a bout of each kind can reach.
pub const stages: List<(Kind, Round)> = List.filled_by(17, i => (Kind.finish, i + 1))
  + List.filled_by(bell_round, i => (Kind.bell, i + 1))

// A position that's dealt, since random play seldom lasts until the pool is small. The crabs crowd
// around one spot, with anemones of any size, and either side may be at either move of its turn.
pub fn melee(seed: u32, round: Round, kind: Kind = :finish) -> Game {
  var dice = random.new(Int(seed) * 100 + round)
  var spots = copy hex.cells
  dice.shuffle(edit spots)
  middle = spots[..4].min_by(cell => cell.ring()) else panic("the shore has cells")
  near = spots.filter(cell => cell.distance_to(middle) <= 2)

  var crabs = [crab_at(0, 0); 6]
  for id in crab_ids {
    claws = Claws { left: dealt_anemone(edit dice), right: dealt_anemone(edit dice) }
    crabs[id] = Crab { cell: near[id], facing: dice.below(6), claws }
  }

  board = Board.of(crabs, [near[6], near[7]]) else panic("two things share a cell")
  game = Game(board, round: round, turn: Side.all[dice.below(2)], kind: kind)
  if game.is_over() { return melee(seed +% 1_000_003, round, kind: kind) }
  if dice.below(3) > 0 { return game }

  moves = game.moves()
  next = game.after(:move(moves[dice.below(moves.size)])) else panic("refused")
  if next.is_over() { game } else { next }
}

fn dealt_anemone(edit dice: random.Rng) -> Anemone? {
  if dice.below(5) < 2 { return none }
  full_size = 3 + dice.below(3)
  Anemone { size: 1 + dice.below(full_size), full_size }
}

// A dealt position with one crab left on each side, so that a turn often decides the bout.
pub fn endgame(seed: u32, round: Round, kind: Kind) -> Game {
  game = melee(seed, round, kind: kind)
  var crabs = copy game.board.crabs
  for side in Side.all {
    armed = side.crab_ids().filter(id => not game.board.crabs[id].is_out())
    for id in armed[1..] { crabs[id].claws = Claws {} }
  }

  board = Board.of(crabs, game.board.rocks) else panic("two things share a cell")
  Game(board, round: round, turn: game.turn, kind: kind)
}

// For each kind of bout, one position from random play, and one that's dealt for each round.
pub fn positions(seed: u32) -> List<Game> {
  Kind.all.map(kind => scuffle(seed, kind: kind))
    + stages.map(((kind, round)) => melee(seed, round, kind: kind))
}

// This tries every move of every crab, and knows nothing of the planner.
pub fn finds_theft(game: Game, victim: CrabId) -> Bool {
  game.turn != side_of(victim) and game.moves().any(move => {
    move.step == :steal(victim)
      or game.after(:move(move)) is some(next) and finds_theft(next, victim)
  })
}

// The game once this move has been the last of its turn.
pub fn ended_with(game: Game, move: Move) -> Game {
  var next = copy game
  expect next.play(:move(move))
  if next.turn == game.turn and not next.is_over() { expect next.play(:rest) }
  next
}

// The crabs that a move leaves open to a theft, by that same search, apart from any teammate who
// would have been open anyway.
pub fn endangered_by(game: Game, move: Move) -> List<CrabId> {
  (end, rested) = (ended_with(game, move), game.left_by(game.turn))
  game.turn.crab_ids()
    .filter(id => not end.board.crabs[id].is_out())
    .filter(id => finds_theft(end, id) and (id == move.crab or not finds_theft(rested, id)))
}

// Whether a move should be marked in red.
pub fn is_risky(game: Game, move: Move) -> Bool {
  ended_with(game, move).board.crabs[move.crab].is_out() or not endangered_by(game, move).is_empty()
}

// Plays a raid out as the rival's next turn, and checks that it takes what it said it would.
pub fn expect_comes_true(game: Game, raid: Raid) {
  start = game.left_by(side_of(raid.victim))
  end = start.after_all(raid.moves().map(move => :move(move))) else panic("a raid was refused")
  expect start.board.crabs[raid.victim].claws.get(raid.theft.from) == raid.theft.prize
  expect end.board.crabs[raid.victim].claws.get(raid.theft.from) is none
}

// Any crab that splits in this turn and can then be robbed could have been robbed anyway.
pub fn expect_no_weak_split(game: Game, plays: [Play]) {
  next = game.after_all(plays) else panic("a play was refused")
  for id in game.turn.crab_ids() {
    split = Play.move(Move(id, :split))
    if not plays.has(split) or not finds_theft(next, id) { continue }
    unsplit = game.after_all(plays.filter(play => play != split)) else panic("refused")
    expect finds_theft(unsplit.left_by(game.turn), id)
  }
}

// Between friends in the Narrows, Pip can rob Baron, who stands to his northeast.
pub fn pip_beside_baron() -> Bout {
  plays = [
    Move(0, :pivot(5)),
    Move(0, :scuttle(:right, 2)),
    Move(4, :pivot(2)),
    Move(4, :scuttle(:right, 1)),
  ].map(move => Play.move(move))
  bout_after(:friend(:narrows, :finish), plays)
}
