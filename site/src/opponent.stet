// Chooses a whole turn, for the computer or as a hint.
import json { Json }
import random
import ./board { CrabId, Move, Side }
import ./game { Game, Play }
import ./outlook { risk, standing }
import ./planner { Raid }
import ./reach { can_be_robbed }

// `whim` is the most that chance adds to a turn's score.
pub table Level | title: Str  | manner: Str                                | whim: Int {
  hatchling     | "Hatchling" | "Grabs what it sees, and forgets its back" | 400
  scrapper      | "Scrapper"  | "Keeps its guard up"                       | 40
  champion      | "Champion"  | "Thinks through your best reply"           | 15
}

pub Level is Json

// `feared` is the raid that talked it out of a split that had looked like its best turn.
pub data Decision { plays: List<Play>, feared: Raid? }

type Turn { plays: List<Play>, outcome: Game, score: Int = 0 }

// The champion looks further into this many turns.
const shortlist_size = 40

pub fn decide(game: Game, level: Level, seed: u32) -> Decision {
  claim split_weakness(game, result.plays) is none
  claim every id in game.turn.crab_ids() { not splits_open(game, result.plays, id) }
  claim is_whole_turn(game, result.plays)

  turns = rank_at_a_glance(game, level.whim, seed)
  sound = turns.filter(turn => split_weakness(game, turn.plays) is none)
  choice = match level {
    :hatchling => 0
    :scrapper => safest(game, sound, 1)[0].index
    :champion => best_after_reply(game, sound)
  }

  plays = sound[choice].plays
  feared = split_weakness(game, turns[0].plays)
  splits_anyway = feared is some(raid) and plays.has(split_by(raid.victim))
  Decision { plays, feared: if splits_anyway { none } else { feared } }
}

// The crab splits, and could then be robbed, though the same turn without the split would have left
// it safe.
spec fn splits_open(game: Game, plays: [Play], id: CrabId) -> Bool {
  split = Play.move(Move { crab: id, step: :split })
  plays.has(split)
    and leaves_open(game, plays, id)
    and not leaves_open(game, plays.filter(play => play != split), id)
}

spec fn leaves_open(game: Game, plays: [Play], id: CrabId) -> Bool {
  game.played(plays) is some(end) and can_be_robbed(end.left_by(game.turn), id)
}

// Each play is legal, and it's the last of them that ends the turn or the bout.
pub spec fn is_whole_turn(game: Game, plays: [Play]) -> Bool {
  decreases plays.size

  first = plays.first() else return false
  next = game.after(first) else return false
  if next.turn != game.turn or next.is_over() {
    plays.size == 1
  } else {
    is_whole_turn(next, plays[1..])
  }
}

// A raid that these plays invite by splitting. Its victim is a crab that splits, and that nobody
// could have robbed if it had left the split out.
pub fn split_weakness(game: Game, plays: [Play]) -> Raid? {
  claim if result is some(raid) {
    splits_open(game, plays, raid.victim)
  } else {
    every id in game.turn.crab_ids() { not splits_open(game, plays, id) }
  }

  for id in game.turn.crab_ids() {
    if not plays.has(split_by(id)) { continue }
    raid = raid_after(game, plays, id) else continue
    if raid_after(game, plays.filter(play => play != split_by(id)), id) is none { return raid }
  }

  none
}

fn split_by(id: CrabId) -> Play { :move(Move(id, :split)) }

fn raid_after(game: Game, plays: [Play], victim: CrabId) -> Raid? {
  claim (result is not none) == leaves_open(game, plays, victim)
  claim if result is some(raid) { raid.victim == victim }

  planner.threats(try game.after_all(plays), game.turn).first_where(raid => raid.victim == victim)
}

// One turn for each position that the side to move can leave, with the best standing first.
fn rank_at_a_glance(game: Game, whim: Int, seed: u32) -> List<Turn> {
  claim every turn in result { is_whole_turn(game, turn.plays) }

  var dice = random.new(seed), turns = List<Turn>(), seen = Set<Game>()
  collect_turns(game, [], edit turns)

  // The shortest way to a position is the one that's kept, so that no crab dithers.
  turns.sort_by(turn => turn.plays.count(play => play != :rest))
  turns.retain(turn => seen.add(turn.outcome))

  for edit turn in turns {
    turn.score = standing(turn.outcome, game.turn) + dice.below(whim + 1)
  }

  turns.sorted_by(turn => -turn.score)
}

fn collect_turns(game: Game, so_far: [Play], edit turns: List<Turn>) {
  claim every turn in turns {
    (old turns).has(turn)
      or any rest: List<Play> { turn.plays == so_far + rest and is_whole_turn(game, rest) }
  }

  for play in [Play.rest] + game.moves().map(move => Play.move(move)) {
    next = game.after(play) else panic("a play on offer was refused")
    if next.turn == game.turn and not next.is_over() {
      collect_turns(next, so_far + [play], edit turns)
    } else {
      turns.push(Turn { plays: so_far + [play], outcome: next })
    }
  }
}

type Rating { index: Int, score: Int }

// The best few turns, once what the rival could steal is counted against them. That counts for a
// little less than its worth, since a thief can often be robbed in turn.
fn safest(game: Game, ranked: [Turn], count: Int) -> List<Rating> {
  var best = List<Rating>()
  for index, turn in ranked {
    // Risk only lowers a score, so none of the rest can catch up.
    if best.size == count and turn.score <= best[count - 1].score { break }

    best.push(Rating { index, score: turn.score - risk(turn.outcome, game.turn) * 2 / 3 })
    best.sort_by(rating => -rating.score)
    best.truncate(min(count, best.size))
  }

  best
}

fn best_after_reply(game: Game, ranked: [Turn]) -> Int {
  shortlist = safest(game, ranked, shortlist_size)
  best = shortlist.max_by(
    rating => rating.score - 2 * reply_score(ranked[rating.index].outcome, game.turn.rival())
  )
  best?.index else panic("resting is always sound")
}

// How far ahead the rival is after its best reply. A bout that's over stays as it ended.
fn reply_score(game: Game, rival: Side) -> Int {
  if game.is_over() { return standing(game, rival) }
  safest(game, rank_at_a_glance(game, 0, 0), 1)[0].score
}
