// Plays the Scrapper and the Champion against themselves and each other, in both kinds of bout, and
// prints the figures that README.md gives. It fails unless the Champion wins most of its bouts to
// the bell against the Scrapper, from either side.
import parallel
import random
import /site/src/board { Side }
import /site/src/bout { Bout }
import /site/src/kind { Kind }
import /site/src/opponent { Level }
import /site/src/pools { Pool }

const bouts_per_pairing = 400

const pairings: List<(Level, Level)> = [
  (:champion, :scrapper),
  (:scrapper, :champion),
  (:champion, :champion),
  (:scrapper, :scrapper),
]

// `quiet_rounds` is how many rounds the bout went on for after the one with its last theft.
data Outcome { winner: Side, thefts: Int, quiet_rounds: Int, is_withered: Bool, is_counted: Bool }

fn fight(kind: Kind, coral: Level, indigo: Level, seed: Int) -> Outcome {
  var bout = Bout(:friend(Pool.all[seed % Pool.all.size], kind)), dice = random.new(seed)
  while not bout.game.is_over() {
    level = if bout.game.turn == :coral { coral } else { indigo }
    for play in opponent.decide(bout.game, level, u32(dice.below(1_000_000))).plays {
      if not bout.play(play) { panic("a decision was refused") }
    }
  }

  last = bout.history.last() else panic("a bout has plays")
  thefts = bout.history.filter(entry => entry.play is :move(move) and move.step is :steal(_))
  Outcome {
    winner: bout.game.winner() else panic("the bout is over"),
    thefts: thefts.size,
    quiet_rounds: bout.game.round - (thefts.last()?.before.round else 0),
    is_withered: bout.game.board.total(last.before.turn) == 0,
    is_counted: bout.game.has_bell_rung,
  }
}

fn average(total: Int) -> Text { (F64(total) / F64(bouts_per_pairing)).to_fixed(1) }

fn main() -> u8 {
  var has_failed = false
  seeds = List.filled_by(bouts_per_pairing, seed => seed)
  for kind in Kind.all {
    for (coral, indigo) in pairings {
      outcomes = parallel.map(seeds, seed => fight(kind, coral, indigo, seed))
      coral_wins = outcomes.count(outcome => outcome.winner == :coral)
      indigo_wins = bouts_per_pairing - coral_wins
      figures: List<Text> = [
        "{coral.title} {coral_wins}, {indigo.title} {indigo_wins}",
        "{average(outcomes.sum(outcome => outcome.thefts))} thefts",
        "{average(outcomes.sum(outcome => outcome.quiet_rounds))} quiet last rounds",
        "{outcomes.count(outcome => outcome.is_withered)} withered",
        "{outcomes.count(outcome => outcome.is_counted)} counted",
      ]
      Console.print("{kind.title}: {figures.join("; ")}")

      champion_wins = if coral == :champion { coral_wins } else { indigo_wins }
      if kind == :bell and coral != indigo and 2 * champion_wins <= bouts_per_pairing {
        has_failed = true
      }
    }
  }

  if has_failed { 1 } else { 0 }
}
