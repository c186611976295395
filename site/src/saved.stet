// A bout is saved as its plays, so that nothing can be loaded that the rules wouldn't have allowed.
import json { Json }
import ./board { Side }
import ./bout { Bout, Fear }
import ./game { Play }
import ./kind { Kind }
import ./lessons { Lesson }
import ./opponent { Level }
import ./pools { Pool }
import ./setup { Setup }

// Saves were written before there were kinds or sides, so they keep those two beside the rest of a
// Setup. Only this file knows that.
type Matchup = computer(Pool, Level) | friend(Pool) | lesson(Lesson)

Matchup is Json

// The defaults give a first visit its bout, and an older save what it lacks. Each of the `fears` is
// keyed by the position of its play.
pub data Saved is Json {
  setup: Matchup = :computer(:narrows, :hatchling),
  kind: Kind = :finish,
  side: Side = :coral,
  plays: List<Play> = [],
  intended: Play? = none,
  fears: Map<Int, Fear> = Map(),
}

pub fn Saved.of(bout: Bout) -> Saved {
  claim result.chosen() == bout.setup

  var saved = Saved {
    setup: match bout.setup {
      :computer(pool, _, level, _) => :computer(pool, level)
      :friend(pool, _) => :friend(pool)
      :lesson(lesson) => :lesson(lesson)
    },
    kind: bout.setup.kind(),
    side: bout.setup.side(),
    intended: bout.intended,
  }

  for at, entry in bout.history {
    saved.plays.push(entry.play)
    if entry.feared is some(fear) { saved.fears[at] = fear }
  }

  saved
}

fn Saved.chosen(self) -> Setup {
  match @setup {
    :computer(pool, level) => :computer(pool, @kind, level, @side)
    :friend(pool) => :friend(pool, @kind)
    :lesson(lesson) => :lesson(lesson)
  }
}

// This stops at the first play that isn't allowed.
pub fn Saved.replayed(self) -> Bout {
  var bout = Bout(@chosen())
  for at, play in @plays {
    if not bout.play(play, feared: @fears.get(at)) { return bout }
  }

  bout.intended = @intended
  bout
}
