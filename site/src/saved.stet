// A bout is saved as its plays, so that nothing can be loaded that the rules wouldn't have allowed.
import json { Json }
import ./board { Side }
import ./bout { Bout, Fear, Setup }
import ./game { Play }
import ./kind { Kind }

// Each of the `fears` is keyed by the position of its play.
pub data Saved is Json {
  setup: Setup = :computer(:narrows, :hatchling),
  kind: Kind = :finish,
  side: Side = :coral,
  plays: List<Play> = [],
  intended: Play? = none,
  fears: Map<Int, Fear> = Map(),
}

pub fn Saved.of(bout: Bout) -> Saved {
  var saved = Saved {
    setup: bout.setup,
    kind: bout.game.kind,
    side: bout.side,
    intended: bout.intended,
  }

  for at, entry in bout.history {
    saved.plays.push(entry.play)
    if entry.feared is some(fear) { saved.fears[at] = fear }
  }

  saved
}

// This stops at the first play that isn't allowed.
pub fn Saved.replayed(self) -> Bout {
  var bout = Bout(@setup, kind: @kind, side: @side)
  for at, play in @plays {
    if not bout.play(play, feared: @fears.get(at)) { return bout }
  }

  bout.intended = @intended
  bout
}
