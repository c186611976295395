// A bout is saved as its plays, so that nothing can be loaded that the rules wouldn't have allowed.
import json { Json }
import ./bout { Bout, Setup }
import ./game { Play }

pub data Saved is Json {
  setup: Setup = :computer(:narrows, :hatchling),
  plays: List<Play> = [],
  intended: Play? = none,
}

pub fn Saved.of(bout: Bout) -> Saved {
  Saved { setup: bout.setup, plays: bout.history.map(entry => entry.play), intended: bout.intended }
}

// This stops at the first play that isn't allowed.
pub fn Saved.replayed(self) -> Bout {
  var bout = Bout(@setup)
  for play in @plays {
    if not bout.play(play) { return bout }
  }

  bout.intended = @intended
  bout
}
