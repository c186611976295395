// All that's chosen for a bout before it starts.
import ./board { Side }
import ./game { Game }
import ./kind { Kind }
import ./lessons { Lesson }
import ./opponent { Level }
import ./pools { Pool }

// Only a bout against the computer has a side to choose, and a lesson has no choices at all.
pub type Setup = computer(Pool, Kind, Level, Side) | friend(Pool, Kind) | lesson(Lesson)

pub fn Setup.pool(self) -> Pool? {
  match self {
    :computer(pool, _, _, _) | :friend(pool, _) => pool
    :lesson(_) => none
  }
}

pub fn Setup.kind(self) -> Kind {
  match self {
    :computer(_, kind, _, _) | :friend(_, kind) => kind
    :lesson(_) => :finish
  }
}

// Returns none unless the computer plays a side.
pub fn Setup.level(self) -> Level? {
  if self is :computer(_, _, level, _) { level } else { none }
}

// The side that the person plays. Between friends it's coral, though both sides are people's.
pub fn Setup.side(self) -> Side {
  claim if self is :computer(_, _, _, chosen) { result == chosen } else { result == :coral }

  if self is :computer(_, _, _, side) { side } else { :coral }
}

pub fn Setup.opening(self) -> Game {
  match self {
    :computer(pool, kind, _, _) | :friend(pool, kind) => pool.opening(kind)
    :lesson(lesson) => lesson.opening()
  }
}

pub fn Setup.awaits_person(self, game: Game) -> Bool {
  not game.is_over() and (game.turn == @side() or self is :friend(_, _))
}
