// The two ways that a bout can be fought. Each has its own tide.
import json { Json }

pub table Kind | title: Str      | manner: Str {
  finish       | "To the finish" | "Until a side is empty-clawed"
  bell         | "To the bell"   | "Hold more when round 12 ends"
}

pub Kind is Json

// The last round of a bout to the bell.
pub const bell_round = 12
