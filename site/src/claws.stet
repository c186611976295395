// What a crab carries, and all the ways that it can change without another crab's help.
import json { Json }

pub const largest_size = 5

pub type AnemoneSize = Int where 1 <= it <= largest_size

// Both halves of a split keep its full_size, and can grow back to that.
pub data Anemone { size: AnemoneSize, full_size: AnemoneSize } where size <= full_size

pub fn whole(size: AnemoneSize) -> Anemone { Anemone { size, full_size: size } }

pub type Claw = left | right

pub Claw is Json

pub fn Claw.other(self) -> Claw {
  if self == :left { :right } else { :left }
}

// A claw holds one anemone at most, since this type has no room for another.
pub data Claws { left: Anemone? = none, right: Anemone? = none }

pub fn Claws.get(self, claw: Claw) -> Anemone? {
  if claw == :left { @left } else { @right }
}

pub fn Claws.holding(self, claw: Claw, anemone: Anemone?) -> Claws {
  if claw == :left { Claws { ..self, left: anemone } } else { Claws { ..self, right: anemone } }
}

// An empty claw counts as 0.
pub fn Claws.size_in(self, claw: Claw) -> Int {
  if @get(claw) is some(held) { held.size } else { 0 }
}

pub fn Claws.total(self) -> Int { @size_in(:left) + @size_in(:right) }
pub fn Claws.are_empty(self) -> Bool { @left is none and @right is none }
pub fn Claws.are_full(self) -> Bool { @left is not none and @right is not none }

// The claw that holds more, or the left one if they're equal.
pub fn Claws.stronger(self) -> Claw {
  if @size_in(:right) > @size_in(:left) { :right } else { :left }
}

// Tears a lone anemone in two. If its size is odd, the larger half stays where it was.
pub fn Claws.split(self) -> Claws? {
  claim (result is not none) == (not @are_full() and @total() >= 2)
  claim if result is some(halves) {
    halves.left is some(left)
      and halves.right is some(right)
      and left.size + right.size == (@left?.size else 0) + (@right?.size else 0)
      and -1 <= left.size - right.size <= 1
  }

  // Both halves can grow back to what their parent could, and the larger stays where it was.
  claim every claw: Claw {
    if result is some(halves) and @get(claw) is some(parent) {
      halves.left?.full_size == parent.full_size
        and halves.right?.full_size == parent.full_size
        and halves.size_in(claw) >= halves.size_in(claw.other())
    }
  }

  claw = @stronger()
  anemone = try @get(claw)
  if @are_full() or anemone.size < 2 { return none }

  torn_off = Anemone { ..anemone, size: anemone.size / 2 }
  kept = Anemone { ..anemone, size: anemone.size - torn_off.size }
  @holding(claw, kept).holding(claw.other(), torn_off)
}

// Frees a claw. A crab never lets go of its last anemone.
pub fn Claws.dropped(self, claw: Claw) -> Claws? {
  claim (result is not none) == @are_full()
  claim if result is some(rest) {
    rest.get(claw) is none and rest.get(claw.other()) == @get(claw.other())
  }

  if @are_full() { @holding(claw, none) } else { none }
}

pub fn Claws.regrown(self) -> Claws {
  claim every claw: Claw {
    result.size_in(claw) == min(@size_in(claw) + 1, @get(claw)?.full_size else 0)
  }

  Claws { left: regrow(@left), right: regrow(@right) }
}

pub fn Claws.withered(self) -> Claws {
  claim every claw: Claw { result.size_in(claw) == max(@size_in(claw) - 1, 0) }

  Claws { left: wither(@left), right: wither(@right) }
}

fn regrow(held: Anemone?) -> Anemone? {
  anemone = try held
  Anemone { ..anemone, size: min(anemone.size + 1, anemone.full_size) }
}

fn wither(held: Anemone?) -> Anemone? {
  anemone = try held
  if anemone.size == 1 { none } else { Anemone { ..anemone, size: anemone.size - 1 } }
}
