import ./helpers { crab_at }

fn prize_size(thief: Crab, victim: Crab) -> Int { attempt(thief, victim)?.prize.size else 0 }

// In these tests, a thief to the west that faces north meets the victim's left claw with its right.

test "a bigger anemone takes the smaller one that faces it, and not the one behind" {
  theft = attempt(crab_at(-1, 0, right: 3), crab_at(0, 0, left: 2, right: 5))
  encounter = Encounter { thief_arc: :right, attack: 3, victim_arc: :left, guard: 2 }
  expect theft
    == Theft { encounter, prize: Anemone { size: 2, full_size: 2 }, from: :left, into: :left }
}

test "of two equal anemones, the guard that's beaten is taken, and from behind the left one" {
  victim = crab_at(0, 0, left: 3, right: 3)
  expect attempt(crab_at(1, 0, left: 4), victim)?.from == :right
  expect attempt(crab_at(-1, 0, right: 4), victim)?.from == :left
  expect attempt(crab_at(0, 1, left: 1), victim)?.from == :left
}

test "a tie holds" {
  expect prize_size(crab_at(-1, 0, right: 3), crab_at(0, 0, left: 3, right: 1)) == 0
}

test "the smallest anemone robs the largest through an empty claw" {
  expect prize_size(crab_at(-1, 0, right: 1), crab_at(0, 0, right: 5)) == 5
}

test "from behind, the thief takes the larger anemone" {
  expect prize_size(crab_at(-1, 1, right: 1), crab_at(0, 0, left: 2, right: 4)) == 4
  expect prize_size(crab_at(0, 1, left: 1), crab_at(0, 0, left: 4, right: 2)) == 4
}

test "an anemone that faces away can't attack" {
  expect prize_size(crab_at(-1, 0, left: 5), crab_at(0, 0, right: 1)) == 0
  expect prize_size(crab_at(0, -1, right: 5), crab_at(0, 0, right: 1)) == 0
}

test "a thief needs a free claw, and has to be next to its victim" {
  expect prize_size(crab_at(-1, 0, left: 1, right: 5), crab_at(0, 0, left: 1)) == 0
  expect prize_size(crab_at(-2, 0, right: 5), crab_at(0, 0, left: 1)) == 0
}
