// The six crabs on the shore, and the moves that they can make.
import json { Json }
import ./claws { Anemone, Claw, Claws }
import ./crab { Crab, Facing, facings }
import ./hex { Cell }
import ./kind { Kind }
import ./theft
import ./tide { Round }

pub type Side = coral | indigo

pub Side is Json

pub fn Side.rival(self) -> Side {
  if self == :coral { :indigo } else { :coral }
}

pub type CrabId = Int where 0 <= it <= 5

pub const crab_ids: List<CrabId> = [0, 1, 2, 3, 4, 5]

pub fn Side.crab_ids(self) -> [CrabId; 3] {
  claim every id: CrabId { result.has(id) == (side_of(id) == self) }

  if self == :coral { [0, 1, 2] } else { [3, 4, 5] }
}

pub fn side_of(id: CrabId) -> Side {
  if id < 3 { :coral } else { :indigo }
}

pub type Distance = Int where 1 <= it <= 2

pub type Step =
  | scuttle(leading: Claw, distance: Distance)
  | pivot(Facing)
  | split
  | drop(Claw)
  | steal(victim: CrabId)

pub data Move { crab: CrabId, step: Step }

pub Step is Json
pub Move is Json

pub fn Move.new(crab: CrabId, step: Step) -> Move { Move { crab, step } }

pub type Board { pub readonly crabs: [Crab; 6], pub readonly rocks: [Cell; 2] }
  claim is_orderly(@crabs, @rocks)

// Every crab is on the shore, and each one in play has a cell of sand to itself.
fn is_orderly(crabs: [Crab; 6], rocks: [Cell; 2]) -> Bool {
  claim result == every i in 0..6 {
    if crabs[i].is_out() {
      crabs[i].cell.is_on_shore()
    } else {
      is_sand(crabs[i].cell, rocks)
        and every j in 0..6 { i == j or not crabs[j].is_at(crabs[i].cell) }
    }
  }

  for i in 0..6 {
    if crabs[i].is_out() and crabs[i].cell.is_on_shore() { continue }
    if not is_sand(crabs[i].cell, rocks) { return false }
    for j in 0..6 {
      if i != j and crabs[j].is_at(crabs[i].cell) { return false }
    }
  }

  true
}

fn is_sand(cell: Cell, rocks: [Cell; 2]) -> Bool {
  cell.is_on_shore() and cell != rocks[0] and cell != rocks[1]
}

// Returns none unless every crab is on the shore, and each one in play has a cell to itself.
pub fn Board.of(crabs: [Crab; 6], rocks: [Cell; 2]) -> Board? {
  if is_orderly(crabs, rocks) { Board { crabs, rocks } } else { none }
}

// The total size of a side's anemones.
pub fn Board.total(self, side: Side) -> Int {
  [a, b, c] = side.crab_ids()
  @crabs[a].claws.total() + @crabs[b].claws.total() + @crabs[c].claws.total()
}

pub fn Board.crabs_left(self, side: Side) -> Int {
  side.crab_ids().count(id => not @crabs[id].is_out())
}

// Returns false, and changes nothing, if the move isn't allowed.
pub fn Board.apply(edit self, move: Move) -> Bool {
  // These three say all that a move does. The rest give SPEC.md's rules on sizes and thefts.
  claim result == (old self).allows(move)
  claim result or identical(self, old self)
  claim if result { is_outcome(old self, move, self) }

  // Nothing but a drop changes how much anemone there is on the shore, and that loses just the
  // anemone in the claw that it names.
  claim move.step is :drop(_)
    or @total(:coral) + @total(:indigo) == old (@total(:coral) + @total(:indigo))
  claim if result and move.step is :drop(claw) {
    @total(side_of(move.crab))
      == old (@total(side_of(move.crab)) - @crabs[move.crab].claws.size_in(claw))
  }

  // A theft depends on its two crabs alone, and takes exactly its prize from the victim.
  claim if move.step is :steal(victim) and side_of(victim) != side_of(move.crab) {
    if old theft.attempt(@crabs[move.crab], @crabs[victim]) is some(haul) {
      result and @crabs[victim].claws.total() == old @crabs[victim].claws.total() - haul.prize.size
    } else {
      not result
    }
  }

  id = move.crab
  if @crabs[id].is_out() { return false }

  match move.step {
    :scuttle(leading, distance) => @crabs[id].cell = @walk(id, leading, distance) else return false
    :pivot(facing) if facing == @crabs[id].facing => return false
    :pivot(facing) => @crabs[id].facing = facing
    :split => @crabs[id].claws = @crabs[id].claws.split() else return false
    :drop(claw) => @crabs[id].claws = @crabs[id].claws.dropped(claw) else return false
    :steal(victim) if side_of(victim) == side_of(id) => return false
    :steal(victim) => {
      haul = theft.attempt(@crabs[id], @crabs[victim]) else return false
      @crabs[victim].claws = @crabs[victim].claws.holding(haul.from, none)
      @crabs[id].claws = @crabs[id].claws.holding(haul.into, haul.prize)
    }
  }

  true
}

// When a move is legal, in the rules' own terms.
pub spec fn Board.allows(self, move: Move) -> Bool {
  mover = @crabs[move.crab]
  (left, right) = (mover.claws.left?.size else 0, mover.claws.right?.size else 0)
  left + right > 0 and match move.step {
    :scuttle(leading, distance) =>
      @is_vacant(beside(mover, leading, 1)) and @is_vacant(beside(mover, leading, distance))
    :pivot(facing) => facing != mover.facing
    :split => min(left, right) == 0 and max(left, right) >= 2
    :drop(_) => min(left, right) > 0
    :steal(victim) =>
      (victim < 3) != (move.crab < 3) and theft.attempt(mover, @crabs[victim]) is not none
  }
}

// All that a legal move does. It leaves only one board that `after` could be.
pub spec fn is_outcome(before: Board, move: Move, after: Board) -> Bool {
  (was, now) = (before.crabs[move.crab], after.crabs[move.crab])
  after.rocks == before.rocks
    and (every id: CrabId {
      id == move.crab or move.step == :steal(id) or after.crabs[id] == before.crabs[id]
    })
    and match move.step {
      :scuttle(leading, distance) => now == Crab { ..was, cell: beside(was, leading, distance) }
      :pivot(facing) => now == Crab { ..was, facing }
      :split => was.claws.split() is some(claws) and now == Crab { ..was, claws }
      :drop(claw) => now == with_claw(was, claw, none)
      :steal(victim) => theft.attempt(was, before.crabs[victim]) is some(haul)
        and now == with_claw(was, haul.into, haul.prize)
        and after.crabs[victim] == with_claw(before.crabs[victim], haul.from, none)
    }
}

// A crab's right is a quarter turn clockwise from straight ahead, and its left is straight across.
spec fn beside(member: Crab, side: Claw, distance: Distance) -> Cell {
  member.cell.toward(
    (member.facing + 1) % 6,
    distance: if side == :right { distance } else { -distance },
  )
}

spec fn Board.is_vacant(self, cell: Cell) -> Bool {
  opaque
  max(max(cell.q.abs(), cell.r.abs()), (cell.q + cell.r).abs()) <= hex.shore_radius
    and not @rocks.has(cell)
    and every id: CrabId { @crabs[id].cell != cell or @crabs[id].claws == Claws {} }
}

spec fn with_claw(member: Crab, claw: Claw, held: Anemone?) -> Crab {
  match claw {
    :left => Crab { ..member, claws: Claws { left: held, right: member.claws.right } }
    :right => Crab { ..member, claws: Claws { left: member.claws.left, right: held } }
  }
}

// Regrows or withers one side's anemones, as its turn ends.
pub fn Board.weather(edit self, side: Side, kind: Kind, round: Round) {
  claim is_weathered(old self, side, kind, round, self)

  for id in side.crab_ids() { @crabs[id].claws = tide.weathered(@crabs[id], kind, round) }
}

// The tide has reached every crab of one side and none of the other, and has moved nothing.
pub spec fn is_weathered(
  before: Board,
  side: Side,
  kind: Kind,
  round: Round,
  after: Board,
) -> Bool {
  after.rocks == before.rocks and every id: CrabId {
    if side_of(id) == side {
      after.crabs[id] == Crab { ..before.crabs[id], claws: after.crabs[id].claws }
        and tide.is_weathered(before.crabs[id], kind, round, after.crabs[id].claws)
    } else {
      after.crabs[id] == before.crabs[id]
    }
  }
}

// The board as it would be after a move, or none if that isn't allowed.
pub fn Board.after(self, move: Move) -> Board? {
  claim never panics
  claim (result is not none) == @allows(move)
  claim if result is some(next) { is_outcome(self, move, next) }

  var next = self
  if next.apply(move) { next } else { none }
}

// Everything that one crab could do next.
pub fn Board.steps(self, id: CrabId) -> List<Step> {
  claim every step in result { @allows(Move(id, step)) }
  claim every step: Step {
    if @allows(Move(id, step)) { result.has(step) }
  }

  mover = @crabs[id]
  var steps = List<Step>()
  if mover.is_out() { return steps }

  for victim in side_of(id).rival().crab_ids() {
    if theft.attempt(mover, @crabs[victim]) is not none { steps.push(:steal(victim)) }
  }

  prove every victim: CrabId {
    if @allows(Move(id, :steal(victim))) { steps.has(:steal(victim)) }
  }

  for claw in Claw.all {
    if @walk(id, claw, 1) is not none { steps.push(:scuttle(claw, 1)) }
    if @walk(id, claw, 2) is not none { steps.push(:scuttle(claw, 2)) }
  }

  prove every claw: Claw {
    every distance: Distance {
      if @allows(Move(id, :scuttle(claw, distance))) { steps.has(:scuttle(claw, distance)) }
    }
  }

  for facing in facings {
    if facing != mover.facing { steps.push(:pivot(facing)) }
  }

  prove every facing: Facing { facing == mover.facing or steps.has(:pivot(facing)) }

  if mover.claws.split() is not none { steps.push(:split) }
  if mover.claws.are_full() { steps.extend([:drop(:left), :drop(:right)]) }

  // Taking each kind of step by itself keeps the proof quick.
  prove every step: Step {
    if @allows(Move(id, step)) { steps.has(step) }
  } by {
    if step is :steal(_) { prove steps.has(step) }
    if step is :scuttle(_, _) { prove steps.has(step) }
    if step is :pivot(_) { prove steps.has(step) }
    if step is :split { prove steps.has(step) }
    if step is :drop(_) { prove steps.has(step) }
  }

  steps
}

// Where a scuttle would end, or none if anything is in its way.
fn Board.walk(self, id: CrabId, leading: Claw, distance: Distance) -> Cell? {
  spec end = beside(@crabs[id], leading, distance)
  claim (result is not none) == (@is_vacant(beside(@crabs[id], leading, 1)) and @is_vacant(end))
  claim result is none or result == end

  direction = @crabs[id].sideways(leading)
  first = @crabs[id].cell.toward(direction)
  last = @crabs[id].cell.toward(direction, distance: distance)
  if @is_free(first) and @is_free(last) { last } else { none }
}

fn Board.is_free(self, cell: Cell) -> Bool {
  claim result == @is_vacant(cell)

  is_sand(cell, @rocks) and not @crabs.any(other => other.is_at(cell))
}
