// The six crabs on the shore, and the moves that they can make.
import json { Json }
import ./claws { Claw, Claws }
import ./crab { Crab, Facing, facings }
import ./hex { Cell }
import ./theft
import ./tide

pub type Side = coral | indigo

pub fn Side.rival(self) -> Side {
  if self == :coral { :indigo } else { :coral }
}

pub type CrabId = Int where 0 <= it <= 5

pub const crab_ids: List<CrabId> = [0, 1, 2, 3, 4, 5]

pub fn Side.crab_ids(self) -> [CrabId; 3] {
  if self == :coral { [0, 1, 2] } else { [3, 4, 5] }
}

pub fn side_of(id: CrabId) -> Side {
  if id < 3 { :coral } else { :indigo }
}

pub type Distance = Int where 1 <= it <= 2

pub type Step =
  | scuttle(leading: Claw, distance: Distance)
  | pivot(Facing)
  | split
  | drop(Claw)
  | steal(victim: CrabId)

pub data Move { crab: CrabId, step: Step }

pub Step is Json
pub Move is Json

pub fn Move.new(crab: CrabId, step: Step) -> Move { Move { crab, step } }

pub type Board { pub readonly crabs: [Crab; 6], pub readonly rocks: [Cell; 2] }
  claim is_orderly(@crabs, @rocks)

// Every crab in play has a cell of the shore to itself.
fn is_orderly(crabs: [Crab; 6], rocks: [Cell; 2]) -> Bool {
  claim result == every i in 0..6 {
    crabs[i].is_out()
      or (is_sand(crabs[i].cell, rocks)
        and every j in 0..6 { i == j or not crabs[j].is_at(crabs[i].cell) })
  }

  for i in 0..6 {
    if crabs[i].is_out() { continue }
    if not is_sand(crabs[i].cell, rocks) { return false }
    for j in 0..6 {
      if i != j and crabs[j].is_at(crabs[i].cell) { return false }
    }
  }

  true
}

fn is_sand(cell: Cell, rocks: [Cell; 2]) -> Bool {
  cell.is_on_shore() and cell != rocks[0] and cell != rocks[1]
}

// Returns none unless every crab in play has a cell of the shore to itself.
pub fn Board.of(crabs: [Crab; 6], rocks: [Cell; 2]) -> Board? {
  if is_orderly(crabs, rocks) { Board { crabs, rocks } } else { none }
}

// The total size of a side's anemones.
pub fn Board.total(self, side: Side) -> Int {
  [a, b, c] = side.crab_ids()
  @crabs[a].claws.total() + @crabs[b].claws.total() + @crabs[c].claws.total()
}

// Returns false, and changes nothing, if the move isn't allowed.
pub fn Board.apply(edit self, move: Move) -> Bool {
  claim result or identical(self, old self)

  // Nothing but a drop changes how much anemone there is on the shore.
  claim move.step is :drop(_)
    or @total(:coral) + @total(:indigo) == old (@total(:coral) + @total(:indigo))

  // Nothing but a theft touches another crab.
  claim every id: CrabId {
    id == move.crab or move.step == :steal(id) or @crabs[id] == old @crabs[id]
  }

  // A theft depends on its two crabs alone, and takes exactly its prize from the victim.
  claim if move.step is :steal(victim) and side_of(victim) != side_of(move.crab) {
    if old theft.attempt(@crabs[move.crab], @crabs[victim]) is some(haul) {
      result and @crabs[victim].claws.total() == old @crabs[victim].claws.total() - haul.prize.size
    } else {
      not result
    }
  }

  claim every id: CrabId { is_sidestep(old @crabs[id], @crabs[id]) }

  id = move.crab
  if @crabs[id].is_out() { return false }

  match move.step {
    :scuttle(leading, distance) => @crabs[id].cell = @walk(id, leading, distance) else return false
    :pivot(facing) if facing == @crabs[id].facing => return false
    :pivot(facing) => @crabs[id].facing = facing
    :split => @crabs[id].claws = @crabs[id].claws.split() else return false
    :drop(claw) => @crabs[id].claws = @crabs[id].claws.dropped(claw) else return false
    :steal(victim) if side_of(victim) == side_of(id) => return false
    :steal(victim) => {
      haul = theft.attempt(@crabs[id], @crabs[victim]) else return false
      @crabs[victim].claws = @crabs[victim].claws.holding(haul.from, none)
      @crabs[id].claws = @crabs[id].claws.holding(haul.into, haul.prize)
    }
  }

  true
}

// A crab that has left its cell went one or two cells straight to one side, without turning.
spec fn is_sidestep(before: Crab, after: Crab) -> Bool {
  after.cell == before.cell
    or (after.facing == before.facing and any distance in [-2, -1, 1, 2] {
      after.cell == before.cell.toward((before.facing + 1) % 6, distance: distance)
    })
}

// Regrows or withers one side's anemones, as its turn ends.
pub fn Board.weather(edit self, side: Side, round: Int) {
  for id in side.crab_ids() { @crabs[id].claws = tide.weathered(@crabs[id], round) }
}

// The board as it would be after a move, or none if that isn't allowed.
pub fn Board.after(self, move: Move) -> Board? {
  var next = self
  if next.apply(move) { next } else { none }
}

// Everything that one crab could do next.
pub fn Board.steps(self, id: CrabId) -> List<Step> {
  mover = @crabs[id]
  var steps = List<Step>()
  if mover.is_out() { return steps }

  for victim in side_of(id).rival().crab_ids() {
    if theft.attempt(mover, @crabs[victim]) is not none { steps.push(:steal(victim)) }
  }

  for claw in Claw.all {
    if @walk(id, claw, 1) is not none { steps.push(:scuttle(claw, 1)) }
    if @walk(id, claw, 2) is not none { steps.push(:scuttle(claw, 2)) }
  }

  for facing in facings {
    if facing != mover.facing { steps.push(:pivot(facing)) }
  }

  if mover.claws.split() is not none { steps.push(:split) }
  if mover.claws.are_full() { steps.extend([:drop(:left), :drop(:right)]) }
  steps
}

// Where a scuttle would end, or none if anything is in its way.
fn Board.walk(self, id: CrabId, leading: Claw, distance: Distance) -> Cell? {
  direction = @crabs[id].sideways(leading)
  first = @crabs[id].cell.toward(direction)
  last = @crabs[id].cell.toward(direction, distance: distance)
  if @is_free(first) and @is_free(last) { last } else { none }
}

fn Board.is_free(self, cell: Cell) -> Bool {
  is_sand(cell, @rocks) and not @crabs.any(other => other.is_at(cell))
}
