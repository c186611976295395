// How the page describes crabs, moves and what came of them.
import ./board { Board, CrabId, Move, Side, crab_ids }
import ./bout { Bout, Entry }
import ./claws { Claw }
import ./danger { Danger }
import ./game { Game }
import ./kind { Kind, bell_round }
import ./lessons { Shortfall }
import ./planner { Raid }
import ./theft { Encounter, Theft }
import ./tide

const names = ["Pip", "Duchess", "Mango", "Jab", "Baron", "Squall"]
const direction_names = ["northeast", "east", "southeast", "southwest", "west", "northwest"]
const facing_names = ["north", "northeast", "southeast", "south", "southwest", "northwest"]

pub fn name(id: CrabId) -> Str { names[id] }

pub fn team(side: Side) -> Str {
  if side == :coral { "Coral" } else { "Indigo" }
}

pub table side_choice(side: Side) -> Str {
  :coral  => "Coral, moving first"
  :indigo => "Indigo, moving second"
}

// All that the picture says about a crab, for someone who can't see it.
pub fn portrait(board: Board, id: CrabId) -> Text {
  member = board.crabs[id]
  (row, place) = (member.cell.r + 4, member.cell.q + min(member.cell.r, 0) + 4)
  held = Claw.all.map(claw => "{claw.name} claw {member.claws.size_in(claw)}").join(", ")
  "{name(id)}, row {row} cell {place}, facing {facing_names[member.facing]}, {held}"
}

// A move as an instruction, such as "Scuttle 2 east". It has to be one that's allowed.
pub fn order(board: Board, move: Move) -> Text {
  (verb, rest) = phrase(board, move)
  "{verb} {rest}"
}

// What happened in a play, a sentence at a time.
pub fn report(entry: Entry) -> List<Text> {
  var lines = List<Text>()
  if entry.feared is some(raid) {
    lines.push(
      "{name(raid.victim)} thinks better of a split, since {name(raid.thief)} could take a half."
    )
  }

  if entry.play is :move(move) {
    (verb, rest) = phrase(entry.before.board, move)
    lines.push("{name(move.crab)} {verb.lower_ascii()}s {rest}.")
  } else {
    lines.push("{team(entry.before.turn)} ends its turn.")
  }

  for id in crab_ids {
    growth = entry.growth(id)
    if growth > 0 { lines.push("{name(id)} regrows {growth} in the water.") }
    if growth < 0 { lines.push("{name(id)} loses {-growth} to the sun.") }
    if entry.after.board.crabs[id].is_out() and not entry.before.board.crabs[id].is_out() {
      lines.push("{name(id)} is empty-clawed, and burrows away.")
    }
  }

  if entry.after.has_bell_rung { lines.push("The bell rings.") }
  lines
}

// What a theft takes and why it works, such as "Jab’s 4 from behind".
pub fn loot(victim: CrabId, haul: Theft) -> Text {
  "{name(victim)}’s {haul.prize.size} {way_in(haul.encounter)}"
}

// `seen` is the board as the player sees it, which may be before the tide has reached the prize.
pub fn warning(seen: Board, raid: Raid) -> Text {
  threat = "{name(raid.thief)} could steal {loot(raid.victim, raid.theft)}"
  size = seen.crabs[raid.victim].claws.size_in(raid.theft.from)
  anemone = "{name(raid.victim)}’s {size}"
  if raid.theft.prize.size < size { return "{threat}, once the sun shrinks {anemone}" }
  if raid.theft.prize.size > size { return "{threat}, once {anemone} regrows" }
  threat
}

pub fn sun_warning(id: CrabId) -> Text { "The sun would take {name(id)}’s last anemone" }

// Why a move is red.
pub fn caution(board: Board, move: Move, danger: Danger) -> Text {
  match danger {
    :sun(id) => sun_warning(id)
    :theft(raid) => warning(board.after(move) else panic("a red move was refused"), raid)
  }
}

pub fn totals_at_bell(board: Board) -> Text {
  "At the bell: {Side.all.map(side => "{team(side)} {board.total(side)}").join(", ")}"
}

// Each step names the sizes that the thief will hold by then.
pub fn itinerary(start: Game, raid: Raid) -> Text {
  var game = copy start, steps = List<Text>()
  for step in raid.approach {
    steps.push(order(game.board, Move(raid.thief, step)))
    game = planner.after_step(game, raid.thief, step)
  }

  steps.push("Steal with the {raid.theft.encounter.thief_arc.name} claw")
  steps.join(" → ")
}

fn way_in(encounter: Encounter) -> Text {
  if encounter.victim_arc == :back { return "from behind" }
  if encounter.guard == 0 { return "past an empty {encounter.victim_arc.name} claw" }
  "with a bigger {encounter.attack}"
}

fn phrase(board: Board, move: Move) -> (Text, Text) {
  mover = board.crabs[move.crab]
  match move.step {
    :scuttle(leading, distance) =>
      ("Scuttle", "{distance} {direction_names[mover.sideways(leading)]}")
    :pivot(facing) => ("Pivot", "to face {facing_names[facing]}")
    :drop(claw) => ("Drop", "the {claw.name} {mover.claws.size_in(claw)}")
    :split => {
      halves = mover.claws.split() else panic("that can't be split")
      ("Split", "{mover.claws.total()} into {halves.size_in(:left)} + {halves.size_in(:right)}")
    }
    :steal(victim) => {
      haul = theft.attempt(mover, board.crabs[victim]) else panic("that theft would fail")
      ("Steal", loot(victim, haul))
    }
  }
}

pub fn forecast(kind: Kind, round: Int) -> Text {
  if is_bell_next(kind, round) { return "The bell rings after round {bell_round}" }
  if round >= tide.dry_round { return "The pool has dried up" }
  last_round = round.ceil_div(tide.rounds_per_ebb(kind)) * tide.rounds_per_ebb(kind)
  if round == last_round {
    "The tide ebbs after this round"
  } else {
    "The tide ebbs after round {last_round}"
  }
}

// What a bout to the bell adds to the forecast, for as long as that's about the tide.
pub fn bell_reminder(kind: Kind, round: Int) -> Text? {
  if kind == :bell and not is_bell_next(kind, round) {
    "Bell after round {bell_round}"
  } else {
    none
  }
}

// The tide has no more ebbs to come before the bell.
fn is_bell_next(kind: Kind, round: Int) -> Bool {
  kind == :bell and tide.waterline(kind, round) == tide.waterline(kind, bell_round)
}

pub table opening_call(kind: Kind) -> Str {
  :finish => "Claws up! The side that’s left empty-clawed loses."
  :bell   => "Claws up! Hold more than your rival when the bell rings."
}

pub fn verdict(bout: Bout, winner: Side) -> Text {
  level = bout.setup.level() else return "{team(winner)} wins!"
  if winner == bout.setup.side() { "You beat the {level.title}!" } else { "The {level.title} wins" }
}

pub fn summary(bout: Bout, winner: Side) -> Text {
  thefts = Side.all.map(side => "{team(side)} made {theft_count(bout.thefts_by(side))}")
  "{ending(bout.game, winner)}. {thefts.join(", and ")}."
}

fn ending(game: Game, winner: Side) -> Text {
  (board, loser) = (game.board, winner.rival())
  if not game.has_bell_rung {
    return "{team(loser)} was left empty-clawed in round {game.round}"
  }

  count = "{team(winner)} wins at the bell, {board.total(winner)} to {board.total(loser)}"
  if board.total(winner) > board.total(loser) { return count }
  if board.crabs_left(winner) > board.crabs_left(loser) { return "{count}, with more crabs" }
  "{count}, since {team(loser)} had the last move"
}

fn theft_count(count: Int) -> Text {
  if count == 0 { "no thefts" } else { count.with_noun("theft", "thefts") }
}

// Why a lesson wasn't passed.
pub fn shortfall(board: Board, reason: Shortfall) -> Text {
  match reason {
    :withered => "The sun took your last anemone."
    :rival_still_armed => "Indigo still has an anemone."
    :open_to(raid) => "{warning(board, raid)}."
    :no_split => "You’re out of danger, but you didn’t split. Press Split to guard both sides."
  }
}

// What the player most needs to know about the crab that's selected.
pub fn guidance(game: Game, id: CrabId) -> Text {
  cell = game.board.crabs[id].cell
  if not tide.is_wet(cell, game.kind, game.round) {
    return "{name(id)} is on dry sand, where each anemone shrinks by 1 as the turn ends."
  }

  if not tide.is_wet(cell, game.kind, game.round + 1) {
    return "{name(id)}’s cell dries out after this round."
  }

  "Circles scuttle {name(id)} sideways, and arrows pivot. A red mark risks losing {name(id)} to the sun, or a theft from {name(id)} or a teammate."
}
