import test_tabs { BrowserTab, css, wait }
import ../board { Move }
import ../bout { Bout }
import ../game { Play }
import ../helpers { Device, brawls, commentary, load, middle_of, open_on, press_at, standoff }
import ../hex { Cell }
import ../saved { Saved }
import ./geometry { Point, polar }

with test_tabs

// Presses the middle of what's drawn there, which needn't be what takes the press.
fn press_on(tab: BrowserTab, device: Device, drawn: Str) {
  press_at(tab, device, middle_of(tab.bounding_box(drawn)))
}

fn arrow(facing: Str) -> Text { css("[aria-label=\"Pivot to face {facing}\"] .mark") }

const steal_label = css(".target text", text: "Steal!")

test "in the standoff, the arrow beside Baron pivots, and his label and his middle steal" {
  tab = open_on(:laptop)
  load(tab, standoff())
  press_on(tab, :laptop, arrow("northeast"))
  expect commentary(tab)[0] == "Pip pivots to face northeast."
  expect tab.texts(css(".score b")) == ["15", "15"]

  for drawn in [steal_label, css("#spot-4")] {
    tab.click("Undo")
    press_on(tab, :laptop, drawn)
    expect commentary(tab)[0] == "Pip steals Baron’s 3 with a bigger 5."
    expect tab.texts(css(".score b")) == ["18", "12"]
  }
}

test "in the standoff, the arrow beside Baron is red, and takes two taps" {
  tab = open_on(:phone)
  load(tab, standoff())
  press_on(tab, :phone, arrow("northeast"))
  expect commentary(tab).size == 4
  expect tab.has_text(css(".caption"), "Baron could steal Pip’s 5 past an empty left claw")
  expect tab.has_text(css(".caption"), "Tap again to do it")
  press_on(tab, :phone, arrow("northeast"))
  expect commentary(tab)[0] == "Pip pivots to face northeast."
}

test "in lesson 7, Duchess's arrow beside Jab pivots her" {
  tab = open_on(:laptop)
  load(tab, Bout(:lesson(:teamwork)))
  tab.click(css("#spot-1"))
  press_on(tab, :laptop, arrow("northwest"))
  expect commentary(tab) == ["Duchess pivots to face northwest."]
  expect tab.texts(css("#crab-3 .pompom")) == ["5", "4"]
}

// This doesn't use the pointer, which would leave a preview behind.
fn show(tab: BrowserTab, kept: Bout, id: CrabId) {
  load(tab, kept)
  tab.press_in(css("#spot-{id}"), "enter")
}

// A point that's `out` from a cell's middle at this angle, and then `aside` to the right.
fn beside(cell: Cell, angle: Int, out: F64, aside: F64 = 0.0) -> Point {
  parts = [center(cell), polar(F64(angle), out), polar(F64(angle + 90), aside)]
  Point { x: parts.sum(part => part.x), y: parts.sum(part => part.y) }
}

// The move that the pointer is on at this point of the picture, or "" if there's none.
fn move_at(tab: BrowserTab, point: Point) -> Text {
  tab.point_at(css(".arena > svg"), point.x, point.y)
  if tab.count(css(".preview")) == 0 { "" } else { tab.texts(css(".caption"))[0].cut('.').0 }
}

// Just inside an arrow's tip, its barbs and the corners of its tail.
const arrow_corners = [(84.0, 0.0), (72.0, -9.5), (72.0, 9.5), (59.0, -4.0), (59.0, 4.0)]

// A theft that's on offer in each direction, from a victim that faces each way.
fn thefts() -> List<(Bout, CrabId, CrabId)> {
  var seen = Set<(Int?, Int)>(), found = List<(Bout, CrabId, CrabId)>()
  for kept in brawls(150) {
    for move in kept.game.moves() {
      :steal(id) = move.step else continue
      (thief, victim) = (kept.game.board.crabs[move.crab], kept.game.board.crabs[id])
      if seen.add((thief.cell.direction_to(victim.cell), victim.facing)) {
        found.push((kept, move.crab, id))
      }
    }
  }

  expect found.size == 36
  found
}

test "wherever a victim stands, every part of each mark is that mark's to press" {
  set_time_limit(10m)
  tab = open_on(:laptop)
  for (kept, thief, _) in thefts() {
    show(tab, kept, thief)
    board = kept.game.board
    for move in kept.game.moves().filter(move => move.crab == thief) {
      cell = (board.after(move) else panic("refused")).crabs[thief].cell
      points: List<Point> = match move.step {
        :pivot(facing) =>
          arrow_corners.map(((out, aside)) => beside(cell, 60 * facing, out, aside: aside))
        :scuttle(_, _) => [30, 150, 270].map(angle => beside(cell, angle, 18.0))
        :steal(victim) => [center(board.crabs[victim].cell)]
        :split | :drop(_) => []
      }

      for point in points { expect move_at(tab, point) == words.order(board, move) }
    }
  }
}

test "wherever a victim stands, its label steals, and covers no size" {
  set_time_limit(5m)
  device = each(Device.all)
  tab = open_on(device)
  for (kept, thief, victim) in thefts() {
    show(tab, kept, thief)
    order = words.order(kept.game.board, Move(thief, :steal(victim)))
    label = tab.bounding_box(css("[aria-label=\"{order}\"] .mark"))
    expect not tab.bounding_boxes(css(".arena .pompom text")).any(size => size.overlaps(label))

    press_at(tab, device, middle_of(label))
    if tab.has_text(css(".caption"), "Tap again") { press_at(tab, device, middle_of(label)) }
    expect commentary(tab)[0].starts_with("{words.name(thief)} steals {words.name(victim)}’s")
  }
}

test "a press on the number of a teammate's anemone selects it, though an arrow is near" {
  device = each(Device.all)
  tab = open_on(device)
  plays: List<Play> = [:rest, :move(Move(4, :scuttle(:left, 1)))]
  show(tab, Saved { setup: :friend(:narrows), plays }.replayed(), 3)
  press_on(tab, device, css("#crab-4 .claw-left text"))
  expect tab.attribute(css("#spot-4"), "aria-pressed") == "true"
  expect tab.is_visible("Indigo has 1 move left")

  press_on(tab, device, css("#spot-3"))
  press_on(tab, device, arrow("southwest"))
  expect commentary(tab)[0] == "Jab pivots to face southwest."
}

test "a press on the selected crab's name makes no move" {
  device = each(Device.all)
  tab = open_on(device)
  press_on(tab, device, css("#crab-0 .name"))
  expect commentary(tab).is_empty()
}
