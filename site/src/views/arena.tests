import test_tabs { BoundingBox, BrowserTab, css, open_tab }
import ../board { Move }
import ../bout { Bout }
import ../crab { facings }
import ../game { Play }
import ../helpers { bout_after, brawls, pip_beside_baron }
import ../hex { Cell }
import ../page_helpers {
  Device, commentary, load, middle_of, open_bout, open_on, play_count, press_at, select_crab,
}
import ./geometry { Point, polar }

with test_tabs

test "the pool starts full" {
  tab = open_tab("/")
  expect tab.count(css(".cell.wet")) == 37
  expect tab.count(css(".rock")) == 2
}

test "a crab is drawn where it stands, with a guard on each side that holds an anemone" {
  tab = open_tab("/")
  expect tab.attribute(css("#crab-3 .boxer"), "style") == "transform: translate(200px, -173.2px);"
  expect tab.attribute(css("#crab-3 .turned"), "style") == "transform: rotate(180deg);"
  expect tab.texts(css("#crab-3 .claw-right")) == ["5"]
  expect (tab.count(css("#crab-3 .guard.left")), tab.count(css("#crab-3 .guard.right"))) == (0, 1)
}

test "anemones, guards and marks are drawn on the side that their names say" {
  tab = open_tab("/")
  spot = tab.bounding_box(css("#spot-1"))
  middle = spot.x + spot.width / 2.0
  expect tab.bounding_box(css("#crab-1 .claw-right text")).x > middle
  expect tab.bounding_box(css("#crab-1 .guard.right")).x
    > tab.bounding_box(css("#crab-1 .guard.left")).x

  tab.click(css("#spot-1"))
  northeast = tab.bounding_box("Pivot to face northeast")
  expect northeast.x > middle and northeast.y < tab.bounding_box("Pivot to face southeast").y
  expect tab.bounding_box("Scuttle 1 east").x > middle
}

test "regrowth is called out, and shows on the anemones" {
  tab = open_bout(["A friend"])
  for label in ["Split", "End turn", "End turn", "End turn"] { tab.click(label) }
  expect tab.texts(css(".callout")) == ["+2"]
  expect tab.texts(css("#crab-0 .pompom")) == ["3", "4"]
}

test "on a phone, each crab's name is at least 10 pixels high" {
  // A line of text is about a sixth taller than its letters.
  names = open_on(:phone).bounding_boxes(css(".arena .name"))
  expect names.size == 6 and names.all(name => name.height >= 11.7)
}

// Presses the middle of what's drawn there, which needn't be what takes the press.
fn press_on(tab: BrowserTab, device: Device, drawn: Str) {
  press_at(tab, device, middle_of(tab.bounding_box(drawn)))
}

fn arrow(facing: Str) -> Text { css("[aria-label=\"Pivot to face {facing}\"] .mark") }

const steal_label = css(".target text", text: "Steal!")

test "when Pip can rob Baron, the arrow beside Baron pivots, and his label and his middle steal" {
  tab = open_on(:laptop)
  load(tab, pip_beside_baron())
  press_on(tab, :laptop, arrow("northeast"))
  expect commentary(tab)[0] == "Pip pivots to face northeast."
  expect tab.texts(css(".score b")) == ["15", "15"]

  for drawn in [steal_label, css("#spot-4")] {
    tab.click("Undo")
    press_on(tab, :laptop, drawn)
    expect commentary(tab)[0] == "Pip steals Baron’s 3 with a bigger 5."
    expect tab.texts(css(".score b")) == ["18", "12"]
  }
}

test "when Pip can rob Baron, the arrow beside Baron is red, and takes two taps" {
  tab = open_on(:phone)
  load(tab, pip_beside_baron())
  press_on(tab, :phone, arrow("northeast"))
  expect play_count(tab) == 4
  expect tab.has_text(css(".caption"), "Baron could steal Pip’s 5 past an empty left claw")
  expect tab.has_text(css(".caption"), "Tap again to do it")
  press_on(tab, :phone, arrow("northeast"))
  expect commentary(tab)[0] == "Pip pivots to face northeast."
}

test "in lesson 7, Duchess's arrow beside Jab pivots her" {
  tab = open_on(:laptop)
  load(tab, Bout(:lesson(:teamwork)))
  tab.click(css("#spot-1"))
  press_on(tab, :laptop, arrow("northwest"))
  expect commentary(tab) == ["Duchess pivots to face northwest."]
  expect tab.texts(css("#crab-3 .pompom")) == ["5", "4"]
}

fn load_and_select(tab: BrowserTab, kept: Bout, id: CrabId) {
  load(tab, kept)
  select_crab(tab, id)
}

// A point that's `out` from a cell's middle at this angle, and then `aside` to the right.
fn beside(cell: Cell, angle: Int, out: F64, aside: F64 = 0.0) -> Point {
  parts = [center(cell), polar(F64(angle), out), polar(F64(angle + 90), aside)]
  Point { x: parts.sum(part => part.x), y: parts.sum(part => part.y) }
}

// The move that the pointer is on at this point of the picture, or "" if there's none.
fn move_at(tab: BrowserTab, point: Point) -> Text {
  tab.point_at(css(".arena > svg"), point.x, point.y)
  if tab.count(css(".preview")) == 0 { "" } else { tab.texts(css(".caption"))[0].cut('.').0 }
}

// Just inside an arrow's tip, its barbs and the corners of its tail.
const arrow_corners = [(84.0, 0.0), (72.0, -9.5), (72.0, 9.5), (59.0, -4.0), (59.0, 4.0)]

// A theft that's on offer in each direction, from a victim that faces each way.
fn thefts() -> List<(Bout, CrabId, CrabId)> {
  var seen = Set<(Int?, Int)>(), found = List<(Bout, CrabId, CrabId)>()
  for kept in brawls(150) {
    for move in kept.game.moves() {
      :steal(id) = move.step else continue
      (thief, victim) = (kept.game.board.crabs[move.crab], kept.game.board.crabs[id])
      if seen.add((thief.cell.direction_to(victim.cell), victim.facing)) {
        found.push((kept, move.crab, id))
      }
    }
  }

  expect found.size == 36
  found
}

test "wherever a victim stands, every part of each mark is that mark's to press" {
  set_time_limit(10m)
  tab = open_on(:laptop)
  for (kept, thief, _) in thefts() {
    load_and_select(tab, kept, thief)
    board = kept.game.board
    for move in kept.game.moves().filter(move => move.crab == thief) {
      cell = (board.after(move) else panic("refused")).crabs[thief].cell
      points: List<Point> = match move.step {
        :pivot(facing) =>
          arrow_corners.map(((out, aside)) => beside(cell, 60 * facing, out, aside: aside))
        :scuttle(_, _) => [30, 150, 270].map(angle => beside(cell, angle, 18.0))
        :steal(victim) => [center(board.crabs[victim].cell)]
        :split | :drop(_) => []
      }

      for point in points { expect move_at(tab, point) == words.order(board, move) }
    }
  }
}

test "wherever a victim stands, its label steals, and covers no size" {
  set_time_limit(5m)
  device = each(Device.all)
  tab = open_on(device)
  for (kept, thief, victim) in thefts() {
    load_and_select(tab, kept, thief)
    order = words.order(kept.game.board, Move(thief, :steal(victim)))
    label = tab.bounding_box(css("[aria-label=\"{order}\"] .mark"))
    expect not tab.bounding_boxes(css(".arena .pompom text")).any(size => size.overlaps(label))

    press_at(tab, device, middle_of(label))
    if tab.has_text(css(".caption"), "Tap again") { press_at(tab, device, middle_of(label)) }
    expect commentary(tab)[0].starts_with("{words.name(thief)} steals {words.name(victim)}’s")
  }
}

test "a press on the number of a teammate's anemone selects it, though an arrow is near" {
  device = each(Device.all)
  tab = open_on(device)
  plays: List<Play> = [:rest, :move(Move(4, :scuttle(:left, 1)))]
  load_and_select(tab, bout_after(:friend(:narrows, :finish), plays), 3)
  press_on(tab, device, css("#crab-4 .claw-left text"))
  expect tab.attribute(css("#spot-4"), "aria-pressed") == "true"
  expect tab.is_visible("Indigo has 1 move left")

  press_on(tab, device, css("#spot-3"))
  press_on(tab, device, arrow("southwest"))
  expect commentary(tab)[0] == "Jab pivots to face southwest."
}

test "a press on the selected crab's name makes no move" {
  device = each(Device.all)
  tab = open_on(device)
  press_on(tab, device, css("#crab-0 .name"))
  expect commentary(tab).is_empty()
}

// A crab to move and its neighbor, in each direction and facing each way.
fn neighbors(are_teammates: Bool) -> List<(Bout, CrabId, CrabId)> {
  var seen = Set<(Int, Int)>(), found = List<(Bout, CrabId, CrabId)>()
  for kept in brawls(150) {
    (crabs, side) = (kept.game.board.crabs, kept.game.turn)
    for id in side.crab_ids() {
      for other in (if are_teammates { side } else { side.rival() }).crab_ids() {
        direction = crabs[id].cell.direction_to(crabs[other].cell) else continue
        if crabs[id].is_out() or not crabs[other].claws.are_full() { continue }
        if seen.add((direction, crabs[other].facing)) { found.push((kept, id, other)) }
      }
    }
  }

  expect found.size == 36
  found
}

// Points of the window on a crab: round the heart of each anemone, and along its name.
fn points_on(tab: BrowserTab, id: CrabId) -> List<Point> {
  hearts = tab.bounding_boxes(css("#crab-{id} .pompom circle"))
  name = tab.bounding_box(css("#crab-{id} .name"))
  hearts.flat_map(heart => [(0.1, 0.3), (0.9, 0.3), (0.5, 0.95)].map(at => within(heart, at)))
    + [(0.15, 0.5), (0.85, 0.5)].map(at => within(name, at))
}

fn within(box: BoundingBox, at: (F64, F64)) -> Point {
  Point { x: box.x + at.0 * box.width, y: box.y + at.1 * box.height }
}

// Whether a point of the window is on or right beside an arrow of the crab in this cell.
fn is_by_arrow(cell: BoundingBox, point: Point) -> Bool {
  (middle, scale) = (middle_of(cell), cell.height / 106.0)
  (x, y) = ((point.x - middle.x) / scale, (point.y - middle.y) / scale)
  facings.any(facing => {
    ahead = polar(60.0 * F64(facing), 1.0)
    (out, aside) = (x * ahead.x + y * ahead.y, (x * ahead.y - y * ahead.x).abs())
    55.0 < out < 89.0 and aside < if out < 68.0 { 8.0 } else { 14.0 }
  })
}

test "wherever a neighbor stands, a press on it selects it, robs it or does nothing" {
  set_time_limit(10m)
  tab = open_on(:laptop)
  are_teammates = each(true, false)
  for (kept, id, other) in neighbors(are_teammates) {
    load_and_select(tab, kept, id)
    cell = tab.bounding_box(css("#spot-{id}"))

    // Names can lie over other crabs, so only a teammate's anemones are sure to select it.
    for at, point in points_on(tab, other) {
      if is_by_arrow(cell, point) { continue }
      press_at(tab, :laptop, point)
      made = commentary(tab).reversed()[kept.history.size..].join(" ")
      expect made == "" or made.starts_with("{words.name(id)} steals")
      if made != "" { tab.press("u") }
      if are_teammates and at < 6 {
        expect tab.attribute(css("#spot-{other}"), "aria-pressed") == "true"
      }

      select_crab(tab, id)
    }
  }
}

test "over bare water and sand, an arrow can be pressed from well to each side and past its tip" {
  set_time_limit(2m)
  tab = open_on(:laptop)
  kept = Bout(:friend(:narrows, :finish))
  load_and_select(tab, kept, 0)
  for facing in facings[1..] {
    for (out, aside) in [(98.0, 0.0), (64.0, -17.0), (64.0, 17.0)] {
      expect move_at(tab, beside(kept.game.board.crabs[0].cell, 60 * facing, out, aside: aside))
        == words.order(kept.game.board, Move(0, :pivot(facing)))
    }
  }
}

// Puts the mouse's button down at one point of the picture, and lets it go at another.
fn slip(tab: BrowserTab, from: Point, to: Point) {
  tab.point_at(css(".arena > svg"), from.x, from.y)
  tab.pointer_down()
  tab.point_at(css(".arena > svg"), to.x, to.y)
  tab.pointer_up()
}

test "a press counts if it slips between parts of one mark or crab, but not onto another" {
  tab = open_on(:laptop)
  (pip, duchess) = (Cell(-3, 2), Cell(-1, 2))
  (on_arrow, by_arrow) = (beside(pip, 180, 75.0), beside(pip, 180, 75.0, aside: 15.0))
  for elsewhere in [beside(pip, 120, 75.0), beside(pip, 180, 120.0), center(pip)] {
    slip(tab, on_arrow, elsewhere)
    slip(tab, elsewhere, on_arrow)
  }

  expect commentary(tab).is_empty()
  for (from, to) in [(on_arrow, by_arrow), (by_arrow, on_arrow)] {
    slip(tab, from, to)
    expect commentary(tab) == ["Pip pivots to face south."]
    tab.click("Undo")
  }

  slip(tab, center(duchess), beside(duchess, 50, 32.0))
  expect tab.attribute(css("#spot-1"), "aria-pressed") == "true"
}
