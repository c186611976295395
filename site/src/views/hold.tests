import test_tabs { BoundingBox, css, wait }
import ../bout { Bout }
import ../helpers { brawls }
import ../page_helpers {
  Device, commentary, load, middle_of, open_on, play_count, press_at, select_crab, wait_for_release,
}
import ../words

with test_tabs

test "on a first visit, two presses on one spot follow one plan" {
  device = each(Device.all)
  tab = open_on(device)
  tab.hover("Next move against Baron")
  spot = middle_of(tab.bounding_box("Next move against Baron"))
  press_at(tab, device, spot)
  wait(1s)
  press_at(tab, device, spot)
  expect commentary(tab) == ["Pip scuttles 1 northeast.", "Pip pivots to face northwest."]
}

// Plans whose next move would begin a turn and isn't the theft. There's one for each round, and one
// for each way that the move changes the rows above its own and the warnings below.
fn first_moves() -> List<(Bout, Raid)> {
  var rounds = Set<Int>(), changes = Set<(Int, Int, Bool)>(), found = List<(Bout, Raid)>()
  for kept in brawls(6).filter(kept => kept.game.moves_left == 2) {
    game = kept.game
    for id in game.turn.crab_ids() {
      for above, plan in planner.raids(game, id, planner.longest_plan) {
        if plan.approach.is_empty() { continue }
        next = game.after(:move(plan.moves()[0])) else panic("refused")
        then_above =
          planner.raids(next, id, planner.longest_plan).count(other => other.victim < plan.victim)
        has_fewer_warnings =
          planner.threats(next, game.turn).size < planner.threats(game, game.turn).size
        if changes.add((above, then_above, has_fewer_warnings)) or rounds.add(game.round) {
          found.push((kept, plan))
        }
      }
    }
  }

  expect rounds.size >= 12 and changes.has((0, 1, false)) and changes.has((1, 0, false))
  expect changes.has((2, 2, false)) and changes.has((0, 0, true))
  found
}

// A browser rounds its layout to a fraction of a pixel.
fn covers(outer: BoundingBox, inner: BoundingBox) -> Bool {
  outer.x <= inner.x + 0.1
    and outer.y <= inner.y + 0.1
    and outer.x + outer.width >= inner.x + inner.width - 0.1
    and outer.y + outer.height >= inner.y + inner.height - 0.1
}

test "whatever a turn's first move changes, its plan's button covers all that it did" {
  set_time_limit(10m)
  cases = first_moves()

  // The last window is so short that the panel scrolls.
  for (device, height) in [(Device.laptop, 800), (:phone, 844), (:laptop, 500)] {
    tab = open_on(device)
    tab.resize(device.width, height)
    for (kept, plan) in cases {
      load(tab, kept)
      select_crab(tab, plan.thief)
      button = "Next move against {words.name(plan.victim)}"

      // At the very foot, a page that gets shorter has to scroll.
      tab.scroll_by("Rules", 0.0, 2000.0)
      tab.hover(button)
      before = tab.bounding_box(button)
      press_at(tab, device, middle_of(before))
      wait(1s)
      wait_for_release(tab)
      expect play_count(tab) == kept.history.size + 1
      expect covers(tab.bounding_box(button), before)
    }

    tab.close()
  }
}

test "a hold outlasts a look at another crab, but doesn't come back after an undo" {
  tab = open_on(:laptop)
  button = "Next move against Baron"
  before = tab.bounding_box(button)
  tab.click(button)
  for id in [2, 0] { tab.click(css("#spot-{id}")) }
  wait(1s)
  expect covers(tab.bounding_box(button), before)

  for label in ["Undo", "Pivot to face northwest"] { tab.click(label) }
  expect commentary(tab) == ["Pip pivots to face northwest."]
  expect tab.bounding_box(button).y < before.y - 20.0
}
