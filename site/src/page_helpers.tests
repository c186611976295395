// Ways for a test to open the page, to work it, and to read it back.
import json
import test_tabs { BoundingBox, BrowserTab, css, open_blank_tab, open_tab, wait }
import ./board { CrabId, Move }
import ./bout { Bout }
import ./game { Game }
import ./saved { Saved }
import ./views/geometry { Point }
import ./words

// A laptop is worked with a mouse, and a phone with a finger.
pub table Device | width: Int | height: Int {
  laptop         | 1280       | 800
  phone          | 390        | 844
}

pub const as_coral = "Coral, moving first"
pub const as_indigo = "Indigo, moving second"

pub fn open_on(device: Device) -> BrowserTab {
  tab = open_blank_tab()
  if device == :phone { tab.add_touch_screen() }
  tab.resize(device.width, device.height)
  tab.visit("/")
  tab
}

// A first visit, on which a bout is started with these choices.
pub fn open_bout(choices: [Str]) -> BrowserTab {
  tab = open_tab("/")
  start_bout(tab, choices)
  tab
}

// Opens the New bout dialog, makes these choices in order, and presses its button.
pub fn start_bout(
  tab: BrowserTab,
  choices: [Str],
  button: Str = "Start",
  device: Device = :laptop,
) {
  press(tab, device, "New bout")
  for choice in choices { press(tab, device, css("label", showing: choice)) }
  press(tab, device, button)
}

// A first visit, which is reloaded with this bout as its save.
pub fn resume(kept: Bout) -> BrowserTab {
  tab = open_tab("/")
  load(tab, kept)
  tab
}

pub fn load(tab: BrowserTab, kept: Bout) { load_text(tab, json.encode(Saved.of(kept))) }

pub fn load_text(tab: BrowserTab, save: Str) {
  tab.store(:local, "bout", save)
  tab.reload()
}

pub fn press(tab: BrowserTab, device: Device, target: Str) {
  if device == :phone { tab.tap(target) } else { tab.click(target) }
}

// Clicks or taps a point of the window, whatever is there.
pub fn press_at(tab: BrowserTab, device: Device, point: Point) {
  origin = tab.bounding_box(css("main"))
  if device == :phone {
    tab.finger_down(css("main"), point.x - origin.x, point.y - origin.y)
    tab.finger_up()
  } else {
    tab.point_at(css("main"), point.x - origin.x, point.y - origin.y)
    tab.pointer_down()
    tab.pointer_up()
  }
}

pub fn middle_of(box: BoundingBox) -> Point {
  Point { x: box.x + box.width / 2.0, y: box.y + box.height / 2.0 }
}

// A pressed button is drawn a little smaller, and Chromium keeps it pressed for a moment of real
// time after a tap.
pub fn wait_for_release(tab: BrowserTab) {
  while tab.count(css("button:active")) > 0 { wait(10ms) }
}

// This doesn't use the pointer, which would leave a preview behind.
pub fn select_crab(tab: BrowserTab, id: CrabId) { tab.press_in(css("#spot-{id}"), "enter") }

// Selects a crab, and clicks each of these marks or buttons.
pub fn command(tab: BrowserTab, id: CrabId, orders: [Str]) {
  select_crab(tab, id)
  for order in orders { tab.click(order) }
}

pub fn end_turns(tab: BrowserTab, turns: Int, device: Device = :laptop) {
  for _ in 0..turns { press(tab, device, "End turn") }
}

pub fn follow_hint(tab: BrowserTab) {
  tab.click("Hint")
  tab.press_in(if tab.count(css(".hinted")) == 1 { css(".hinted") } else { "End turn" }, "enter")
}

// The mark or the button that makes a move, if it also matches `filter`.
pub fn control(position: Game, move: Move, filter: Str = "") -> Text {
  held = position.board.crabs[move.crab].claws
  match move.step {
    :split => css(".orders button{filter}", showing: "Split")
    :drop(claw) => css(".orders button{filter}", showing: "Drop {claw.name} {held.size_in(claw)}")
    else => css(".target{filter}[aria-label=\"{words.order(position.board, move)}\"]")
  }
}

pub fn is_red(tab: BrowserTab, mark: Str) -> Bool {
  tab.count(css(".risky[aria-label=\"{mark}\"]")) == 1
}

// The newest play comes first.
pub fn commentary(tab: BrowserTab) -> List<Text> { tab.texts(css(".commentary li")) }

pub fn play_count(tab: BrowserTab) -> Int { commentary(tab).size }

// The prize and the length of each of the selected crab's plans.
pub fn listed_plans(tab: BrowserTab) -> List<Text> {
  (titles, lengths) = (tab.texts(css(".plans b")), tab.texts(css(".follow")))
  List.filled_by(
    titles.size,
    at => "{titles[at].split(' ').list()[..2].join(" ")} in {lengths[at]}",
  )
}

// Waits for the card that ends a bout or a lesson, and gives the words under its title.
pub fn result_card(tab: BrowserTab) -> Text {
  wait(1s)
  tab.texts(css(".result p")).join("")
}

// What the New bout dialog starts on. `prompt` has any warning, and then the button's label.
pub data Offer { rival: Text, side: Text, pool: Text, kind: Text, prompt: List<Text> }

// Opens the dialog, reads it, and cancels it again.
pub fn new_bout_offer(tab: BrowserTab, opener: Str = "New bout") -> Offer {
  tab.click(opener)
  rival = tab.texts(css(".rivals label:has(:checked) b")).join("")

  // Between friends, no side is shown.
  tab.click(css("label", showing: "Champion"))
  offer = Offer {
    rival,
    side: tab.texts(css(".sides label:has(:checked)")).join(""),
    pool: tab.texts(css(".pools label:has(:checked)")).join(""),
    kind: tab.texts(css(".kinds label:has(:checked) b")).join(""),
    prompt: tab.texts(css("dialog .replaces, dialog .primary")),
  }

  tab.click("Cancel")
  offer
}
