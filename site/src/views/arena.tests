import test_tabs { BrowserTab, css, wait }
import ../bout { Bout }
import ../helpers { Device, commentary, load, middle_of, open_on, press_at, standoff }

with test_tabs

// Presses the middle of what's drawn there, which needn't be what takes the press.
fn press_on(tab: BrowserTab, device: Device, drawn: Str) {
  press_at(tab, device, middle_of(tab.bounding_box(drawn)))
}

fn arrow(facing: Str) -> Text { css("[aria-label=\"Pivot to face {facing}\"] .mark") }

const steal_label = css(".target text", text: "Steal!")

test "in the standoff, the arrow beside Baron pivots, and his label and his middle steal" {
  tab = open_on(:laptop)
  load(tab, standoff())
  press_on(tab, :laptop, arrow("northeast"))
  expect commentary(tab)[0] == "Pip pivots to face northeast."
  expect tab.texts(css(".score b")) == ["15", "15"]

  for drawn in [steal_label, css("#spot-4")] {
    tab.click("Undo")
    press_on(tab, :laptop, drawn)
    expect commentary(tab)[0] == "Pip steals Baron’s 3 with a bigger 5."
    expect tab.texts(css(".score b")) == ["18", "12"]
  }
}

test "in the standoff, the arrow beside Baron is red, and takes two taps" {
  tab = open_on(:phone)
  load(tab, standoff())
  press_on(tab, :phone, arrow("northeast"))
  expect commentary(tab).size == 4
  expect tab.has_text(css(".caption"), "Baron could steal Pip’s 5 past an empty left claw")
  expect tab.has_text(css(".caption"), "Tap again to do it")
  press_on(tab, :phone, arrow("northeast"))
  expect commentary(tab)[0] == "Pip pivots to face northeast."
}

test "in lesson 7, Duchess's arrow beside Jab pivots her" {
  tab = open_on(:laptop)
  load(tab, Bout(:lesson(:teamwork)))
  tab.click(css("#spot-1"))
  press_on(tab, :laptop, arrow("northwest"))
  expect commentary(tab) == ["Duchess pivots to face northwest."]
  expect tab.texts(css("#crab-3 .pompom")) == ["5", "4"]
}
