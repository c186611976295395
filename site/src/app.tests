// The page as a whole. README.md says where each subject's tests are.
import test_tabs { css, open_blank_tab, open_tab, wait }
import ./page_helpers { Device, commentary, open_on, press, start_bout }

with test_tabs

test "a phone fits the page, plays by touch, and scrolls back up for a lesson" {
  tab = open_blank_tab()
  tab.add_touch_screen()
  tab.resize(360, 640)
  tab.visit("/")
  expect not tab.overflows_horizontally(css("html"))
  tab.tap("Pivot to face south")
  expect tab.is_visible("Coral has 1 move left") and tab.count(css(".preview")) == 0
  tab.tap("Lessons")
  expect tab.bounding_box(css("h1")).y > 0.0
}

test "no run of random presses breaks the page" {
  set_time_limit(5m)
  tab = open_tab("/")
  tab.run_random_steps(150)
  expect tab.count(css("h1")) == 1
}

test "README.md's example goes from a first visit to a theft" {
  device = each(Device.all)
  tab = open_on(device)
  start_bout(tab, ["A friend"], device: device)
  expect tab.attribute(css("#spot-0"), "aria-pressed") == "true"
  for (target, told) in [
    ("Pivot to face northwest", "Pip pivots to face northwest."),
    ("Scuttle 2 northeast", "Pip scuttles 2 northeast."),
    ("End turn", "Indigo ends its turn."),
    ("Scuttle 1 northeast", "Pip scuttles 1 northeast."),
    (css(".target text", text: "Steal!"), "Pip steals Baron’s 3 with a bigger 5."),
  ] {
    wait(1s)
    press(tab, device, target)
    expect commentary(tab)[0] == told
  }

  expect tab.texts(css(".score b")) == ["18", "12"]
}
