// The page as a whole. README.md says where each subject's tests are.
import test_tabs { css, open_blank_tab, open_tab }

with test_tabs

test "a phone fits the page, plays by touch, and scrolls back up for a lesson" {
  tab = open_blank_tab()
  tab.add_touch_screen()
  tab.resize(360, 640)
  tab.visit("/")
  expect not tab.overflows_horizontally(css("html"))
  tab.tap("Pivot to face south")
  expect tab.is_visible("Coral has 1 move left") and tab.count(css(".preview")) == 0
  tab.tap("Lessons")
  expect tab.bounding_box(css("h1")).y > 0.0
}

test "no run of random presses breaks the page" {
  set_time_limit(5m)
  tab = open_tab("/")
  tab.run_random_steps(150)
  expect tab.count(css("h1")) == 1
}
