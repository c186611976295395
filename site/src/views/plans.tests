import test_tabs { BrowserTab, css, wait }
import ../helpers { Device, commentary, middle_of, open_on, press_at }

with test_tabs

test "on a first visit, two presses on one spot follow one plan" {
  device = each(Device.all)
  tab = open_on(device)
  tab.hover("Next move against Baron")
  spot = middle_of(tab.bounding_box("Next move against Baron"))
  press_at(tab, device, spot)
  wait(1s)
  press_at(tab, device, spot)
  expect commentary(tab) == ["Pip scuttles 1 northeast.", "Pip pivots to face northwest."]
}
