// Double clicks and double taps, on buttons that leave something else in their place.
import test_tabs { BrowserTab, css, wait }
import ./reading { build_triangle, holes_with, play, press_with, readiness, readings }

with test_tabs

test "a double click on Put the cups here, or on Go back, changes no limit" {
  set_time_limit(120s)
  tab = build_triangle()
  tab.resize(1280, 800)
  tab.click("Try it")
  play(tab, ["E1"])
  tab.double_click("Put the cups here")
  expect holes_with(tab, "Cup") == "E4" and readings(tab) == ["20.9 of 22"]
  expect readiness(tab) == "Ready to share."

  press_with(tab, "band", "A6 I6 A6")
  tab.click("Try it")
  button = tab.bounding_box("Go back")
  tab.double_click("Go back")
  expect readings(tab) == ["20.9 of 22", "16.0 of 17"]

  // The pointer hasn't moved.
  wait(1s)
  slider = tab.bounding_box("Limit of the green band")
  (x, y) = (button.x + button.width / 2.0, button.y + button.height / 2.0)
  tab.point_at("Limit of the green band", x - slider.x, y - slider.y)
  tab.pointer_down()
  tab.pointer_up()
  expect readings(tab) == ["20.9 of 22", "16.0 of 20"]
}
