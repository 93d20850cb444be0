// Which band a drag takes.
import test_tabs { BrowserTab, css, open_blank_tab }
import ./drawing/point { Point, center }
import ./drawing/tracing { nearest_on, traced }
import ./reading { caption, place, play, readings, score }
import ./rules/helpers { at }

with test_tabs

const red = 0
const green = 1

// A finger is on a phone's screen.
fn open_for(address: Str, is_finger: Bool) -> BrowserTab {
  tab = open_blank_tab()
  if is_finger {
    tab.add_touch_screen()
    tab.resize(390, 800)
  }

  tab.set_reduced_motion(true)
  tab.visit(address)
  tab
}

fn path_of(tab: BrowserTab, band: Int) -> Text {
  tab.attribute(css("#board .band-{band} .band-body"), "d") else panic("a band has a path")
}

// Presses on the band as it's drawn, halfway between two pegs, and drags it onto a third.
fn drag(tab: BrowserTab, band: Int, from: Str, to: Str, onto: Str, is_finger: Bool) {
  start = nearest_on(traced(path_of(tab, band)), center(at(from)).toward(center(at(to)), 0.5))
  (x, y) = place(onto)
  if is_finger {
    tab.finger_down(css("#board"), start.x, start.y)
    tab.finger_move(css("#board"), x, y)
    tab.finger_up()
  } else {
    tab.point_at(css("#board"), start.x, start.y)
    tab.pointer_down()
    tab.point_at(css("#board"), x, y)
    tab.pointer_up()
  }
}

test "of two bands that share a span, a drag hooks the one that it began on" {
  set_time_limit(120s)
  is_finger = each(false, true)
  tab = open_for("/?puzzle=82", is_finger)
  play(tab, ["E4", "I5"])
  drag(tab, red, "F1", "G5", "H2", is_finger)
  expect readings(tab) == ["15.4 of 18", "17.5 of 20"]
  tab.click("Undo")
  drag(tab, green, "F1", "G5", "H2", is_finger)
  expect readings(tab) == ["14.1 of 18", "18.8 of 20"]
}

test "a drag isn't refused for what would happen to the band beside it" {
  set_time_limit(120s)
  is_finger = each(false, true)
  tab = open_for("/?puzzle=247", is_finger)
  play(tab, ["A1"])
  drag(tab, red, "F6", "H2", "F2", is_finger)
  expect readings(tab)[red] == "11.3 of 21" and score(tab)[1] == "2"
  tab.click("Undo")
  drag(tab, green, "F6", "H2", "F2", is_finger)
  expect caption(tab)
    == "Can’t hook the green band over F2: it would overstretch to 18.3, and its limit is 18."
  expect score(tab)[1] == "1"
}
