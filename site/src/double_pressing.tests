// Double clicks and double taps, on buttons that leave something else in their place.
import test_tabs { BoundingBox, BrowserTab, css, open_blank_tab, wait }
import ./page_helpers/acting { build_triangle, play, press_with }
import ./page_helpers/opening { code_of, draft_key, load_draft, open_device, open_puzzle }
import ./page_helpers/reading { caption, holes_with, readiness, readings }
import ./puzzles/catalog

with test_tabs

test "a double click on Put the cups here, or on Go back, changes no limit" {
  set_time_limit(120s)
  tab = build_triangle()
  tab.resize(1280, 800)
  tab.click("Try it")
  play(tab, ["E1"])
  tab.double_click("Put the cups here")
  expect holes_with(tab, "Cup") == "E4" and readings(tab) == ["20.9 of 22"]
  expect readiness(tab) == "Ready to share."

  press_with(tab, "band", "A6 I6 A6")
  tab.click("Try it")
  button = tab.bounding_box("Go back")
  tab.double_click("Go back")
  expect readings(tab) == ["20.9 of 22", "16.0 of 17"]

  // The pointer hasn't moved.
  wait(1s)
  slider = tab.bounding_box("Limit of the green band")
  (x, y) = (button.x + button.width / 2.0, button.y + button.height / 2.0)
  tab.point_at("Limit of the green band", x - slider.x, y - slider.y)
  tab.pointer_down()
  tab.pointer_up()
  expect readings(tab) == ["20.9 of 22", "16.0 of 20"]
}

// Opens a copy of puzzle 15, which has four bands, and then presses these keys and pegs.
fn start_afresh(tab: BrowserTab, steps: Str) {
  load_draft(tab, code_of(catalog.numbered(15).board))
  for step in steps.words() {
    if step.size == 1 { tab.press(step) } else { tab.press_in(css("#peg-{step}"), "enter") }
  }
}

// The point is in the window, so it's whatever is there at the time that's pressed.
fn press_at(tab: BrowserTab, x: F64, y: F64, is_finger: Bool, is_double: Bool) {
  for _ in 0..=Int(is_double and is_finger) {
    top = css(if tab.is_visible(css("dialog")) { "dialog" } else { "html" })
    box = tab.bounding_box(top)
    if is_finger {
      tab.finger_down(top, x - box.x, y - box.y)
      tab.finger_up()
    } else {
      tab.point_at(top, x - box.x, y - box.y)
      if is_double { return tab.double_click(top) }
      tab.pointer_down()
      tab.pointer_up()
    }
  }
}

// All that the page shows, what it has saved, and whether keys would go to a field.
fn outcome(tab: BrowserTab) -> (Text, Text?, Int) {
  (tab.screen(), tab.stored(:local, draft_key), tab.count(css("input:focus")))
}

fn middle_of_both(a: BoundingBox, b: BoundingBox) -> (F64, F64) {
  (
    (max(a.x, b.x) + min(a.x + a.width, b.x + b.width)) / 2.0,
    (max(a.y, b.y) + min(a.y + a.height, b.y + b.height)) / 2.0,
  )
}

test "a double press on a button does what one does, whatever control appears in its place" {
  set_time_limit(240s)
  (steps, buttons) = each(
    ("", ".limit button, .afresh button"),
    ("t C1", "aside button:enabled"),
    ("p", "dialog header button, .beyond button"),
  )

  is_finger = each(false, true)
  tab = open_device("/?workshop", has_touch: is_finger)
  tab.set_reduced_motion(true)
  start_afresh(tab, steps)
  for button in tab.bounding_boxes(css(buttons)) {
    start_afresh(tab, steps)
    (x, y) = middle_of_both(button, button)
    press_at(tab, x, y, is_finger, false)
    after_one = outcome(tab)

    // A field acts on the press, and the other controls on the click.
    in_its_place = ["input", "button, [role=button]"].filter_map(kind => {
      if not tab.is_visible(css(kind)) { return none }
      tab.bounding_boxes(css(kind)).first_where(box => box.overlaps(button))
    })

    for control in in_its_place {
      start_afresh(tab, steps)
      (over_x, over_y) = middle_of_both(button, control)
      press_at(tab, over_x, over_y, is_finger, true)
      expect outcome(tab) == after_one
    }
  }
}

test "a slider beside a button, or a key, can be used straight after that button" {
  set_time_limit(120s)
  tab = open_blank_tab()
  start_afresh(tab, "t")
  tab.click("Go back")
  tab.click("Limit of the orange band")
  expect caption(tab).starts_with("The orange band can stretch to")
  tab.press_in("Remove the red band", "enter")
  expect readings(tab).size == 3 and tab.is_focused("Remove the red band")
}

test "a second press on a puzzle's tile doesn't pick up the band that appears in its place" {
  set_time_limit(120s)
  tab = open_puzzle(1)
  tab.resize(1280, 800)
  tab.click("Puzzles")
  tab.point_at(css(".tile", text: "2. Arrowhead"), 70.0, 100.0)
  tab.pointer_down()
  tab.pointer_up()
  wait(100ms)
  tab.pointer_down()
  expect tab.address() == "/?puzzle=2" and tab.count(css(".handle:hover")) == 1
  expect tab.count(css(".dragging")) == 0 and caption(tab).starts_with("Point at a peg")
  tab.pointer_up()

  // The pointer hasn't moved.
  wait(1s)
  tab.pointer_down()
  expect caption(tab) == "Let go on a brass peg to hook the band over it."
}
