import test_tabs { BrowserTab, css, open_tab }
import ./page_helpers/acting { begin_drag, place, play, press_with }
import ./page_helpers/opening { open_device, open_puzzle }
import ./page_helpers/reading { caption, holes_with, score }

with test_tabs

test "choosing a spare peg offers its hooks, and a hook stores a snap" {
  tab = open_puzzle(7)
  expect tab.texts(css(".reading")) == ["12.0 of 17"]
  tab.click("Spare peg E6")
  expect tab.texts(css(".choices button")) == ["Hook red B2–H2", "Pull E6"]
  expect caption(tab) == "E6 is spare. Hook a band over it, or pull it out."
  tab.hover("Hook red B2–H2")
  expect tab.attribute(css(".hook-line"), "d") == "M 790 190 L 490 590 L 190 190"
  expect caption(tab) == "Hook the red band over E6: it stretches to 16.0 of 17."
  tab.click("Hook red B2–H2")
  expect tab.texts(css(".reading")) == ["16.0 of 17"] and score(tab) == ["0/3", "1", "2"]
  expect holes_with(tab, "Bead") == "D4 F4 E5" and tab.count(css(".choices")) == 0
  tab.click("Peg E6")
  expect holes_with(tab, "Bead") == "D3 F3 E4" and score(tab) == ["3/3", "2", "2"]
}

test "a hook can be made from the keyboard, and Escape backs out of one" {
  tab = open_puzzle(7)
  tab.press_in("Spare peg E6", "enter")
  tab.press("escape")
  expect tab.count(css(".choices")) == 0 and score(tab)[1] == "0"
  expect tab.is_focused("Spare peg E6")
  tab.press("space")
  expect score(tab)[1] == "0"
  tab.press("enter")
  expect caption(tab) == "Hooked the red band over E6."
}

test "the keyboard can find out why a hook is refused" {
  tab = open_puzzle(8)
  tab.press_in("Spare peg A7", "right")
  expect caption(tab)
    == "Can’t hook the red band over A7: it would overstretch to 19.8, and its limit is 18."
  expect tab.texts(css(".over .reading")) == ["19.8 of 18"]
    and holes_with(tab, "Refused at") == "A7"
  tab.press("enter")
  tab.press("enter")
  expect score(tab)[1] == "0"
  tab.press("left")
  expect caption(tab).starts_with("A7 is spare")
  tab.press("left")
  tab.focus("Hint")
  expect tab.texts(css(".reading")) == ["12.0 of 18"]
}

test "a spare peg that's in line with a band can't be hooked, and the caption says why" {
  set_time_limit(120s)
  tab = open_tab("/?workshop")
  press_with(tab, "peg", "A5 E5 I5")
  press_with(tab, "band", "A5 E5 A5")
  tab.click("Try it")
  tab.hover("Spare peg I5")
  expect caption(tab) == "I5 is spare, but no band can be hooked over it. You can pull it out."
  tab.press_in("Spare peg I5", "right")
  expect caption(tab) == "Can’t hook the red band over I5: it wouldn’t make a corner there."
}

test "a second press pulls a spare peg" {
  tab = open_puzzle(7)
  tab.click("Spare peg E6")
  tab.click("Spare peg E6")
  expect caption(tab) == "Nothing is left that could move a bead. Undo, or restart."
}

test "undoing a move forgets the peg that was chosen after it" {
  tab = open_puzzle(8)
  tab.click("Spare peg A7")
  tab.click("Spare peg D7")
  expect tab.count(css(".choices")) == 1
  tab.click("Undo")
  expect tab.count(css(".choices")) == 0 and holes_with(tab, "Spare peg") == "A7 D7 F7 I7"
}

test "dragging a band onto a spare peg hooks it" {
  tab = open_puzzle(8)
  begin_drag(tab, "D2", "D7")
  expect tab.texts(css(".reading")) == ["17.8 of 18"] and score(tab)[1] == "0"
  tab.pointer_up()
  expect holes_with(tab, "Peg") == "B2 H2 D7" and score(tab)[1] == "1"
}

test "a drag that would overstretch the band is refused" {
  tab = open_puzzle(8)
  begin_drag(tab, "D2", "A7")
  expect tab.texts(css(".over .reading")) == ["19.8 of 18"]
  tab.pointer_up()
  expect caption(tab)
    == "Can’t hook the red band over A7: it would overstretch to 19.8, and its limit is 18."
  expect holes_with(tab, "Refused at") == "A7" and score(tab)[1] == "0"
  expect tab.texts(css(".reading")) == ["12.0 of 18"]
}

test "a peg that refused a drag shows its snap when it's next pointed at" {
  tab = open_puzzle(1)
  begin_drag(tab, "E6", "E1")
  tab.pointer_up()
  expect caption(tab) == "Can’t hook the red band over E1: that peg already holds a band."
  tab.hover(css("h1"))
  tab.hover("Peg E1")
  expect caption(tab) == "Pull E1: E3 → E4, F4 → F5." and tab.count(css(".swept")) == 1
}

test "a drag past another peg is refused, and that peg is marked" {
  tab = open_puzzle(9)
  begin_drag(tab, "H4", "A4")
  expect caption(tab) == "Can’t hook the green band over A4: the peg at E4 is in the way."
  expect holes_with(tab, "Refused at") == "E4"
}

test "a drag that ends on no peg, or is interrupted, changes nothing" {
  tab = open_puzzle(8)
  at_rest = tab.attribute(css(".band-body"), "d")
  key = each("", "escape", "r")
  begin_drag(tab, "D2", if key.is_empty() { "C5" } else { "D7" })
  expect tab.attribute(css(".band-body"), "d") != at_rest
  expect caption(tab).starts_with("Let go on a brass peg") == key.is_empty()
  if not key.is_empty() { tab.press(key) }
  tab.pointer_up()
  expect tab.attribute(css(".band-body"), "d") == at_rest and score(tab)[1] == "0"
}

test "a finger can drag a band, unless its touch is canceled" {
  tab = open_device("/?puzzle=8", has_touch: true)
  (start, end) = (place("D2"), place("F7"))
  for is_canceled in [true, false] {
    tab.finger_down(css("#board"), start.0, start.1)
    tab.finger_move(css("#board"), end.0, end.1)
    if is_canceled { tab.cancel_touch() } else { tab.finger_up() }
    expect tab.is_visible("Spare peg F7") == is_canceled and tab.count(css(".dragging")) == 0
  }
}

// Three strands of the green band end up between G4 and G6, and two of them run the same way.
fn open_folded_puzzle() -> BrowserTab {
  tab = open_puzzle(7705)
  tab.set_reduced_motion(true)
  play(tab, ["G1", "G4 Hook green E3–I7", "G6 Hook green E3–G4", "I7"])
  play(tab, ["I1 Hook green B4–E3", "E3 Hook green B4–G6", "B4"])
  tab
}

test "a span with several strands is offered once" {
  tab = open_folded_puzzle()
  tab.click("Spare peg E3")
  expect tab.count(css(".choices button", text: "Hook green G4–G6")) == 1
}

test "a span with several strands can be dragged to a peg that it can be hooked over" {
  tab = open_folded_puzzle()
  begin_drag(tab, "G5", "E3")
  tab.pointer_up()
  tab.hover(css("h1"))
  expect caption(tab) == "Hooked the green band over E3."
}
