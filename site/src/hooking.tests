// Hooking a band by a spare peg's buttons and keys. Drags are in dragging.tests.
import test_tabs { css, open_tab }
import ./page_helpers/acting { fold_green_band, press_with }
import ./page_helpers/opening { open_puzzle }
import ./page_helpers/reading { caption, holes_with, score }

with test_tabs

test "choosing a spare peg offers its hooks, and a hook stores a snap" {
  tab = open_puzzle(7)
  expect tab.texts(css(".reading")) == ["12.0 of 17"]
  tab.click("Spare peg E6")
  expect tab.texts(css(".choices button")) == ["Hook red B2–H2", "Pull E6"]
  expect caption(tab) == "E6 is spare. Hook a band over it, or pull it out."
  tab.hover("Hook red B2–H2")
  expect tab.attribute(css(".hook-line"), "d") == "M 790 190 L 490 590 L 190 190"
  expect caption(tab) == "Hook the red band over E6: it stretches to 16.0 of 17."
  tab.click("Hook red B2–H2")
  expect tab.texts(css(".reading")) == ["16.0 of 17"] and score(tab) == ["0/3", "1", "2"]
  expect holes_with(tab, "Bead") == "D4 F4 E5" and tab.count(css(".choices")) == 0
  tab.click("Peg E6")
  expect holes_with(tab, "Bead") == "D3 F3 E4" and score(tab) == ["3/3", "2", "2"]
}

test "a hook can be made from the keyboard, and Escape backs out of one" {
  tab = open_puzzle(7)
  tab.press_in("Spare peg E6", "enter")
  tab.press("escape")
  expect tab.count(css(".choices")) == 0 and score(tab)[1] == "0"
  expect tab.is_focused("Spare peg E6")
  tab.press("space")
  expect score(tab)[1] == "0"
  tab.press("enter")
  expect caption(tab) == "Hooked the red band over E6."
}

test "the keyboard can find out why a hook is refused" {
  tab = open_puzzle(8)
  tab.press_in("Spare peg A7", "right")
  expect caption(tab)
    == "Can’t hook the red band over A7: it would overstretch to 19.8, and its limit is 18."
  expect tab.texts(css(".over .reading")) == ["19.8 of 18"]
    and holes_with(tab, "Refused at") == "A7"
  tab.press("enter")
  tab.press("enter")
  expect score(tab)[1] == "0"
  tab.press("left")
  expect caption(tab).starts_with("A7 is spare")
  tab.press("left")
  tab.focus("Hint")
  expect tab.texts(css(".reading")) == ["12.0 of 18"]
}

test "a spare peg that's in line with a band can't be hooked, and the caption says why" {
  set_time_limit(120s)
  tab = open_tab("/?workshop")
  press_with(tab, "peg", "A5 E5 I5")
  press_with(tab, "band", "A5 E5 A5")
  tab.click("Try it")
  tab.hover("Spare peg I5")
  expect caption(tab) == "I5 is spare, but no band can be hooked over it. You can pull it out."
  tab.press_in("Spare peg I5", "right")
  expect caption(tab) == "Can’t hook the red band over I5: it wouldn’t make a corner there."
}

test "a second press pulls a spare peg" {
  tab = open_puzzle(7)
  tab.click("Spare peg E6")
  tab.click("Spare peg E6")
  expect caption(tab) == "Nothing is left that could move a bead. Undo, or restart."
}

test "undoing a move forgets the peg that was chosen after it" {
  tab = open_puzzle(8)
  tab.click("Spare peg A7")
  tab.click("Spare peg D7")
  expect tab.count(css(".choices")) == 1
  tab.click("Undo")
  expect tab.count(css(".choices")) == 0 and holes_with(tab, "Spare peg") == "A7 D7 F7 I7"
}

test "a span with several strands is offered once" {
  tab = fold_green_band()
  tab.click("Spare peg E3")
  expect tab.count(css(".choices button", text: "Hook green G4–G6")) == 1
}
