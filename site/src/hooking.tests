import test_tabs { css }
import ./reading { caption, holes_with, open_puzzle, score }

with test_tabs

test "choosing a spare peg offers its hooks, and a hook stores a snap" {
  tab = open_puzzle(7)
  expect tab.texts(css(".reading")) == ["12.0 of 17"]
  tab.click("Spare peg E6")
  expect tab.texts(css(".choices button")) == ["Hook red B2–H2", "Pull E6"]
  expect caption(tab) == "E6 is spare. Hook a band over it, or pull it out."
  tab.hover("Hook red B2–H2")
  expect tab.attribute(css(".hook-line"), "d") == "M 790 190 L 490 590 L 190 190"
  expect caption(tab) == "Hook the red band over E6: it stretches to 16.0 of 17."
  tab.click("Hook red B2–H2")
  expect tab.texts(css(".reading")) == ["16.0 of 17"] and score(tab) == ["0/3", "1", "2"]
  expect holes_with(tab, "Bead") == "D4 F4 E5" and tab.count(css(".choices")) == 0
  tab.click("Peg E6")
  expect holes_with(tab, "Bead") == "D3 F3 E4" and score(tab) == ["3/3", "2", "2"]
}

test "a hook can be made from the keyboard, and Escape backs out of one" {
  tab = open_puzzle(7)
  tab.press_in("Spare peg E6", "enter")
  tab.press("escape")
  expect tab.count(css(".choices")) == 0 and score(tab)[1] == "0"
  tab.press_in("Spare peg E6", "space")
  expect score(tab)[1] == "0"
  tab.press("enter")
  expect caption(tab) == "Hooked the red band over E6."
}

test "a second press pulls a spare peg" {
  tab = open_puzzle(7)
  tab.click("Spare peg E6")
  tab.click("Spare peg E6")
  expect caption(tab) == "Nothing is left that could move a bead. Undo, or restart."
}

test "undoing a move forgets the peg that was chosen after it" {
  tab = open_puzzle(8)
  tab.click("Spare peg A7")
  tab.click("Spare peg D7")
  expect tab.count(css(".choices")) == 1
  tab.click("Undo")
  expect tab.count(css(".choices")) == 0 and holes_with(tab, "Spare peg") == "A7 D7 F7 I7"
}
