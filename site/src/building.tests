// Building a draft in the Workshop.
import test_tabs { css, open_tab }
import ./page_helpers/acting { build_triangle, choose_tile, press_with }
import ./page_helpers/opening { open_device, open_puzzle }
import ./page_helpers/reading { caption, draft_shown, holes_with, readings, score }

with test_tabs

const red_limit = "Limit of the red band"

test "a band shows its length, and the limits that it can be set to" {
  set_time_limit(120s)
  tab = build_triangle()
  expect draft_shown(tab) == ["E1 A6 I6", "", "E3", "", "20.9 of 22", ""]
  expect tab.attribute(red_limit, "min") == "21" and tab.attribute(red_limit, "max") == "41"
  tab.type(red_limit, "41")
  expect readings(tab) == ["20.9 of 41"]
}

test "each tool counts what it has placed, and its key chooses it" {
  set_time_limit(120s)
  tab = build_triangle()
  expect tab.texts(css(".tools small")) == ["3/16", "1/6", "0/6", "1/4"]
  for (key, label, instruction) in [
    ("1", "Pegs", "Press a hole to place a peg"),
    ("2", "Beads", "Press a hole to place a bead"),
    ("3", "Cups", "Press a hole to place a cup"),
    ("4", "Bands", "Press pegs in order"),
  ] {
    tab.press(key)
    expect tab.has_text(css(".tools [aria-pressed=true]"), label)
    expect caption(tab).starts_with(instruction)
  }
}

test "a refused edit says why, marks where, and changes nothing" {
  set_time_limit(120s)
  tab = build_triangle()
  before = draft_shown(tab)
  for (tool, hole, reason) in [
    ("peg", "E6", "Can’t place a peg at E6: the red band runs over it."),
    ("bead", "E1", "Can’t place a bead at E1: a peg is there."),
    ("peg", "E3", "Can’t place a peg at E3: a bead is there."),
    ("peg", "I6", "Can’t remove the peg at I6: it holds the red band."),
    ("band", "B2", "Can’t string that band: there’s no peg at B2."),
  ] {
    press_with(tab, tool, hole)
    expect caption(tab) == reason
      and holes_with(tab, "Refused at") == hole
      and draft_shown(tab) == before
  }

  tab.click("Undo")
  expect holes_with(tab, "Bead") == "" and holes_with(tab, "Refused at") == ""
}

test "a band that would run over a peg is refused, and can be taken round it" {
  tab = open_tab("/?workshop")
  press_with(tab, "peg", "A6 E1 I6 E6")
  press_with(tab, "band", "A6 E1 I6")
  tab.click("Close the loop")
  expect caption(tab) == "Can’t string that band: it would run over the peg at E6."
  expect holes_with(tab, "Refused at") == "E6" and readings(tab) == []
  tab.click(css("#hole-E1"))
  expect caption(tab) == "Can’t string that band: it already goes round E1."
  for hole in ["E6", "A6"] { tab.click(css("#hole-{hole}")) }
  expect caption(tab) == "Strung the red band round A6, E1, I6, E6."
  expect readings(tab) == ["20.9 of 22"] and holes_with(tab, "Peg") == "E1 A6 E6 I6"
}

test "a band that's half strung loses one peg to Undo or a second press, and all to Escape" {
  tab = open_tab("/?workshop")
  press_with(tab, "peg", "A1 B3 C1")
  press_with(tab, "band", "A1 B3 C1 C1")
  tab.click("Mute")
  expect caption(tab) == "Stringing A1, B3. Press the next peg, or A1 to close the loop."
  tab.click("Undo")
  expect caption(tab) == "Stringing A1. Press the next peg." and tab.is_disabled("Close the loop")
  tab.press("escape")
  expect tab.count(css(".route")) == 0 and holes_with(tab, "Spare peg") == "A1 C1 B3"
}

test "a fifth band, or a seventh cup, is refused" {
  tab = open_tab("/?workshop")
  press_with(tab, "peg", "A1 B1")
  press_with(tab, "band", "A1 B1 A1 A1 B1 A1 A1 B1 A1 A1 B1 A1 A1")
  expect caption(tab) == "Can’t string that band: a board can have at most 4 bands."
  press_with(tab, "cup", "A1 A2 A3 A4 A5 A6 A7")
  expect caption(tab) == "Can’t place a cup at A7: a board can have at most 6 cups."
  expect holes_with(tab, "Refused at") == "A7" and readings(tab).size == 4
}

test "every kind of edit can be undone and redone, and the draft survives a reload" {
  set_time_limit(120s)
  tab = build_triangle()
  var states: List<List<Text>> = [draft_shown(tab)]
  for step in 0..7 {
    match step {
      0 => press_with(tab, "cup", "E1")
      1 => tab.type(red_limit, "30")
      2 => for typed in ["D", "Dr", "Drop"] { tab.type("Title", typed) }
      3 => tab.click("Remove the red band")
      4 => press_with(tab, "peg", "E1")
      5 => tab.click("Empty board")
      else => tab.click("Copy puzzle 1")
    }

    expect not states.has(draft_shown(tab))
    states.push(draft_shown(tab))
  }

  for state in states.reversed()[1..] {
    tab.click("Undo")
    expect draft_shown(tab) == state
  }

  for state in states[1..4] {
    tab.click("Redo")
    expect draft_shown(tab) == state
  }

  tab.reload()
  expect draft_shown(tab) == ["E1 A6 I6", "", "E3", "E1", "20.9 of 30", "Drop"]
}

test "a copy is of the open puzzle's starting board, and that game still waits" {
  set_time_limit(120s)
  tab = open_puzzle(1)
  tab.click("Peg E1")
  tab.click("Puzzles")
  tab.click("Copy puzzle 1")
  expect draft_shown(tab) == ["E1 A6 I6", "D3 G5", "E3 F4", "F3 G4", "20.9 of 22", ""]
  for key in ["r", "n", "h", "p"] { tab.press(key) }
  choose_tile(tab, 1)
  expect score(tab)[1] == "1"
}

test "a title stops at forty characters" {
  tab = open_tab("/?workshop")
  for extra in ["ゴ", "ム"] {
    tab.type("Title", "輪".repeat(40) + extra)
    expect tab.value("Title") == "輪".repeat(40)
    expect caption(tab) == "A title can have up to 40 characters."
  }
}

test "a draft can be built with the keyboard alone" {
  tab = open_tab("/?workshop")
  for _ in 0..12 {
    if not tab.is_focused("Hole E4") { tab.press("tab") }
  }

  for key in "enter right right enter 4 enter left left space right right enter 2 up enter".split(
    ' '
  ) {
    tab.press(key)
  }

  expect draft_shown(tab) == ["E4 G4", "", "G3", "", "4.0 of 5", ""]
    and tab.is_focused("Hole G3, bead")
  tab.press("z")
  expect holes_with(tab, "Bead") == ""
}

test "a draft can be built with a finger" {
  tab = open_device("/?workshop", has_touch: true)
  for id in ["hole-B2", "hole-H2", "tool-band", "hole-B2", "hole-H2"] { tab.tap(css("#{id}")) }
  tab.tap("Close the loop")
  expect readings(tab) == ["12.0 of 13"]
}

test "two tabs work on one draft, and neither's Undo erases the other's work" {
  (first, second) = (open_tab("/?workshop"), open_tab("/?workshop"))
  press_with(first, "peg", "A1")
  press_with(second, "peg", "B1")
  expect holes_with(first, "Spare peg") == "A1 B1" and first.is_disabled("Undo")
}

test "a draft can still be built if nothing can be saved" {
  tab = open_tab("/?workshop")
  tab.set_storage_full(true)
  press_with(tab, "peg", "A1 B1")
  expect holes_with(tab, "Spare peg") == "A1 B1"
}

test "random presses never break the Workshop" {
  set_time_limit(120s)
  tab = open_puzzle(8)
  tab.press("w")
  tab.click("Copy puzzle 8")
  tab.run_random_steps(80)
}
