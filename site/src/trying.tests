// Trying a draft.
import test_tabs { BrowserTab, css, open_tab }
import ./page_helpers/acting { begin_drag, build_triangle, choose_tile, play, press_with }
import ./page_helpers/opening { draft_key, open_puzzle }
import ./page_helpers/reading {
  caption, green, holes_with, mid_span, readiness, readings, score, spot,
}

with test_tabs

// The moves in the maker's win, as a try shows them.
fn your_best(tab: BrowserTab) -> Text {
  tab.click("Try it")
  shown = score(tab)[2]
  tab.click("Go back")
  shown
}

test "a try has previews and undo, and going back finds the draft as it was" {
  set_time_limit(120s)
  tab = build_triangle()
  tab.click("Try it")
  tab.hover("Peg E1")
  expect caption(tab) == "Pull E1: E3 → E4." and tab.count(css(".swept")) == 1
  tab.click("Peg E1")
  expect caption(tab) == "Pulled E1: E3 → E4. Nothing is left that could move a bead."
  tab.press("z")
  expect holes_with(tab, "Bead") == "E3" and score(tab) == ["0/1", "0", "–"]
  tab.click("Redo")
  tab.click("Go back")
  expect holes_with(tab, "Bead") == "E3" and holes_with(tab, "Peg") == "E1 A6 I6"
  expect your_best(tab) == "–"
}

test "putting the cups here replaces them and counts as a win, and can be undone" {
  set_time_limit(120s)
  tab = build_triangle()
  press_with(tab, "cup", "A1 B1")
  tab.click("Try it")
  tab.click("Peg E1")
  tab.click("Put the cups here")
  expect caption(tab) == "Put a cup at E4. You’ve won in 1 move."
  expect holes_with(tab, "Cup") == "E4"
    and holes_with(tab, "Bead") == "E3"
    and your_best(tab) == "1"
  tab.click("Undo")
  expect holes_with(tab, "Cup") == "A1 B1" and your_best(tab) == "–"
  tab.click("Redo")
  tab.reload()
  expect your_best(tab) == "1"
}

test "the cups can't be put under beads that haven't moved" {
  set_time_limit(120s)
  tab = build_triangle()
  tab.click("Try it")
  tab.click("Put the cups here")
  expect caption(tab) == "Can’t put the cups here: the beads have to move first."
  tab.click("Peg A6")
  tab.hover(css("h1"))
  expect caption(tab).starts_with("Pulled A6")
  tab.click("Go back")
  expect holes_with(tab, "Cup") == "" and your_best(tab) == "–"
}

test "a draft with no beads, or with its bead in a cup, can be played but not won" {
  set_time_limit(120s)
  tab = build_triangle()
  press_with(tab, each("bead", "cup"), "E3")
  tab.click("Try it")
  expect tab.has_text(css(".tip"), "can’t be won") and tab.count(css(".victory")) == 0
  tab.click("Peg E1")
  expect tab.count(css(".victory")) == 0 and score(tab)[1..] == ["1", "–"]
}

test "a win outlasts any change to the title, and no change to the board" {
  set_time_limit(120s)
  tab = build_triangle()
  press_with(tab, "cup", "E4")
  tab.type("Title", "Drop")
  tab.click("Try it")
  tab.click("Peg E1")
  expect caption(tab) == "You won your draft in 1 move." and tab.count(css(".victory")) == 1
  tab.click("Go back")
  tab.click("Undo")
  expect tab.value("Title") == "" and your_best(tab) == "1"
  tab.type("Limit of the red band", "23")
  expect your_best(tab) == "–"
  tab.click("Undo")
  expect your_best(tab) == "1"
}

test "a try leaves the open puzzle's game and its results alone" {
  set_time_limit(120s)
  tab = open_tab("/?puzzle=1")
  tab.click("Peg I6")
  tab.press("w")
  tab.click("Copy puzzle 1")
  for _ in 0..2 {
    tab.press("t")
    play(tab, ["E1", "A6"])
    tab.press("w")
  }

  tab.press("p")
  expect tab.count(css(".earned")) == 0
  choose_tile(tab, 1)
  expect score(tab)[1] == "1" and not tab.is_visible("Peg I6")
}

test "a try ends if another tab changes the draft" {
  set_time_limit(120s)
  first = build_triangle()
  first.click("Try it")
  press_with(open_tab("/?workshop"), "peg", "A1")
  expect first.is_visible("Try it") and holes_with(first, "Spare peg") == "A1"
}

test "removing a band recolors the next, and with no beads the cups can't be put anywhere" {
  set_time_limit(120s)
  tab = open_tab("/?workshop")
  press_with(tab, "peg", "A6 E1 I6")
  press_with(tab, "band", "A6 E1 I6 A6 A6 I6 A6")
  tab.click("Remove the red band")
  expect caption(tab) == "Removed the red band. The green band is now red."
  expect readings(tab) == ["16.0 of 17"]
  tab.click("Try it")
  tab.click("Put the cups here")
  expect caption(tab) == "Can’t put the cups here: there are no beads. Go back, and place one."
}

test "a win in one tab's try clears another tab's steps to undo, and the try alone doesn't" {
  set_time_limit(120s)
  first = build_triangle()
  press_with(first, "cup", "E4 A1")
  second = open_tab("/?workshop")
  second.click("Try it")
  expect first.is_enabled("Undo")
  play(second, ["E1"])
  expect caption(second) == "You won your draft in 1 move." and first.is_disabled("Undo")
  for tab in [first, second] {
    expect readiness(tab) == "Not ready to share. It needs 1 cup fewer."
  }
}

test "a try can end in the middle of a drag, and the puzzle that waited takes no harm" {
  set_time_limit(120s)
  tab = open_puzzle(1)
  play(tab, ["E1"])
  tab.press("w")
  press_with(tab, "peg", "A6 E1 I6")
  press_with(tab, "band", "A6 E1 A6 A6 I6 A6")
  tab.click("Try it")

  // Puzzle 1 has no green band.
  begin_drag(tab, mid_span(tab, green, "A6", "I6"), spot("E1"))
  expect caption(tab).starts_with("Can’t hook the green band")
  tab.store(:local, draft_key, none)
  tab.pointer_up()
  expect tab.is_visible("Try it") and tab.address() == "/?workshop"
  tab.click("Puzzles")
  expect tab.count(css("[aria-current]")) == 0
  choose_tile(tab, 1)
  expect score(tab)[1] == "1" and tab.count(css(".dragging")) == 0
  tab.click("Puzzles")
  expect tab.texts(css("[aria-current] .title")) == ["1. First Snap"]
}
