// Starting a draft from the middle of a game.
import test_tabs { BrowserTab, css }
import ./page_helpers/acting { choose_tile, play, send }
import ./page_helpers/opening { open_puzzle }
import ./page_helpers/reading { caption, draft_shown, holes_with, readiness, readings, score }

with test_tabs

const edit_here = "Edit from here"
const wants_win = "Not ready to share. It needs a win on this board."
const not_exact = "A draft can’t hold this position exactly."

// Puzzle 1 as a draft, at its start and once E1 has been pulled.
fn at_start(title: Str) -> List<Text> {
  ["E1 A6 I6", "D3 G5", "E3 F4", "F3 G4", "20.9 of 22", title]
}

fn after_e1(title: Str) -> List<Text> { ["D3 A6 I6", "G5", "E4 F5", "F3 G4", "18.1 of 22", title] }

// A copy of puzzle 1 that's called "Mine", and has been won.
fn won_copy() -> BrowserTab {
  tab = open_puzzle(1)
  tab.press("w")
  tab.click("Copy puzzle 1")
  tab.type("Title", "Mine")
  tab.click("Try it")
  play(tab, ["E1", "A6"])
  tab.click("Go back")
  tab
}

fn reopen_first(tab: BrowserTab) {
  tab.click("Puzzles")
  choose_tile(tab, 1)
}

// The flicks are sorted, since a draft lists its beads in another order.
fn flicks_of_pulling(tab: BrowserTab, peg: Str) -> Text {
  play(tab, [peg])
  said = caption(tab)
  flicks = said.strip_prefix("Pulled {peg}: ") else return said
  flicks.cut('.').0.split_text(", ").list().sorted().join(", ")
}

test "a position becomes a draft that can be won and shared, while its puzzle waits" {
  set_time_limit(120s)
  tab = open_puzzle(1)
  expect tab.is_disabled(edit_here)
  play(tab, ["E1"])
  tab.click(edit_here)
  expect draft_shown(tab) == after_e1("") and readiness(tab) == wants_win
  expect caption(tab) == "Copied the position." and tab.count(css(".warns")) == 0
  tab.click("Try it")
  play(tab, ["A6"])
  friend = send(tab)
  expect friend.is_visible("Par") and score(friend)[2] == "1"

  reopen_first(tab)
  expect score(tab)[1] == "1"
  tab.click("Undo")
  expect holes_with(tab, "Peg") == "E1 A6 I6"
  tab.click("Puzzles")
  expect tab.count(css(".earned")) == 0 and tab.stored(:local, "pull-the-peg.progress") is none
}

test "the key copies a band that has been hooked" {
  set_time_limit(120s)
  tab = open_puzzle(7)
  play(tab, ["E6 Hook red B2–H2"])
  tab.press("e")
  expect holes_with(tab, "Peg") == "B2 H2 E6" and readings(tab) == ["16.0 of 17"]
  tab.click("Try it")
  play(tab, ["E6"])
  expect caption(tab) == "You won your draft in 1 move."
}

test "the key does nothing while Moves is 0, or in the Workshop" {
  set_time_limit(120s)
  tab = open_puzzle(1)
  play(tab, ["E1"])
  for key in ["z", "e"] { tab.press(key) }
  expect tab.is_disabled(edit_here)
  for key in ["y", "w", "e"] { tab.press(key) }
  expect holes_with(tab, "Peg") == "" and tab.is_disabled("Undo")
  for key in ["t", "e"] { tab.press(key) }
  expect tab.is_disabled(edit_here)
}

test "a band that has dropped off is left out, and the next takes its color" {
  set_time_limit(120s)
  tab = open_puzzle(9)
  play(tab, ["C3", "C5", "E4"])
  tab.click(edit_here)
  expect draft_shown(tab) == ["H2 H6", "E1 A4 F7", "G3 G4", "I3 I4", "8.0 of 13", ""]
  expect tab.texts(css(".limit .name")) == ["red"] and caption(tab) == "Copied the position."
}

test "from a try the draft keeps its title, and one Undo brings back the earlier one's win" {
  set_time_limit(120s)
  tab = won_copy()
  tab.click("Try it")
  play(tab, ["E1"])
  tab.click(edit_here)
  expect draft_shown(tab) == after_e1("Mine") and readiness(tab) == wants_win
  tab.click("Undo")
  expect draft_shown(tab) == at_start("Mine") and readiness(tab) == "Ready to share."
  tab.click("Redo")
  expect draft_shown(tab) == after_e1("Mine") and readiness(tab) == wants_win
  tab.reload()
  expect draft_shown(tab) == after_e1("Mine") and readiness(tab) == wants_win
}

test "from a made puzzle the title is blank, and Undo brings back the earlier title and win" {
  set_time_limit(120s)
  tab = won_copy()
  for button in ["Share", "Play it"] { tab.click(button) }
  results = tab.stored(:local, "pull-the-peg.made")
  expect tab.is_disabled(edit_here)
  play(tab, ["E1"])
  tab.click(edit_here)
  expect draft_shown(tab) == after_e1("") and readiness(tab) == wants_win
  tab.click("Undo")
  expect draft_shown(tab) == at_start("Mine") and readiness(tab) == "Ready to share."
  tab.click("Puzzles")
  tab.click(css(".made .tile"))
  expect score(tab)[1] == "1" and tab.stored(:local, "pull-the-peg.made") == results
}

test "a draft that already has this board loses its win too, until Undo" {
  set_time_limit(120s)
  tab = open_puzzle(1)
  play(tab, ["E1"])
  for key in ["e", "t"] { tab.press(key) }
  play(tab, ["A6"])
  reopen_first(tab)
  tab.click(edit_here)
  expect draft_shown(tab) == after_e1("") and readiness(tab) == wants_win
  tab.click("Undo")
  expect draft_shown(tab) == after_e1("") and readiness(tab) == "Ready to share."
}

test "a move that was undone isn't copied but can be redone, and Copy puzzle copies the start" {
  set_time_limit(120s)
  tab = open_puzzle(1)
  play(tab, ["E1", "D3"])
  tab.click("Undo")
  tab.click(edit_here)
  expect draft_shown(tab) == after_e1("")
  tab.click("Copy puzzle 1")
  expect draft_shown(tab) == at_start("")
  reopen_first(tab)
  tab.click("Redo")
  expect score(tab)[1] == "2" and holes_with(tab, "Peg") == "G5 A6 I6"
}

test "a solved position is copied, and its puzzle keeps its stars" {
  set_time_limit(120s)
  tab = open_puzzle(1)
  play(tab, ["E1", "A6"])
  tab.click(edit_here)
  expect draft_shown(tab)[..4] == ["D3 G5 I6", "", "F3 G4", "F3 G4"]
  expect readiness(tab)
    == "Not ready to share. It needs a bead that starts outside the cups, and a win on this board."
  tab.click("Puzzles")
  expect tab.count(css(".earned")) == 3
}

test "the caption says what a draft couldn't hold, and the rest outlasts a reload" {
  set_time_limit(120s)
  (number, pulled, said, bands) = each(
    (15, "C1 G1 I3 H7", "Left out 2 bands that hung on one peg.", 2),
    (2, "I4", "Left out 1 band that went round a peg twice.", 0),
    (6, "A2 C4", "Restrung the red band, which may now snap differently.", 2),
    (14, "E1 A2 I2 B7", "Lowered the red band’s limit to the most allowed.", 1),
  )

  tab = open_puzzle(number)
  play(tab, pulled.split(' ').list())
  tab.click(edit_here)
  expect caption(tab) == "{not_exact} {said}" and readings(tab).size == bands
  expect tab.count(css(".warns")) == 1
  draft = draft_shown(tab)
  tab.reload()
  expect draft_shown(tab) == draft
}

test "a copy whose band is strung the other way round plays as its puzzle does" {
  set_time_limit(120s)
  (number, pulled, hooked, peg, flicks) = each(
    (2116, "B5", "D5 Hook red A7–I5", "A7", "F4 → G3, F5 → G6, G3 → H2"),
    (2202, "H1", "D4 Hook green A2–F6", "A2", "F4 → G3"),
  )

  tab = open_puzzle(number)
  play(tab, [pulled, hooked])
  expect flicks_of_pulling(tab, peg) == flicks
  tab.click("Undo")
  tab.click(edit_here)
  expect caption(tab) == "Copied the position."
  tab.click("Try it")
  expect flicks_of_pulling(tab, peg) == flicks
}

test "the help explains the button, and lists its key" {
  tab = open_puzzle(1)
  tab.press("?")
  expect tab.has_text(css(".popup"), "“{edit_here}” makes the position your draft")
  expect tab.has_text(css(".shortcuts"), edit_here)
}

test "a copy in one tab ends another's try" {
  set_time_limit(120s)
  (first, second) = (won_copy(), open_puzzle(1))
  first.click("Try it")
  play(second, ["E1"])
  second.press("e")
  expect draft_shown(first) == after_e1("") and first.is_disabled("Undo")
}
