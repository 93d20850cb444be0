// Ways for page tests to do what a player or a maker does.
import test_tabs { BrowserTab, css, open_tab }
import ../drawing/point { Point }
import ../puzzles/catalog { PuzzleNumber }
import ../rules/moves { Move }
import ../words
import ./opening { open_puzzle }
import ./reading { caption }

// Chooses one of the Workshop's tools, such as "peg", and presses each of these holes.
pub fn press_with(tab: BrowserTab, tool: Str, names: Str) {
  tab.click(css("#tool-{tool}"))
  for name in names.split(' ') { tab.click(css("#hole-{name}")) }
}

// Builds a draft that has a band round three pegs, and a bead inside it, but no cup.
pub fn build_triangle() -> BrowserTab {
  tab = open_tab("/?workshop")
  press_with(tab, "peg", "A6 E1 I6")
  press_with(tab, "band", "A6 E1 I6 A6")
  press_with(tab, "bead", "E3")
  tab
}

// Presses at one place on the board and moves to another, but doesn't let go.
pub fn begin_drag(tab: BrowserTab, from: Point, to: Point, is_finger: Bool = false) {
  if is_finger {
    tab.finger_down(css("#board"), from.x, from.y)
    tab.finger_move(css("#board"), to.x, to.y)
  } else {
    tab.point_at(css("#board"), from.x, from.y)
    tab.pointer_down()
    tab.point_at(css("#board"), to.x, to.y)
  }
}

pub fn drag(tab: BrowserTab, from: Point, to: Point, is_finger: Bool = false) {
  begin_drag(tab, from, to, is_finger: is_finger)
  if is_finger { tab.finger_up() } else { tab.pointer_up() }
}

// Each move is a peg to pull, or a spare peg and its button, as in "E5 Hook red A1–I1". A peg that
// holds a band has to go at the first press.
pub fn play(tab: BrowserTab, line: [Str]) {
  for move in line {
    (peg, hook) = move.cut(' ')
    is_spare = tab.is_visible("Spare peg {peg}")
    tab.click(if is_spare { "Spare peg {peg}" } else { "Peg {peg}" })
    if hook is some(button) {
      tab.click(button)
    } else if is_spare and tab.is_visible("Pull {peg}") {
      tab.click("Pull {peg}")
    }
  }
}

// A move, written as `play` takes it.
pub fn spelled(move: Move) -> Text {
  match move {
    :pull(peg) => peg.name()
    :hook(hook) => "{hook.peg.name()} Hook {words.band_names[hook.band]} {words.span(hook)}"
  }
}

// Makes the move that the caption suggests, going by nothing but what the page shows.
pub fn follow_hint(tab: BrowserTab) {
  advice = caption(tab).cut('.').0.replace(",", "")
  (peg, move): (Text, Text) = match advice.split(' ').list() {
    ["Hint:", "pull", hole] => (hole, hole)
    ["Hint:", "hook", "the", color, "band", "over", hole, "from", span] =>
      (hole, "{hole} Hook {color} {span}")
    else => panic("the hint names no move")
  }

  expect tab.name_of(css(".aimed")).ends_with(peg)
  play(tab, [move])
}

// Clicks a puzzle's tile, in a list that's already open.
pub fn choose_tile(tab: BrowserTab, number: PuzzleNumber) {
  tab.click(css(".tile .title", text: "{number}. {catalog.numbered(number).title}"))
}

// Shares the draft, and opens the link that's copied in a browser that has never seen the page.
pub fn send(tab: BrowserTab) -> BrowserTab {
  tab.click("Share")
  tab.click("Copy link")
  link = tab.copied() else panic("nothing was copied")
  expect link == tab.value("Link") and link.starts_with("http") and tab.is_visible("Copied.")
  tab.click("Close")
  (_, some(query)) = link.cut_text("/?") else panic("the link isn't to this page")
  open_tab("/?{query}", browser: "friend")
}

// Plays puzzle 7705 until three strands of the green band lie between G4 and G6. Two of them run
// the same way.
pub fn fold_green_band() -> BrowserTab {
  tab = open_puzzle(7705)
  tab.set_reduced_motion(true)
  play(tab, ["G1", "G4 Hook green E3–I7", "G6 Hook green E3–G4", "I7"])
  play(tab, ["I1 Hook green B4–E3", "E3 Hook green B4–G6", "B4"])
  tab
}
