// Ways for page tests to do what a player or a maker does.
import test_tabs { BrowserTab, css, open_tab }
import ../rules/helpers { at }
import ./reading { caption }

// Chooses one of the Workshop's tools, such as "peg", and presses each of these holes.
pub fn press_with(tab: BrowserTab, tool: Str, names: Str) {
  tab.click(css("#tool-{tool}"))
  for name in names.split(' ') { tab.click(css("#hole-{name}")) }
}

// Builds a draft that has a band round three pegs, and a bead inside it, but no cup.
pub fn build_triangle() -> BrowserTab {
  tab = open_tab("/?workshop")
  press_with(tab, "peg", "A6 E1 I6")
  press_with(tab, "band", "A6 E1 I6 A6")
  press_with(tab, "bead", "E3")
  tab
}

pub fn place(name: Str) -> (F64, F64) { (F64(90 + 100 * at(name).x), F64(90 + 100 * at(name).y)) }

fn point_at(tab: BrowserTab, name: Str) {
  (x, y) = place(name)
  tab.point_at(css("#board"), x, y)
}

pub fn begin_drag(tab: BrowserTab, from: Str, to: Str) {
  point_at(tab, from)
  tab.pointer_down()
  point_at(tab, to)
}

// Makes the move that the caption suggests, going by nothing but what the page shows.
pub fn follow_hint(tab: BrowserTab) {
  hint = caption(tab)
  peg = tab.name_of(css(".aimed"))
  tab.click(peg)
  button = match hint.cut('.').0.split(' ').list() {
    ["Hint:", "pull", hole] => "Pull {hole}"
    ["Hint:", "hook", "the", color, "band", "over", _, "from", span] => "Hook {color} {span}"
    else => panic("the hint names no move")
  }

  if tab.is_visible(button) { tab.click(button) }
}

// Each move is a peg to pull, or a spare peg and its button, as in "E5 Hook red A1–I1".
pub fn play(tab: BrowserTab, moves: [Str]) {
  for move in moves {
    (peg, button) = move.cut(' ')
    tab.click(css("#peg-{peg}"))
    choice: Text = button else "Pull {peg}"
    if tab.is_visible(choice) { tab.click(choice) }
  }
}

// Shares the draft, and opens the link that's copied in a browser that has never seen the page.
pub fn send(tab: BrowserTab) -> BrowserTab {
  tab.click("Share")
  tab.click("Copy link")
  link = tab.copied() else panic("nothing was copied")
  expect link == tab.value("Link") and link.starts_with("http") and tab.is_visible("Copied.")
  tab.click("Close")
  (_, some(query)) = link.cut_text("/?") else panic("the link isn't to this page")
  open_tab("/?{query}", browser: "friend")
}
