// What the page shows for a move that's only being aimed at.
import test_tabs { BrowserTab, css }
import ./page_helpers/acting { begin_drag, drag }
import ./page_helpers/opening { open_puzzle }
import ./page_helpers/reading { caption, score, spot }
import ./puzzles/catalog
import ./rules/plan { Plan }
import ./words

with test_tabs

// Things to do in puzzle 4 that make no move. Its hint is to pull B6.
type Gesture = hover | focus | hint | hold_band | drop_on_peg | clash

fn perform(tab: BrowserTab, gesture: Gesture) {
  match gesture {
    :hover => tab.hover("Peg B6")
    :focus => tab.focus("Peg B6")
    :hint => tab.press("h")
    :hold_band => begin_drag(tab, spot("E7"), spot("E5"))
    :drop_on_peg => drag(tab, spot("E7"), spot("B6"))
    :clash => tab.click("Peg A2")
  }
}

// Performs the gesture, reads what the page shows for it, and then stops aiming.
fn shown_for(tab: BrowserTab, gesture: Gesture) -> (Text, List<Int>) {
  perform(tab, gesture)
  shown = (caption(tab), [".swept", ".arrow", ".cross"].map(mark => tab.count(css(mark))))
  if gesture == :hold_band { tab.pointer_up() }
  if gesture == :hint { tab.press("escape") }
  tab.hover(css("h1"))
  tab.focus("Puzzles")
  shown
}

test "what's shown for an aim doesn't depend on what was refused before" {
  set_time_limit(120s)
  refused = each(Gesture.drop_on_peg, Gesture.clash)
  aims = [Gesture.hover, :focus, :hint, :hold_band]
  tab = open_puzzle(4)
  at_first = aims.map(aim => shown_for(tab, aim))
  for i, aim in aims {
    expect shown_for(tab, refused).0.starts_with("Can’t")
    expect shown_for(tab, aim) == at_first[i]
  }
}

// A drag makes one of these same hooks, as grip.tests shows.
test "the arrow keys show every hook over a spare peg, and Enter tries the one that's shown" {
  set_time_limit(120s)
  number = each(8, 9, 13)
  board = catalog.numbered(number).board
  tab = open_puzzle(number)
  for peg in board.pegs.filter(peg => board.is_spare(peg)) {
    for i, hook in board.hooks_to(peg) {
      plan = Plan(board, :hook(hook))
      tab.focus("Spare peg {peg.name()}")
      for _ in 0..=i { tab.press("right") }
      expect caption(tab) == words.forecast(plan, board)
      tab.press("enter")
      expect score(tab)[1] == if plan.is_refused() { "0" } else { "1" }
      expect caption(tab)
        == if plan.is_refused() { words.forecast(plan, board) } else { words.report(plan) }
      tab.press("r")
    }
  }
}
