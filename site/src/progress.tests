// Going from puzzle to puzzle, and the results and games that are kept.
import test_tabs { BrowserTab, css, open_tab, role }
import ./page_helpers/acting { choose_tile, follow_hint, play, spelled }
import ./page_helpers/opening { open_puzzle }
import ./page_helpers/reading { caption, holes_with, score }
import ./puzzles/catalog

with test_tabs

// The stars that the list of puzzles shows for one in the first chapter.
fn listed_stars(tab: BrowserTab, number: Int) -> Int {
  tab.click("Puzzles")
  stars = tab.count(css(".tile:nth-child({number}) .earned"))
  tab.click("Close")
  stars
}

test "every puzzle can be played to par with the page's own controls" {
  set_time_limit(120s)
  number = each(1..=19)
  tab = open_puzzle(number)
  tab.set_reduced_motion(true)
  for move in catalog.numbered(number).solution { play(tab, [spelled(move)]) }
  expect tab.is_visible(role(:img, "3 of 3 stars"))
    and caption(tab).ends_with("Nobody can do it in fewer!")
}

test "the next puzzle starts afresh, and has an address of its own" {
  tab = open_tab("/")
  play(tab, ["E1", "A6"])
  tab.click("Next puzzle")
  expect tab.is_visible("Arrowhead") and score(tab) == ["0/2", "0", "2"]
  expect holes_with(tab, "Bead") == "C3 D4" and tab.is_disabled("Undo")
  expect tab.address() == "/?puzzle=2"
}

test "only the best result is kept, and a new visit goes to the first puzzle that's unsolved" {
  tab = open_puzzle(2)
  play(tab, ["E4", "I4"])
  expect open_tab("/").is_visible("First Snap")

  tab.visit("/?puzzle=1")
  for (pegs, earned, listed) in [(["E1", "I6"], 0, 0), (["E1", "A6"], 3, 3)] {
    play(tab, pegs)
    expect tab.count(css(".caption .earned")) == earned and listed_stars(tab, 1) == listed
    tab.click("Restart")
  }

  play(tab, ["G5", "E1", "A6"])
  expect caption(tab) == "Solved in 3 moves. It can be done in 2."
    and tab.is_visible(role(:img, "2 of 3 stars"))
  expect listed_stars(tab, 1) == 3 and open_tab("/").is_visible("Crossfire")
}

test "two tabs that are played side by side keep each other's results" {
  (first, second) = (open_puzzle(1), open_puzzle(2))
  play(first, ["E1"])
  play(second, ["E4", "I4"])
  play(first, ["A6"])
  second.reload()
  expect [1, 2, 3].map(number => listed_stars(second, number)) == [3, 3, 0]
}

test "puzzle 1446 has a par of 4, and following its hints wins in four moves" {
  tab = open_puzzle(1446)
  expect score(tab) == ["0/3", "0", "4"]
  for moves_left in ["4 moves", "3 moves", "2 moves", "1 move"] {
    tab.click("Hint")
    expect caption(tab).ends_with("You can win in {moves_left}.")
    follow_hint(tab)
  }

  expect caption(tab) == "Solved in 4 moves. Nobody can do it in fewer!"
}

test "a saved result stays as it is, whatever its puzzle's par was then" {
  (key, saved) = ("pull-the-peg.progress", `{"fewest_moves":[[1,3],[1446,5]]}`)
  tab = open_puzzle(1)
  tab.store(:local, key, saved)
  tab.visit("/?puzzle=1446")
  expect listed_stars(tab, 1) == 2 and tab.stored(:local, key) == saved
}

test "a puzzle can still be won if nothing can be saved" {
  tab = open_puzzle(1)
  tab.set_storage_full(true)
  play(tab, ["E1", "A6"])
  expect tab.is_visible("Next puzzle")
}

test "any puzzle can be opened from the list, even in the middle of a snap" {
  tab = open_puzzle(15)
  play(tab, ["B2"])
  tab.press("p")
  choose_tile(tab, 7)
  expect tab.is_visible("Puzzle 7 · Hooking") and tab.count(css(".band")) == 1
  tab.click("Puzzles")
  tab.click("Play puzzle 19")
  expect tab.is_visible("Puzzle 19 · Endless") and score(tab) == ["0/3", "0", "4"]
}

test "a reload or a link opens a fresh board" {
  tab = open_puzzle(1)
  play(tab, ["E1"])
  expect score(tab)[1] == "1" and score(open_puzzle(1))[1] == "0"
  tab.reload()
  expect holes_with(tab, "Bead") == "E3 F4" and score(tab)[1] == "0"
}

test "choosing the puzzle that's open goes back to the game as it was" {
  tab = open_puzzle(1)
  play(tab, ["E1"])
  tab.click("Puzzles")
  choose_tile(tab, 1)
  expect holes_with(tab, "Bead") == "E4 F5" and score(tab)[1] == "1"
}

type Errand = play | undo | next | open_first | open_second
type Errands = List<Errand> where it.size <= 12

// The moves that are made in a puzzle, and how many more Redo could replay.
data Tally { made: Int = 0, undone: Int = 0 }

test "wherever the player goes, each puzzle keeps its moves until it's won" (errands: Errands) {
  set_time_limit(120s)
  var number: catalog.PuzzleNumber = 1, tallies = Map<Int, Tally>()
  tab = open_puzzle(number)
  tab.click("Mute")
  for errand in errands {
    puzzle = catalog.numbered(number)
    Tally { made, undone } = tallies.get_or_insert(number, Tally {})
    match errand {
      :play => if made < puzzle.par() {
        tab.press_in("Peg {puzzle.solution[made].peg().name()}", "enter")
        tallies[number] = Tally { made: made + 1 }
      }
      :undo => if made > 0 {
        tab.press("z")
        tallies[number] = Tally { made: made - 1, undone: undone + 1 }
      }
      :next if number == 4 => continue
      :next | :open_first | :open_second => {
        if made == puzzle.par() { tallies[number] = Tally {} }
        number = if errand == :next { number + 1 } else if errand == :open_first { 1 } else { 2 }
        tab.press(if errand == :next { "n" } else { "p" })
        if errand != :next { choose_tile(tab, number) }
      }
    }

    expected = tallies.get(number) else Tally {}
    expect score(tab)[1] == "{expected.made}"
    expect tab.is_enabled("Undo") == (expected.made > 0)
    expect tab.is_enabled("Redo") == (expected.undone > 0)
  }
}

test "the puzzle after the last is the first" {
  tab = open_puzzle(9999)
  tab.press("n")
  expect tab.texts(css("h2")) == ["First Snap"] and tab.address() == "/?puzzle=1"
}
