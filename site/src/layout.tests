// What's in sight in a window of 1280 by 800, while a spare peg offers its hooks.
import test_tabs { BrowserTab, css }
import ./page_helpers/acting { play, spelled }
import ./page_helpers/opening { open_device, open_puzzle }
import ./puzzles/catalog
import ./rules/board { Board }
import ./rules/grid { Hole }
import ./rules/moves
import ./rules/solver

with test_tabs

const width = 1280
const height = 800

fn expect_all_in_sight(tab: BrowserTab) {
  for box in tab.bounding_boxes(css("#board, button, .caption, .caption p")) {
    expect box.x >= 0.0 and box.x + box.width <= F64(width)
    expect box.y >= 0.0 and box.y + box.height <= F64(height)
  }
}

test "five or seven hooks leave the caption in sight, and the board where it was" {
  (number, pulled, hooks) = each((11, "A2", 5), (29, "B7", 7))
  tab = open_puzzle(number)
  tab.resize(width, height)
  tab.click("Peg {pulled}")
  board = tab.bounding_box(css("#board"))
  tab.click("Spare peg F4")
  expect tab.count(css(".choices button")) == hooks + 1 and tab.is_visible("Pull F4")
  expect tab.bounding_box(css("#board")) == board
  expect_all_in_sight(tab)
}

fn peg_offering(board: Board, hooks: Int) -> Hole? {
  board.pegs.first_where(peg => moves.allowed_hooks(board, peg).size == hooks)
}

// Pulls pegs until a spare one has this many hooks, and returns its name.
fn play_until_offered(tab: BrowserTab, start: Board, hooks: Int) -> Text {
  answer = solver.search(start, 10_000, line => {
    line.moves.all(move => move is :pull(_)) and peg_offering(line.board, hooks) is not none
  })

  :found(line) = answer else panic("no pulls lead to that many hooks")
  for move in line.moves { play(tab, [spelled(move)]) }
  peg_offering(line.board, hooks)?.name() else panic("the search found such a peg")
}

// A touch screen has taller buttons.
test "with up to seven hooks, all is in sight whatever the caption says, and the board stays put" {
  set_time_limit(120s)
  (hooks, has_touch) = (each(1..=7), each(false, true))
  tab = open_device("/?puzzle=29", has_touch: has_touch)
  tab.resize(width, height)
  tab.set_reduced_motion(true)
  board = tab.bounding_box(css("#board"))
  peg = play_until_offered(tab, catalog.numbered(29).board, hooks)
  tab.click("Spare peg {peg}")

  // The arrow key shows what each span of each band would do, or why it's refused.
  tab.focus("Spare peg {peg}")
  for _ in 0..12 {
    expect tab.count(css(".choices button")) == hooks + 1
    expect tab.bounding_box(css("#board")) == board
    expect_all_in_sight(tab)
    tab.press("right")
  }

  tab.press("escape")
  expect tab.count(css(".choices")) == 0 and tab.bounding_box(css("#board")) == board
}

test "the Workshop is in sight in the list, and so are all of its controls with four bands" {
  set_time_limit(120s)
  tab = open_puzzle(15)
  tab.resize(width, height)
  tab.set_reduced_motion(true)
  tab.click("Puzzles")
  (list, button) = (tab.bounding_box(css(".popup")), tab.bounding_box("Copy puzzle 15"))
  expect button.y + button.height <= list.y + list.height
  tab.click("Copy puzzle 15")
  expect_all_in_sight(tab)
  tab.click("Try it")
  expect_all_in_sight(tab)
}

test "Your puzzles comes first, and in sight, for as long as it has any" {
  set_time_limit(120s)
  tab = open_puzzle(1)
  tab.resize(width, height)
  tab.set_reduced_motion(true)
  play(tab, ["E1"])
  for key in ["e", "t"] { tab.press(key) }
  play(tab, ["A6"])
  for button in ["Share", "Close", "Puzzles"] { tab.click(button) }
  others: List<Text> = ["Pulling", "Hooking", "Tangles", "Endless", "Workshop"]
  expect tab.texts(css(".popup h3")) == ["Your puzzles"] + others
  (list, tile) = (tab.bounding_box(css(".popup")), tab.bounding_box(css(".made")))
  expect list.y <= tile.y and tile.y + tile.height <= list.y + list.height

  // The focus has to stay in the list, though the part that had it has moved.
  tab.press_in("Remove Untitled", "enter")
  expect tab.texts(css(".popup h3")) == others + ["Your puzzles"]
  expect tab.count(css(".popup:focus-within")) == 1
  tab.press("escape")
  expect tab.count(css(".popup")) == 0
}

test "the board stays put behind a dialog" {
  tab = open_puzzle(1)
  tab.resize(width, height)
  board = tab.bounding_box(css("#board"))
  tab.click(each("Puzzles", "How to play"))
  expect tab.count(css(".popup")) == 1 and tab.bounding_box(css("#board")) == board
}

test "the Workshop and the widest title fit a phone, either way up" {
  set_time_limit(120s)
  (across, down) = each((360, 740), (844, 390))
  tab = open_puzzle(15)
  tab.resize(across, down)
  tab.press("w")
  tab.click("Copy puzzle 15")
  tab.type("Title", "W".repeat(40))
  expect not tab.overflows_horizontally(css("html"))
  tab.click("Try it")
  expect not tab.overflows_horizontally(css("html"))
}
