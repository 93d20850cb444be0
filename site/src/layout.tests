// What's in sight in a window of 1280 by 800, while a spare peg offers its hooks.
import test_tabs { BrowserTab, css }
import ./reading { open_puzzle }

with test_tabs

const width = 1280
const height = 800

fn expect_all_in_sight(tab: BrowserTab) {
  for box in tab.bounding_boxes(css("#board, button, .caption, .caption p")) {
    expect box.x >= 0.0 and box.x + box.width <= F64(width)
    expect box.y >= 0.0 and box.y + box.height <= F64(height)
  }
}

test "five or seven hooks leave the caption in sight, and the board where it was" {
  (number, pulled, hooks) = each((11, "A2", 5), (29, "B7", 7))
  tab = open_puzzle(number)
  tab.resize(width, height)
  tab.click("Peg {pulled}")
  board = tab.bounding_box(css("#board"))
  tab.click("Spare peg F4")
  expect tab.count(css(".choices button")) == hooks + 1 and tab.is_visible("Pull F4")
  expect tab.bounding_box(css("#board")) == board
  expect_all_in_sight(tab)
}
