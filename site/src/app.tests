import test_tabs { css, open_tab, role, wait }
import ./page_helpers/acting { play }
import ./page_helpers/opening { open_device, open_puzzle }
import ./page_helpers/reading { band_path, caption, holes_with, red, score }

with test_tabs

test "the first screen is the first puzzle" {
  tab = open_tab(each("/", "/?puzzle=0", "/?puzzle=ten", "/?puzzle=10000"))
  expect tab.is_visible("First Snap") and score(tab) == ["0/2", "0", "2"]
  expect holes_with(tab, "Peg") == "E1 A6 I6" and holes_with(tab, "Spare peg") == "D3 G5"
  expect holes_with(tab, "Bead") == "E3 F4" and holes_with(tab, "Cup") == "F3 G4"
}

test "a link to a generated puzzle opens the board that was published" {
  tab = open_puzzle(19)
  expect tab.is_visible("Restless Cobweb") and holes_with(tab, "Spare peg") == "F7"
  expect holes_with(tab, "Peg") == "E1 I1 B2 F3 A4 C5 G5 B7"
  expect holes_with(tab, "Bead") == "E2 G3 B6" and holes_with(tab, "Cup") == "D1 F4 A6"
}

test "pointing at a peg shows its swept area and its flicks, and changes nothing" {
  tab = open_puzzle(1)
  tab.hover("Peg E1")
  expect tab.attribute(css(".swept"), "d") == "M 90 590 L 390 290 L 890 590 L 490 90 Z"
  expect caption(tab) == "Pull E1: E3 → E4, F4 → F5."
  expect tab.count(css(".arrow")) == 2 and tab.count(css(".new-span")) == 2
  expect tab.count(css(".new-span[d='M 390 290 L 890 590']")) == 1
  expect tab.count(css(".arrow[transform='translate(490 290) rotate(90)']")) == 1
  expect tab.count(css(".landing[transform='translate(590 490)']")) == 1
  tab.hover(css("h1"))
  expect tab.count(css(".swept")) == 0 and holes_with(tab, "Bead") == "E3 F4"
}

test "a bead that a peg would stop is shown as blocked" {
  tab = open_puzzle(3)
  tab.hover("Peg F1")
  expect caption(tab) == "Pull F1: F3 blocked."
  expect tab.count(css(".arrow")) == 1 and tab.count(css(".landing")) == 0
}

test "two pulls solve the first puzzle, and then the board takes no more" {
  tab = open_puzzle(1)
  tab.click("Peg E1")
  expect holes_with(tab, "Bead") == "E4 F5" and holes_with(tab, "Peg") == "D3 A6 I6"
  expect caption(tab) == "Pulled E1: E3 → E4, F4 → F5."
  tab.press_in("Peg A6", "enter")
  expect score(tab) == ["2/2", "2", "2"] and tab.count(css(".cup.filled")) == 2
  expect tab.attribute(css("[aria-label='Bead G4']"), "style")?.contains("690px 390px") == true
  tab.press_in("Peg I6", "enter")
  expect holes_with(tab, "Peg") == "D3 G5 I6"
}

test "the first game in README.md goes as it's shown there" {
  tab = open_tab("/")
  tab.hover("Peg E1")
  expect caption(tab) == "Pull E1: E3 → E4, F4 → F5."
  kinds = ["Peg", "Spare peg", "Bead"]
  play(tab, ["E1"])
  expect kinds.map(kind => holes_with(tab, kind)) == ["D3 A6 I6", "G5", "E4 F5"]
  play(tab, ["A6"])
  expect kinds.map(kind => holes_with(tab, kind)) == ["D3 G5 I6", "", "F3 G4"]
  expect caption(tab) == "Solved in 2 moves. Nobody can do it in fewer!"
  expect tab.is_visible(role(:img, "3 of 3 stars"))
}

test "a pull that would clash is refused, and the clash stays on show" {
  tab = open_puzzle(4)
  bands = band_path(tab, red)
  tab.click("Peg A2")
  wait(100ms)
  expect band_path(tab, red) == bands
  tab.hover(css("h1"))

  // B4 would be flicked onto C5, which the peg at D3 shelters from the snap.
  expect caption(tab) == "Can’t pull A2: beads would clash in C5."
  expect holes_with(tab, "Clash") == "C5" and tab.count(css(".flick.clashing")) == 1
  expect holes_with(tab, "Bead") == "G3 B4 C5" and tab.is_visible("Peg A2")
  expect score(tab) == ["0/3", "0", "3"] and tab.is_disabled("Undo")
  tab.click("Peg B6")
  expect holes_with(tab, "Clash") == ""
}

test "moves can be undone and redone, even after a restart" {
  tab = open_puzzle(1)
  expect tab.is_disabled("Undo") and tab.is_disabled("Redo")
  tab.click("Peg E1")
  tab.click("Peg I6")
  tab.press("z")
  expect holes_with(tab, "Bead") == "E4 F5" and score(tab)[1] == "1"
  tab.click("Restart")
  expect holes_with(tab, "Bead") == "E3 F4" and score(tab)[1] == "0"
  tab.click("Redo")
  expect holes_with(tab, "Bead") == "E4 F5" and tab.is_enabled("Redo")
  tab.click("Peg D3")
  expect tab.is_disabled("Redo")
}

test "a finger's first tap shows the snap, and its second pulls" {
  tab = open_device("/", has_touch: true)
  tab.tap("Peg A6")
  tab.tap("Peg E1")
  expect caption(tab) == "Pull E1: E3 → E4, F4 → F5." and score(tab)[1] == "0"
  tab.tap("Peg E1")
  expect holes_with(tab, "Bead") == "E4 F5"
}

test "the page says when nothing is left to snap" {
  tab = open_puzzle(2)
  tab.click("Peg I4")
  tab.click("Peg B1")
  expect caption(tab) == "Nothing is left that could move a bead. Undo, or restart."
}

test "a hint starts from where the player is, and says when that's a dead end" {
  tab = open_puzzle(1)
  tab.click("Spare peg G5")
  tab.click("Pull G5")
  tab.click("Hint")
  expect caption(tab) == "Hint: pull E1. You can win in 2 moves."
  expect tab.name_of(css(".aimed")) == "Peg E1" and score(tab)[1] == "1"
  tab.click("Peg I6")
  expect tab.count(css(".aimed")) == 0
  tab.click("Hint")
  expect caption(tab) == "There’s no way to win from here. Undo a move, and ask again."
}

test "a hint whose search runs out says so, and makes no move" {
  set_time_limit(120s)
  tab = open_puzzle(17)
  play(tab, ["A4"])
  tab.click("Hint")
  expect caption(tab) == "No win turned up in a quick search. Undo a move, and ask again."
  expect score(tab)[1] == "1"
}

test "a hint can be a hook" {
  tab = open_puzzle(7)
  tab.press("h")
  expect caption(tab) == "Hint: hook the red band over E6, from B2–H2. You can win in 2 moves."
  expect tab.count(css(".hook-line")) == 1
}

test "the help opens and closes, and keys don't reach the game behind it" {
  tab = open_puzzle(1)
  tab.click("Peg E1")
  tab.click("How to play")
  tab.press("z")
  expect tab.is_visible("Mind the clash") and tab.is_visible("String a band")
  tab.press("escape")
  expect not tab.is_visible("Mind the clash") and score(tab)[1] == "1"
}

test "muting is remembered" {
  tab = open_puzzle(1)
  expect tab.attribute("Mute", "aria-pressed") == "false"
  tab.click("Mute")
  tab.reload()
  expect tab.attribute("Mute", "aria-pressed") == "true"
}

test "random presses never break the page" {
  set_time_limit(120s)
  open_puzzle(each(8, 15)).run_random_steps(60)
}

test "the board and its caption fit a phone, either way up, and a laptop" {
  (width, height) = each((360, 740), (844, 390), (1280, 720))
  tab = open_puzzle(12)
  tab.resize(width, height)
  expect not tab.overflows_horizontally(css("html"))
  for box in tab.bounding_boxes(css("#board, .caption")) {
    expect box.y + box.height <= F64(height)
  }
}
