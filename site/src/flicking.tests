// Snaps that drag a band off another peg, as the page shows them and then plays them.
import test_tabs { BrowserTab, css, open_tab }
import ./page_helpers/acting { play, press_with, send }
import ./page_helpers/opening { open_puzzle }
import ./page_helpers/reading { caption, holes_with, score }
import ./rules/grid { names }
import ./rules/notation { holes }

with test_tabs

// The preview and the pull both give these flicks, and the beads end up in these holes.
fn expect_pull(tab: BrowserTab, peg: Str, flicks: Str, beads: Str) {
  tab.hover("Peg {peg}")
  expect caption(tab) == "Pull {peg}: {flicks}."
  tab.click("Peg {peg}")
  expect caption(tab) == "Pulled {peg}: {flicks}." and holes_with(tab, "Bead") == beads
}

test "a dragged stretch doesn't flick a bead back behind itself" {
  tab = open_puzzle(172)
  tab.hover("Peg I2")

  // The arrow on C5 points up and to the left, at B4.
  expect tab.count(css(".arrow[transform='translate(290 490) rotate(-135)']")) == 1
  expect tab.count(css(".landing[transform='translate(190 390)']")) == 1
  expect_pull(tab, "I2", "C5 → B4, E3 → E4", "G3 B4 E4")
}

test "a dragged stretch goes its own way if the snap is parallel to its neighbors' line" {
  expect_pull(open_puzzle(546), "B7", "G5 → H5, G6 → G5", "F3 G5 H5")
}

test "a dragged stretch hands on the direction that it really took" {
  expect_pull(open_puzzle(117), "I1", "F6 → F7", "C6 H6 F7")
}

test "a dragged stretch that goes its own way can cause a clash" {
  tab = open_puzzle(265)
  tab.click("Peg A6")
  expect caption(tab) == "Can’t pull A6: beads would clash in E4."
  expect holes_with(tab, "Clash") == "E4" and tab.is_visible("Peg A6")
  expect holes_with(tab, "Bead") == "E4 D5 H6" and score(tab)[1] == "0"
}

test "a dragged stretch goes the snap's way if that's forward for it" {
  expect_pull(open_puzzle(14), "A2", "B5 → C5, C5 → D5", "C5 D5 G5")
}

test "the help says which way a dragged stretch flicks" {
  tab = open_puzzle(1)
  tab.click("How to play")
  expect tab.has_text(
    css(".rules"),
    "flicks the same way if that heads toward the line between its own neighbors, and otherwise",
  )
}

test "a band flicks a bead one way, from whichever peg and whichever way round it was strung" {
  set_time_limit(120s)
  corners = holes(each("F5 H7 F6 B5 C1", "F5 C1 B5 F6 H7"))
  start = each(0..5)
  tab = open_tab("/?workshop")
  tab.set_reduced_motion(true)
  press_with(tab, "peg", "C1 B5 F5 F6 H7")
  press_with(tab, "bead", "D4")
  press_with(tab, "cup", "D3")
  press_with(tab, "band", names(corners[start..] + corners[..=start]))
  tab.click("Try it")
  play(tab, ["H7"])
  expect caption(tab) == "Pulled H7: D4 → C4."
  tab.click("Restart")
  play(tab, ["F6", "H7"])
  expect caption(tab) == "You won your draft in 2 moves."
  friend = send(tab)
  expect friend.is_visible("Par") and score(friend)[2] == "2"
}
