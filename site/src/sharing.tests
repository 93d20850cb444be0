// From an empty board to a link that opens in a friend's browser.
import test_tabs { BrowserTab, css, open_blank_tab, open_tab, role }
import ./page_helpers/acting { build_triangle, follow_hint, play, press_with, send }
import ./page_helpers/opening { load_draft, open_puzzle }
import ./page_helpers/reading { caption, holes_with, readiness, readings, score }
import ./workshop/code

with test_tabs

fn build_and_win_triangle() -> BrowserTab {
  tab = build_triangle()
  tab.click("Try it")
  play(tab, ["E1"])
  tab.click("Put the cups here")
  tab
}

test "a draft can't be shared until it has its cups and a win" {
  set_time_limit(120s)
  tab = build_triangle()
  tab.click("Try it")
  tab.click("Put the cups here")
  tab.click("Share")
  missing = "Not ready to share. It needs 1 more cup, and a win on this board."
  expect tab.texts(css(".share > p")) == [missing] and not tab.is_visible("Copy link")

  // That button would throw away the moves of a try that's under way.
  expect not tab.is_visible("Try it now")
  for button in ["Close", "Go back", "Share", "Try it now"] { tab.click(button) }
  expect tab.is_visible("Put the cups here")
  expect readiness(tab) == missing and tab.stored(:local, "pull-the-peg.made") is none
}

test "a shared link opens the same title and board in a fresh browser, and is listed in both" {
  set_time_limit(120s)
  title = `<b>Näh & 輪ゴム?</b> #1+%`
  tab = build_and_win_triangle()
  tab.type("Title", title)
  expect readiness(tab) == "Ready to share."
  friend = send(tab)
  expect friend.texts(css("h2")) == [title] and readings(friend) == ["20.9 of 22"]
  expect holes_with(friend, "Bead") == "E3" and holes_with(friend, "Cup") == "E4"
  expect friend.is_visible("Par") and score(friend)[2] == "1"
  play(friend, ["E1"])
  expect friend.is_visible(role(:img, "3 of 3 stars"))

  // The maker's win in a try earns no stars.
  for (browser, stars) in [(tab, 0), (friend, 3)] {
    browser.click("Puzzles")
    expect browser.texts(css(".made .title")) == [title]
    expect browser.count(css(".made .earned")) == stars
  }
}

test "an edit needs a new win, and the page finds a shorter one than the maker's" {
  set_time_limit(120s)
  tab = build_and_win_triangle()
  press_with(tab, "peg", "A1")
  expect readiness(tab) == "Not ready to share. It needs a win on this board."
  tab.click("Try it")
  play(tab, ["A1", "E1"])
  friend = send(tab)
  friend.click("Hint")
  expect friend.is_visible("Par") and score(friend)[2] == "1"
  expect caption(friend) == "Hint: pull E1. You can win in 1 move."
  tab.reload()
  expect holes_with(tab, "Peg") == "E1 A6 I6" and holes_with(tab, "Spare peg") == "A1"
}

test "the maker's limit decides whether a hook overstretches, and goes with the link" {
  set_time_limit(120s)
  tab = open_tab("/?workshop")
  for (tool, holes) in [("peg", "B2 H2 E5"), ("band", "B2 H2 B2"), ("bead", "E3"), ("cup", "E2")] {
    press_with(tab, tool, holes)
  }

  tab.click("Try it")
  tab.press_in("Spare peg E5", "right")
  tab.press("enter")
  expect caption(tab)
    == "Can’t hook the red band over E5: it would overstretch to 14.5, and its limit is 13."
  tab.click("Go back")
  tab.type("Limit of the red band", "15")
  tab.click("Try it")
  play(tab, ["E5 Hook red B2–H2", "E5"])
  friend = send(tab)
  expect friend.is_visible("Par") and score(friend)[2] == "2" and readings(friend) == ["12.0 of 15"]
}

test "a copy of puzzle 17 that's won in seven moves never shows Par 7, and has results of its own" {
  set_time_limit(120s)
  six_moves = ["E1", "I7", "A7", "E3", "E5 Hook red A1–I1", "I1"]
  tab = open_puzzle(17)
  tab.click("Puzzles")
  tab.click("Copy puzzle 17")
  tab.click("Try it")
  play(tab, ["A4"])
  play(tab, six_moves)
  expect score(tab) == ["4/4", "7", "7"]
  friend = send(tab)

  // The search runs out before it comes to the six moves. With more effort, this would be Par 6.
  expect friend.texts(css(".score dt"))[2] == "Maker's best" and score(friend)[2] == "7"
  play(friend, six_moves)
  expect caption(friend) == "Solved in 6 moves. That beats its maker, who took 7!"
  friend.click("Puzzles")
  expect friend.count(css(".made .earned")) == 3 and friend.count(css(".tile .earned")) == 3
}

// A random draft with every piece that's allowed, and a win of twelve moves that has hooks in it.
const fullest = "ARAGCQ0SExQdKSosLS4vMT0-BgMIDyMkMgYDCA8jJDwEBAkGMRImBCouKRMoBC8qHQ0kBSwUCRMuKQAuEi9DCRMtDRRDKSo9Qz0sPgkxPhOA"

test "on a board that's too full to settle, the maker's best stands in for par" {
  set_time_limit(120s)
  draft = code.read(fullest) else panic("its win works")
  moves = draft.win?.size else panic("it has been won")
  tab = open_blank_tab()
  load_draft(tab, code.write(draft))
  friend = send(tab)
  expect friend.texts(css(".score dt"))[2] == "Maker's best" and score(friend)[2] == "{moves}"
  for _ in 0..moves {
    friend.press("h")
    follow_hint(friend)
  }

  expect caption(friend) == "Solved in {moves} moves. That matches its maker!"
  expect friend.is_visible(role(:img, "3 of 3 stars"))
  expect not friend.screen().contains("fewer") and not friend.screen().contains("Par")
}

test "Play it opens the shared puzzle in the maker's own tab" {
  set_time_limit(120s)
  tab = build_and_win_triangle()
  tab.press("s")
  link = tab.value("Link")
  tab.click("Play it")
  expect link.ends_with(tab.address()) and score(tab) == ["0/1", "0", "1"]
}

test "a win that's three moves over a made puzzle's par earns one star" {
  set_time_limit(120s)
  tab = build_triangle()
  press_with(tab, "peg", "A1 B1 C1")
  press_with(tab, "cup", "E4")
  tab.click("Try it")
  play(tab, ["E1"])
  for button in ["Share", "Play it"] { tab.click(button) }
  play(tab, ["A1", "B1", "C1", "E1"])
  expect caption(tab) == "Solved in 4 moves. It can be done in 1."
  expect tab.is_visible(role(:img, "1 of 3 stars"))
}
