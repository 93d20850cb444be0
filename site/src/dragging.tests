// Dragging a band onto a peg, and which band a drag takes.
import random
import test_tabs { BrowserTab, css, open_blank_tab, wait }
import ./drawing/point { Point, center }
import ./drawing/tracing { drawn_nearest, nearest_on, traced }
import ./page_helpers/acting { begin_drag, drag, fold_green_band, play }
import ./page_helpers/opening { code_of, load_draft, open_device, open_puzzle }
import ./page_helpers/reading {
  band_path, caption, green, holes_with, mid_span, readings, red, score, spot,
}
import ./rules/board { Board }
import ./rules/notation { board_of }
import ./workshop/samples { random_board }

with test_tabs

// Opens the page with its bands kept still. For a finger, it's on a phone's screen.
fn open_for_dragging(address: Str, is_finger: Bool) -> BrowserTab {
  tab = open_device(address, has_touch: is_finger)
  if is_finger { tab.resize(390, 800) }
  tab.set_reduced_motion(true)
  tab
}

// Presses here, and lists the bands that were taken up, going by which of them changed shape.
fn taken_at(tab: BrowserTab, point: Point, at_rest: [Text]) -> List<Int> {
  tab.point_at(css("#board"), point.x, point.y)
  tab.pointer_down()
  taken = List.filled_by(at_rest.size, i => i).filter(band => band_path(tab, band) != at_rest[band])
  tab.press("escape")
  tab.pointer_up()
  taken
}

fn try_board(board: Board) -> BrowserTab {
  tab = open_blank_tab()
  tab.set_reduced_motion(true)
  load_draft(tab, code_of(board))
  tab.click("Try it")
  tab
}

test "dragging a band onto a spare peg hooks it" {
  tab = open_puzzle(8)
  begin_drag(tab, spot("D2"), spot("D7"))
  expect tab.texts(css(".reading")) == ["17.8 of 18"] and score(tab)[1] == "0"
  tab.pointer_up()
  expect holes_with(tab, "Peg") == "B2 H2 D7" and score(tab)[1] == "1"
}

test "a drag that would overstretch the band is refused" {
  tab = open_puzzle(8)
  begin_drag(tab, spot("D2"), spot("A7"))
  expect tab.texts(css(".over .reading")) == ["19.8 of 18"]
  tab.pointer_up()
  expect caption(tab)
    == "Can’t hook the red band over A7: it would overstretch to 19.8, and its limit is 18."
  expect holes_with(tab, "Refused at") == "A7" and score(tab)[1] == "0"
  expect tab.texts(css(".reading")) == ["12.0 of 18"]
}

test "a peg that refused a drag shows its snap when it's next pointed at" {
  tab = open_puzzle(1)
  drag(tab, spot("E6"), spot("E1"))
  expect caption(tab) == "Can’t hook the red band over E1: that peg already holds a band."
  tab.hover(css("h1"))
  tab.hover("Peg E1")
  expect caption(tab) == "Pull E1: E3 → E4, F4 → F5." and tab.count(css(".swept")) == 1
}

test "a drag past another peg is refused, and that peg is marked" {
  tab = open_puzzle(9)
  begin_drag(tab, spot("H4"), spot("A4"))
  expect caption(tab) == "Can’t hook the green band over A4: the peg at E4 is in the way."
  expect holes_with(tab, "Refused at") == "E4"
}

test "a drag that ends on no peg, or is interrupted, changes nothing" {
  tab = open_puzzle(8)
  at_rest = band_path(tab, red)
  key = each("", "escape", "r")
  begin_drag(tab, spot("D2"), spot(if key.is_empty() { "C5" } else { "D7" }))
  expect band_path(tab, red) != at_rest
  expect caption(tab).starts_with("Let go on a brass peg") == key.is_empty()
  if not key.is_empty() { tab.press(key) }
  tab.pointer_up()
  expect band_path(tab, red) == at_rest and score(tab)[1] == "0"
}

test "a finger can drag a band, unless its touch is canceled" {
  tab = open_device("/?puzzle=8", has_touch: true)
  for is_canceled in [true, false] {
    begin_drag(tab, spot("D2"), spot("F7"), is_finger: true)
    if is_canceled { tab.cancel_touch() } else { tab.finger_up() }
    expect tab.is_visible("Spare peg F7") == is_canceled and tab.count(css(".dragging")) == 0
  }
}

test "a span with several strands can be dragged to a peg that it can be hooked over" {
  tab = fold_green_band()
  drag(tab, spot("G5"), spot("E3"))
  tab.hover(css("h1"))
  expect caption(tab) == "Hooked the green band over E3."
}

test "a band that hangs on one peg can be dragged by the part that droops" {
  tab = try_board(board_of(["E2 G2"], spares: "A6", limit: 20))
  play(tab, ["G2"])

  // The loop ends half a gap below its peg, and can be taken from a little further down.
  paths: List<Text> = [band_path(tab, red)]
  for (below, is_taken) in [(52.0, true), (92.0, true), (98.0, false)] {
    expect taken_at(tab, spot("E2") + Point { y: below }, paths).has(red) == is_taken
  }

  drag(tab, spot("E2") + Point { y: 52.0 }, spot("A6"))
  expect readings(tab) == ["11.4 of 20"]
}

test "of two bands that share a span, a drag hooks the one that it began on" {
  set_time_limit(120s)
  is_finger = each(false, true)
  tab = open_for_dragging("/?puzzle=82", is_finger)
  play(tab, ["E4", "I5"])
  drag(tab, mid_span(tab, red, "F1", "G5"), spot("H2"), is_finger: is_finger)
  expect readings(tab) == ["15.4 of 18", "17.5 of 20"]
  tab.click("Undo")
  drag(tab, mid_span(tab, green, "F1", "G5"), spot("H2"), is_finger: is_finger)
  expect readings(tab) == ["14.1 of 18", "18.8 of 20"]
}

test "a drag isn't refused for what would happen to the band beside it" {
  set_time_limit(120s)
  is_finger = each(false, true)
  tab = open_for_dragging("/?puzzle=247", is_finger)
  play(tab, ["A1"])
  drag(tab, mid_span(tab, red, "F6", "H2"), spot("F2"), is_finger: is_finger)
  expect readings(tab)[red] == "11.3 of 21" and score(tab)[1] == "2"
  tab.click("Undo")
  drag(tab, mid_span(tab, green, "F6", "H2"), spot("F2"), is_finger: is_finger)
  expect caption(tab)
    == "Can’t hook the green band over F2: it would overstretch to 18.3, and its limit is 18."
  expect score(tab)[1] == "1"
}

test "wherever a press is on or beside a band, it takes the one that's drawn nearest" {
  set_time_limit(120s)
  var rng = random.new(each(0..4))

  // With so few pegs, the bands share spans and cross.
  board = random_board(edit rng, rng.between(3, 6), 0, 4)
  tab = try_board(board)
  paths = List.filled_by(4, band => band_path(tab, band))
  lines = paths.map(path => traced(path))
  var presses = 0
  while presses < 16 {
    anywhere = Point { x: 90.0 + 800.0 * rng.float(), y: 90.0 + 600.0 * rng.float() }
    aside = Point { x: rng.float() - 0.5, y: rng.float() - 0.5 } * 20.0
    point = nearest_on(lines[presses % 4], anywhere) + aside
    if board.pegs.any(peg => (center(peg) - point).length() < 50.0) { continue }

    // The browser may move a press by a pixel, which mustn't change the answer.
    wanted = drawn_nearest(lines, point)
    nudges = [Point { x: 1.5 }, Point { x: -1.5 }, Point { y: 1.5 }, Point { y: -1.5 }]
    if nudges.any(nudge => drawn_nearest(lines, point + nudge) != wanted) { continue }
    expect taken_at(tab, point, paths) == [wanted]
    presses += 1
  }
}

test "each of four bands on one span can be taken, even the outermost" {
  tab = try_board(board_of(["B4 H4", "B4 H4", "B4 H4", "B4 H4"], limit: 20))
  paths = List.filled_by(4, band => band_path(tab, band))
  for band, path in paths {
    expect taken_at(tab, nearest_on(traced(path), spot("E1")), paths) == [band]
  }
}

test "a band that's alone can be taken from a third of a gap to either side of its span" {
  tab = try_board(board_of(["A6 E1 I6"], limit: 30))
  paths: List<Text> = [band_path(tab, red)]
  for (aside, is_taken) in [(-40.0, false), (-33.0, true), (33.0, true), (40.0, false)] {
    expect taken_at(tab, spot("E6") + Point { y: aside }, paths).has(red) == is_taken
  }
}

test "in the middle of a snap, a press takes the band that's drawn there then" {
  tab = try_board(board_of(["A6 E1 I6", "A4 I4"], limit: 30))
  tab.set_reduced_motion(false)
  play(tab, ["E1"])
  wait(100ms)
  paths = [red, green].map(band => band_path(tab, band))

  // Red is on its way to row 6, so green would be nearer if both were at rest.
  press = nearest_on(traced(paths[red]), spot("D3"))
  expect press.y < 350.0
  expect taken_at(tab, press, paths) == [red]
}
