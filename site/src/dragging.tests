// Which band a drag takes.
import random
import test_tabs { BrowserTab, css, open_blank_tab, wait }
import ./drawing/point { Point, center }
import ./drawing/tracing { drawn_nearest, nearest_on, shows_loop, times_round, traced }
import ./page_helpers/acting { place, play, press_with }
import ./page_helpers/opening { code_of, load_draft, open_device }
import ./page_helpers/reading { caption, readings, score }
import ./rules/board { Board }
import ./rules/helpers { at, board_of }
import ./workshop/samples { random_board }

with test_tabs

const red = 0
const green = 1

// A finger is on a phone's screen.
fn open_for(address: Str, is_finger: Bool) -> BrowserTab {
  tab = open_device(address, has_touch: is_finger)
  if is_finger { tab.resize(390, 800) }
  tab.set_reduced_motion(true)
  tab
}

fn path_of(tab: BrowserTab, band: Int) -> Text {
  tab.attribute(css("#board .band-{band} .band-body"), "d") else panic("a band has a path")
}

// Presses on the band as it's drawn, halfway between two pegs, and drags it onto a third.
fn drag(tab: BrowserTab, band: Int, from: Str, to: Str, onto: Str, is_finger: Bool) {
  start = nearest_on(traced(path_of(tab, band)), center(at(from)).toward(center(at(to)), 0.5))
  (x, y) = place(onto)
  if is_finger {
    tab.finger_down(css("#board"), start.x, start.y)
    tab.finger_move(css("#board"), x, y)
    tab.finger_up()
  } else {
    tab.point_at(css("#board"), start.x, start.y)
    tab.pointer_down()
    tab.point_at(css("#board"), x, y)
    tab.pointer_up()
  }
}

test "of two bands that share a span, a drag hooks the one that it began on" {
  set_time_limit(120s)
  is_finger = each(false, true)
  tab = open_for("/?puzzle=82", is_finger)
  play(tab, ["E4", "I5"])
  drag(tab, red, "F1", "G5", "H2", is_finger)
  expect readings(tab) == ["15.4 of 18", "17.5 of 20"]
  tab.click("Undo")
  drag(tab, green, "F1", "G5", "H2", is_finger)
  expect readings(tab) == ["14.1 of 18", "18.8 of 20"]
}

test "a drag isn't refused for what would happen to the band beside it" {
  set_time_limit(120s)
  is_finger = each(false, true)
  tab = open_for("/?puzzle=247", is_finger)
  play(tab, ["A1"])
  drag(tab, red, "F6", "H2", "F2", is_finger)
  expect readings(tab)[red] == "11.3 of 21" and score(tab)[1] == "2"
  tab.click("Undo")
  drag(tab, green, "F6", "H2", "F2", is_finger)
  expect caption(tab)
    == "Can’t hook the green band over F2: it would overstretch to 18.3, and its limit is 18."
  expect score(tab)[1] == "1"
}

// Presses here, and lists the bands that were taken up, going by which of them changed shape.
fn taken_at(tab: BrowserTab, point: Point, at_rest: [Text]) -> List<Int> {
  tab.point_at(css("#board"), point.x, point.y)
  tab.pointer_down()
  taken = List.filled_by(at_rest.size, i => i).filter(band => path_of(tab, band) != at_rest[band])
  tab.press("escape")
  tab.pointer_up()
  taken
}

fn try_board(board: Board) -> BrowserTab {
  tab = open_blank_tab()
  tab.set_reduced_motion(true)
  load_draft(tab, code_of(board))
  tab.click("Try it")
  tab
}

test "wherever a press is on or beside a band, it takes the one that's drawn nearest" {
  set_time_limit(120s)
  var rng = random.new(each(0..4))

  // With so few pegs, the bands share spans and cross.
  board = random_board(edit rng, rng.between(3, 6), 0, 4)
  tab = try_board(board)
  paths = List.filled_by(4, band => path_of(tab, band))
  lines = paths.map(path => traced(path))
  var presses = 0
  while presses < 16 {
    anywhere = Point { x: 90.0 + 800.0 * rng.float(), y: 90.0 + 600.0 * rng.float() }
    aside = Point { x: rng.float() - 0.5, y: rng.float() - 0.5 } * 20.0
    point = nearest_on(lines[presses % 4], anywhere) + aside
    if board.pegs.any(peg => (center(peg) - point).length() < 50.0) { continue }

    // The browser may move a press by a pixel, which mustn't change the answer.
    wanted = drawn_nearest(lines, point)
    nudges = [Point { x: 1.5 }, Point { x: -1.5 }, Point { y: 1.5 }, Point { y: -1.5 }]
    if nudges.any(nudge => drawn_nearest(lines, point + nudge) != wanted) { continue }
    expect taken_at(tab, point, paths) == [wanted]
    presses += 1
  }
}

test "each of four bands on one span can be taken, even the outermost" {
  tab = try_board(board_of(["B4 H4", "B4 H4", "B4 H4", "B4 H4"], limit: 20))
  paths = List.filled_by(4, band => path_of(tab, band))
  for band, path in paths {
    expect taken_at(tab, nearest_on(traced(path), center(at("E1"))), paths) == [band]
  }
}

test "a band that's alone can be taken from a third of a gap to either side of its span" {
  tab = try_board(board_of(["A6 E1 I6"], limit: 30))
  paths: List<Text> = [path_of(tab, red)]
  for (aside, is_taken) in [(-40.0, false), (-33.0, true), (33.0, true), (40.0, false)] {
    expect taken_at(tab, center(at("E6")) + Point { y: aside }, paths).has(red) == is_taken
  }
}

test "in the middle of a snap, a press takes the band that's drawn there then" {
  tab = try_board(board_of(["A6 E1 I6", "A4 I4"], limit: 30))
  tab.set_reduced_motion(false)
  play(tab, ["E1"])
  wait(100ms)
  paths = [red, green].map(band => path_of(tab, band))

  // Red is on its way to row 6, so green would be nearer if both were at rest.
  press = nearest_on(traced(paths[red]), center(at("D3")))
  expect press.y < 350.0
  expect taken_at(tab, press, paths) == [red]
}

test "a band that's looped right round a peg shows its loop, which is why a hook is refused" {
  set_time_limit(120s)
  tab = open_for("/?puzzle=13", false)
  tab.press("w")
  tab.click("Copy puzzle 13")
  press_with(tab, "peg", "A7")
  tab.click("Try it")
  play(tab, ["A3", "C7", "I3"])
  (looped, peg) = (traced(path_of(tab, red)), center(at("E4")))
  expect times_round(looped, peg).abs() == 2 and shows_loop(looped, peg)
  drag(tab, red, "E4", "G7", "A7", false)
  expect caption(tab) == "Can’t hook the red band over A7: it would cross itself."

  tab.click("Edit from here")
  expect caption(tab).contains("Restrung the red band")
  tab.click("Try it")
  plain = traced(path_of(tab, red))
  expect times_round(plain, peg).abs() == 1 and not shows_loop(plain, peg)
  drag(tab, red, "E4", "G7", "A7", false)
  expect readings(tab)[red] == "19.6 of 33" and score(tab)[1] == "1"
}
