import ./grid { names }
import ./model
import ./notation { at, board_of, holes, pegs_of }

fn beads_after(peg: Str, take board: Board) -> Text {
  _ = board.pull(at(peg))
  names(board.beads)
}

test "only the beads in the swept area are flicked, and each by one hole" {
  // E2 is inside, G5 is where the band lands, C3 is under the old band, and the rest are clear.
  board = board_of(["A5 E1 I5 E7"], beads: "E2 G5 C3 B2 E6")
  expect beads_after("E1", board) == "E3 G6 C3 B2 E6"
}

test "a bead behind a peg that catches the band is left alone" {
  board = board_of(["A5 E1 I5"], spares: "E3", beads: "D3 E4")
  expect beads_after("E1", board) == "D4 E4"
}

test "a dent flicks beads outward" {
  expect beads_after("C5", board_of(["A2 C5 E2 E7 A7"], beads: "C3")) == "C2"
}

test "a stretch that's dragged off its peg flicks the snap's way, if that's forward for it" {
  board = board_of(["A1 D2 I2 I7 A7"], beads: "B3 F3")
  expect beads_after("A1", board) == "C4 G4"
}

test "every band on the peg snaps, and their directions are added" {
  var board = board_of(["A1 I5 A5", "A1 E1 E7"], beads: "C3 D2 B4")
  _ = board.pull(at("A1"))
  expect names(board.beads) == "D4 E2 B5"
  expect board.bands.map(band => pegs_of(band)) == ["A5 I5", "E1 E7"]
}

// Puzzle 16 can reach this band by several orders of moves, which list it from different pegs. The
// pull used to clash after some of them, and not after others.
test "a band that goes round the pulled peg twice always snaps the same way" {
  corners = holes("A1 D5 F4 H3 I7 G7 F4 D5 B4")
  start = each(0..corners.size)
  board = board_of([names(corners[start..] + corners[..start])], beads: "D3 E3")
  expect beads_after("D5", board) == "E2 F2"
}

test "a band strikes a bead that it sweeps over, even one that it didn't have to cross" {
  board = board_of(["F2 B1 I6 D2 I6 D2"], beads: "F3")
  snapped = board.plan_pull(at("D2")).snaps[0].band
  expect model.winds_the_same(board.bands[0], snapped, holes("F2 B1 I6 F3"))
  expect beads_after("D2", board) == "G2"
}

test "a peg or the rim stops a bead" {
  expect beads_after("E1", board_of(["A5 E1 I5"], spares: "E3", beads: "E2")) == "E2"
  expect beads_after("E1", board_of(["A7 E1 I7"], beads: "E7")) == "E7"
}

test "beads in a row move together" {
  expect beads_after("E1", board_of(["A5 E1 I5"], beads: "E2 E3 E4")) == "E3 E4 E5"
}

fn expect_clash(peg: Str, board: Board, clashes: Str) {
  var tried = copy board
  expect tried.pull(at(peg)) fails PullRefusal.clash
  expect tried == board
  expect names(board.plan_pull(at(peg)).clashes()) == clashes
}

test "a pull is refused if two flicked beads would meet" {
  expect_clash("A1", board_of(["A1 I3 E3", "A1 G5 G7"], beads: "F3 E4"), "F4")
}

test "a pull is refused if a bead would land on one that stays, or one that's stopped" {
  expect_clash("E1", board_of(["A5 E1 I5"], beads: "D5 D6 F5 F6"), "D6 F6")
  expect_clash("E1", board_of(["A7 E1 I7"], beads: "E6 E7"), "E7")
}

test "a peg can't be pulled twice" {
  var board = board_of(["A5 E1 I5"])
  _ = board.pull(at("E1"))
  expect board.pull(at("E1")) fails PullRefusal.no_peg
}

test "a cup doesn't protect its bead" {
  var board = board_of(["A5 E1 I5"], beads: "E2 G4", cups: "E2 G5")
  _ = board.pull(at("E1"))
  expect names(board.beads) == "E3 G5" and board.beads_home() == 1 and not board.is_solved()
}

test "a board can't start with a shared hole, or a band that's loose or too long" {
  pegs = holes("A1 E1 E4")
  expect Board.of(pegs, [Band.around(pegs, 12_000_000)], holes("B5"), []) is not none
  expect Board.of(pegs, [Band.around(pegs, 11_999_999)], holes("B5"), []) is none
  expect Board.of(holes("A1 E1"), [Band.around(pegs, 12_000_000)], [], []) is none
  expect Board.of(pegs, [], holes("B5 B5"), []) is none
  expect Board.of(pegs, [], holes("E4"), []) is none
}

test "a board can't start with two pegs in one hole" {
  expect Board.of(holes("A1 E1"), [], [], []) is not none
  expect Board.of(holes("A1 E1 A1"), [], [], []) is none
}

test "a board can't start with a band that runs through a peg, or doesn't join up" {
  band = Band.around(holes("A1 E1 E4"), 99_000_000)
  pegs = holes("A1 E1 E4 C2")
  expect Board.of(pegs, [band], [], []) is not none
  expect Board.of(holes("A1 E1 E4 C1"), [band], [], []) is none
  expect Board.of(pegs, [Band { ..band, wraps: band.wraps[..2] }], [], []) is none
  expect Board.of(pegs, [Band { ..band, wraps: band.wraps.reversed() }], [], []) is none
  expect Board.of(pegs, [Band.around(holes("A1 E1 E1 E4"), 99_000_000)], [], []) is none
}
