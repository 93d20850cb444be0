import random
import ../puzzles/catalog
import ../rules/grid { all_holes, turn }
import ../rules/model
import ../rules/moves
import ../rules/notation { at, holes }
import ./samples { random_board, triangle }

test "an edit that would make an unlawful board is refused, with the hole that's at fault" {
  expect triangle().after(:toggle(:peg, at("E6"))).board() fails Fault.over_peg(0, at("E6"))
  expect triangle().after(:toggle(:bead, at("E1"))).board() fails Fault.shared_hole(at("E1"))
  expect triangle().after(:toggle(:peg, at("E3"))).board() fails Fault.shared_hole(at("E3"))
  expect triangle().after(:toggle(:peg, at("I6"))).board() fails Fault.missing_peg(0, at("I6"))
  expect Layout { cups: holes("A1 A1") }.board() fails Fault.shared_hole(at("A1"))
}

test "a cup may lie under a peg or a bead, and a bead under a band" {
  board = Layout { ..triangle(), beads: holes("E3 E6"), cups: holes("E3 E1") }.board()
  expect board.cups == holes("E1 E3") and board.beads == holes("E3 E6")
}

test "a band needs two or more different pegs, and has to take in any that it runs over" {
  layout = Layout { pegs: holes("A6 E1 I6 E6") }
  expect layout.after(:string(holes("A6 E1 I6"))).board() fails Fault.over_peg(0, at("E6"))
  expect layout.after(:string(holes("A6"))).board() fails Fault.too_few_pegs
  expect layout.after(:string(holes("E1 A6 E1 I6"))).board() fails Fault.repeated_peg(at("E1"))
  expect layout.after(:string(holes("A6 E1"))).board().bands.size == 1
}

test "a band keeps a peg that it runs straight past on its right" {
  // Going west along the bottom, its right is the inside. Going east, it's the outside.
  (route, times_round) = each(("A6 E1 I6 E6", 1), ("A6 E6 I6 E1", 0))
  board = Layout { pegs: holes(route), loops: [Loop(holes(route))] }.board()
  expect model.times_round(board.bands[0], at("E6")) == times_round
}

test "a limit starts one above the rounded length, and can be from that length to 20 above it" {
  expect triangle().loops[0].limit == 22 and Loop(holes("B2 H2")).limit == 13
  for limit in 0..60 {
    board = some(triangle().after(:set_limit(0, limit)).board()) catch _ { none }
    expect board.map(it => it.bands[0].limit)
      == if limit is 21..=41 { limit * length_unit } else { none }
  }
}

test "there can be 16 pegs, 6 beads, 6 cups and 4 bands, and no more" {
  full = Layout {
    pegs: all_holes[..16],
    beads: all_holes[20..26],
    cups: all_holes[20..26],
    loops: List.filled(4, Loop(holes("A1 B1"))),
  }

  expect Layout.of(full.board()) == full
  expect full.after(:toggle(:peg, at("I7"))).board() fails Fault.too_many(:peg)
  expect full.after(:toggle(:bead, at("I7"))).board() fails Fault.too_many(:bead)
  expect full.after(:toggle(:cup, at("I7"))).board() fails Fault.too_many(:cup)
  expect full.after(:string(holes("A1 B1"))).board() fails Fault.too_many_bands
}

test "a numbered puzzle's board can be copied exactly" {
  board = catalog.numbered(each(1..=40)).board
  copied = Layout.of(board).board()
  expect copied.pegs == board.pegs and copied.bands == board.bands
  expect copied.beads.sorted() == board.beads.sorted()
    and copied.cups.sorted() == board.cups.sorted()
}

test "any route is either a taut band or refused for a peg that it runs over" (seed: u32) {
  var rng = random.new(seed)
  pegs = rng.sample(all_holes[..27], 8)
  route = rng.sample(pegs, rng.between(2, 6))
  run_over = pegs.filter(peg => {
    List.filled_by(route.size, i => peg.is_between(route[i], route[(i + 1) % route.size])).has(true)
  })

  board = Layout { pegs, loops: [Loop(route)] }.board() catch fault {
    expect fault is :over_peg(0, peg) and run_over.has(peg)
    return
  }

  expect run_over.is_empty()
  model.expect_taut(board.bands[0], pegs)
  for wrap in board.bands[0].wraps {
    expect wrap.is_clockwise() == (turn(wrap.from, wrap.peg, wrap.to) >= 0)
  }
}

test "on the fullest boards, play keeps each band taut, and wound round the pegs as it was" (
  seed: u32,
) {
  set_time_limit(120s)
  var rng = random.new(seed)
  var board = random_board(edit rng, 16, 6, 4)
  for _ in 0..24 {
    move = rng.choice(moves.candidates(board)) else break
    next = moves.after(board, move) else continue
    others = next.pegs.filter(peg => peg != move.peg())
    for i, band in next.bands {
      if band.wraps.size > 1 { model.expect_taut(band, next.pegs) }
      if band.wraps.size > 1 { expect model.winds_the_same(board.bands[i], band, others) }
    }

    board = next
  }
}
