import codec
import random
import ../puzzles/catalog
import ../puzzles/checks { has_exact_par }
import ../rules/notation { at, holes, pulls }
import ./draft { Draft }
import ./layout { Layout, Loop }
import ./samples { random_board, triangle, won_at_random, won_triangle }

test "a link opens with a shorter win than its maker's, if there is one" {
  var draft = won_triangle()
  draft.change(:toggle(:peg, at("A1")))
  expect open(code.write(draft)) is none
  draft.note_win(pulls("A1 E1"))
  puzzle = open(code.write(draft)) else panic("it's ready to share")
  expect puzzle.title == "Untitled" and puzzle.solution == pulls("E1") and puzzle.is_par_exact
}

test "a copy of a set puzzle gets the same par" {
  set_time_limit(120s)
  original = catalog.numbered(each(1..=18))
  var draft = Draft(Layout.of(original.board))
  draft.note_win(original.solution)
  puzzle = open(code.write(draft)) else panic("it's ready to share")
  expect puzzle.par() == original.par() and puzzle.is_par_exact
}

test "whatever byte of a link is changed, it's refused or its par is exact" (seed: u32) {
  var rng = random.new(seed)
  draft = won_at_random(edit rng, random_board(edit rng, 5, 2, 1), 4) else return
  var bytes = codec.from_base64(code.write(draft)) else panic("a code is base64")
  for _ in 0..20 {
    if open(codec.base64_url(bytes)) is some(puzzle) { expect has_exact_par(puzzle) }
    bytes = codec.from_base64(code.write(draft)) else panic("a code is base64")
    bytes[rng.below(bytes.size)] = u8(rng.below(70))
  }
}

fn key_with(routes: [Str], limit: Int = 30) -> Text {
  loops = routes.map(route => Loop { pegs: holes(route), limit })
  key_of(Layout { pegs: holes("A1 I1 E4 A7 I7 E7"), beads: holes("E3"), loops }.board())
}

test "boards share a key just when they look the same and have the same limits" {
  expect key_with(["A1 I1 E4"]) == key_with(["E4 A1 I1"])
  expect key_with(["A1 I1 E4"]) == key_with(["A1 E4 I1"])
  expect key_with(["A1 I1", "E4 A7 E7"], limit: 20) == key_with(["E4 A7 E7", "I1 A1"], limit: 20)
  expect key_with(["A1 I1 E4"]) != key_with(["A1 I1 E4"], limit: 31)

  // One has E7 inside it, and the other outside.
  expect key_with(["E4 I7 E7 A7"]) != key_with(["E4 A7 E7 I7"])

  // Saved results go by this text.
  expect key_of(won_triangle().board) == "A6 E1 I6, E3, E4, A6+E1+I6+ 22"
}
