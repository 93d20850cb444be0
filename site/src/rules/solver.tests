import random
import ./band { Band }
import ./grid { all_holes }
import ./model
import ./notation { at, board_of, holes, lawful_board }
import ./positions { Look, look, reachable }

test "the solver finds the order that wins" {
  // The bead can't move while E4 stands in its way.
  board = board_of(["A5 E1 I5"], spares: "E4", beads: "E3", cups: "E4")
  :found(line) = solve(board, 1000) else panic("it found nothing")
  expect line.moves == [:pull(at("E4")), :pull(at("E1"))]
}

test "the solver uses hooks" {
  board = board_of(["A5 I5"], spares: "E1", beads: "E3", cups: "E4")
  :found(line) = solve(board, 1000) else panic("it found nothing")
  expect line.moves is [:hook(_), :pull(_)]
}

test "the solver tells a lost board from one that it hasn't finished searching" {
  board = board_of(["A5 E1 I5"], beads: "E3", cups: "A1")
  expect solve(board, 1000) is :impossible
  expect solve(board, 3) is :gave_up
}

test "the search shows every position that play can reach, once and by a shortest way" (seed: u32) {
  var rng = random.new(seed)
  chosen = rng.sample(all_holes, 7)
  pegs = chosen[..5]
  start = lawful_board(pegs, [model.tangle(edit rng, pegs)], beads: chosen[5..])

  var expected = Map<Look, Int>(), shown = Map<Look, Int>()
  for board, depth in reachable(start) { _ = expected.get_or_insert(look(board), depth) }
  answer = search(start, 1_000_000, line => {
    expect not shown.has(look(line.board))
    shown[look(line.board)] = line.moves.size
    false
  })

  expect answer is :impossible and shown == expected
}

fn fingerprint_of(band: Str) -> Fingerprint { fingerprint(board_of([band])) }

test "bands on the same pegs aren't alike if they visit them in another order" {
  expect fingerprint_of("A1 E1 E5 A5") == fingerprint_of("E5 A5 A1 E1")
  expect fingerprint_of("A1 E1 E5 A5") != fingerprint_of("A1 E1 A5 E5")

  // These have the very same spans, and differ only in which of the loops from E4 comes next.
  expect fingerprint_of("E4 D1 F1 E4 I3 I6 E4 B7 A5")
    != fingerprint_of("E4 D1 F1 E4 B7 A5 E4 I3 I6")
}

test "bands aren't alike if they pass on different sides of a peg" {
  pegs = holes("A1 C1 E1 C4")
  outside = Band.around(pegs, 99_000_000)
  var inside = outside
  inside.wraps[1] = Wrap(at("A1"), at("C1"), at("E1"), false)
  expect Board.of(pegs, [inside], [], []).map(board => fingerprint(board))
    != Board.of(pegs, [outside], [], []).map(board => fingerprint(board))
  expect Board.of(pegs, [inside], [], []) is not none
}
