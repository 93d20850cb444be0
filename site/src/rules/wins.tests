import random
import ./grid { all_holes, names }
import ./model
import ./notation { board_of, lawful_board, pulls }
import ./positions { reachable }

fn winning_pulls(pegs: Str) -> Text? {
  board = board_of(["A6 E1 I6"], spares: "A1", beads: "E3", cups: "E4")
  part = try winning_part(board, pulls(pegs))
  names(part.map(move => move.peg()))
}

test winning_pulls {
  "E1"       => "E1"
  "A1 E1"    => "A1 E1"
  "E1 A1"    => "E1"
  ""         => none
  "A1"       => none
  "B1 E1"    => none
  "A1 A1 E1" => none
}

test "a search that runs out keeps the known win, and doesn't call it the shortest" {
  board = board_of(["A6 E1 I6"], spares: "A1", beads: "E3", cups: "E4")
  known = winning_part(board, pulls("A1 E1")) else panic("those moves win")
  expect improve(board, known, 1000) == Best { moves: pulls("E1"), is_shortest: true }
  expect improve(board, known, 0) == Best { moves: known, is_shortest: false }
}

test "given enough effort, the search settles on as few moves as a plain one does" (seed: u32) {
  var rng = random.new(seed)
  chosen = rng.sample(all_holes, 7)
  (pegs, beads) = (chosen[..5], chosen[5..])
  band = model.tangle(edit rng, pegs)
  var end = lawful_board(pegs, [band], beads: beads)
  var known = List<Move>()
  for _ in 0..6 {
    move = rng.choice(candidates(end)) else break
    end = after(copy end, move) else continue
    known.push(move)
  }

  start = lawful_board(pegs, [band], beads: beads, cups: end.beads)
  win = winning_part(start, known) else panic("the cups are where the moves sent the beads")
  best = improve(start, win, 1_000_000_000)
  fewest = reachable(start).filter((board, _) => board.is_solved()).values().min()
  expect best.is_shortest and best.moves.size == fewest
}
