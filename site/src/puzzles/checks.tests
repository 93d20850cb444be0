import ../rules/notation { at }
import ./catalog

test "a par isn't exact if its solution doesn't win, or a shorter one does" {
  puzzle = catalog.numbered(1)
  detour = [moves.Move.pull(at("G5"))] + puzzle.solution
  expect has_exact_par(puzzle)
  expect not has_exact_par(Puzzle { ..puzzle, solution: puzzle.solution[..1] })
  expect not has_exact_par(Puzzle { ..puzzle, solution: detour })
}
