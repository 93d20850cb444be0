// Checks that all 9999 puzzles can be won in par, and in no fewer moves. Run it after any change to
// the rules, the solver or the generator, by `stet run slow/every_par.stet`.
import parallel
import /site/src/puzzles/catalog { PuzzleNumber }
import /site/src/puzzles/checks { has_exact_par }

fn main() -> u8 {
  numbers = List.filled_by(9999, i => PuzzleNumber(i + 1))
  wrong = parallel.filter(numbers, number => not has_exact_par(catalog.numbered(number)))
  for number in wrong { Log.line("Puzzle {number} has the wrong par.") }
  if not wrong.is_empty() { return 1 }

  Console.print("Every puzzle's par is exact.")
  0
}
