// The player's best results, which the browser keeps.
import json { Json }
import storage
import ../puzzles/catalog { PuzzleNumber }

data Progress { fewest_moves: Map<Int, Int> = Map() }
Progress is Json

live saved = storage.slot("pull-the-peg.progress", Progress {})

pub fn best(number: PuzzleNumber) -> Int? { @saved.value.fewest_moves.get(number) }

pub fn record(number: PuzzleNumber, moves: Int) {
  @saved.change(it => it.fewest_moves[number] = min(moves, it.fewest_moves.get(number) else moves))
}

pub fn first_unsolved(from: PuzzleNumber) -> PuzzleNumber {
  var number = from
  while best(number) is not none { number = PuzzleNumber.of(number + 1) else break }
  number
}
