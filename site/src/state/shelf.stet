// The made puzzles that were shared or opened here, and the player's best results on them.
import json { Json }
import storage
import ../puzzles/puzzle { Puzzle }
import ../rules/board { Board }
import ../workshop/code { read }
import ../workshop/draft { Draft }
import ../workshop/made { key_of }

// The par is kept so that the list can show stars without a search.
pub data Entry { key board_key: Text, code: Text, par: Int }
Entry is Json

data Shelf { entries: List<Entry> = [], fewest_moves: Map<Text, Int> = Map() }
Shelf is Json

live saved = storage.slot("pull-the-peg.made", Shelf {})

// An entry, and the draft that its link holds.
pub data Listed { entry: Entry, draft: Draft }

// The newest comes first. A link that can't be read, as when its win is stale, is left out.
pub live listed: List<Listed> =
  @saved.value.entries.filter_map(entry => Listed { entry, draft: try read(entry.code) })

pub fn add(code: Str, puzzle: Puzzle) {
  entry = Entry { board_key: key_of(puzzle.board), code, par: puzzle.par() }
  @saved.change(it => {
    it.entries.retain(other => other.board_key != entry.board_key)
    it.entries.insert(0, entry)
  })
}

// An entry may have been saved when its puzzle had another par.
pub fn correct_par(code: Str, par: Int) {
  if not @saved.value.entries.any(entry => entry.code == code and entry.par != par) { return }
  @saved.change(it => {
    for edit entry in it.entries {
      if entry.code == code { entry.par = par }
    }
  })
}

pub fn remove(board_key: Str) {
  @saved.change(it => it.entries.retain(entry => entry.board_key != board_key))
}

pub fn best(board_key: Str) -> Int? { @saved.value.fewest_moves.get(board_key) }

pub fn record(board: Board, moves: Int) {
  board_key = key_of(board)
  @saved.change(it => {
    it.fewest_moves[board_key] = min(moves, it.fewest_moves.get(board_key) else moves)
  })
}
