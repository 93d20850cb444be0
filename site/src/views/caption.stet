// The strip under the board, which says what's about to happen, or what just did.
import ../state/game
import ../state/hand
import ../words

pub view Caption() {
  <div class="caption" class.refusal={hand.preview?.is_refused() == true}>
    <p role="status">{message()}</p>
  </div>
}

fn message() -> Text {
  if game.is_solved {
    return "Solved in {game.line.moves.size.with_noun("move", "moves")}."
  }

  if hand.preview is some(plan) { return words.forecast(plan, game.board) }
  if game.board.bands.all(band => band.wraps.is_empty()) or game.board.pegs.size < 3 {
    return "Nothing is left that could move a bead. Undo, or restart."
  }

  if game.last_try is some(plan) { return words.report(plan) }
  "Point at a peg, or tap it, to see its snap. Then press it to pull."
}
