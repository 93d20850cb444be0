// The strip under the board, which says what's about to happen, or what just did.
import ../rules/grid { Hole }
import ../rules/moves { Move }
import ../state/bench
import ../state/game
import ../state/hand
import ../words
import ./parts { Stars }
import ../state/commands

pub view Caption() {
  live has_stars = game.is_solved and game.trial is none

  <div
    class="caption"
    class.victory={game.is_solved and remark() is none}
    class.refusal={hand.preview?.is_refused() == true or remark() is not none}
  >
    if @has_stars {
      <Stars count={game.puzzle.stars_for(game.line.moves.size)}/>
    }
    <p role="status">{message()}</p>
    if @has_stars {
      <button class="primary" autofocus on.click={commands.run(:next)}>"Next puzzle"</button>
    }
    if hand.chosen is some(peg) { <Choices peg={peg}/> }
  </div>
}

view Choices(peg: Hole) {
  <div class="choices" key={peg.name()} on.keydown.escape={Window.focus("peg-{peg.name()}")}>
    for i, hook in moves.allowed_hooks(game.board, peg) key i {
      <Choice move={:hook(hook)} is_first={i == 0}>
        <span class="swatch band-{hook.band}"></span>
        "Hook {words.band_names[hook.band]} {words.span(hook)}"
      </Choice>
    }
    <Choice move={:pull(peg)} is_first={false}>"Pull {peg.name()}"</Choice>
  </div>
}

view Choice(move: Move, is_first: Bool, children: view()) {
  <button
    id={if is_first { "first-choice" }}
    on.pointerenter={hand.point_at(move)}
    on.pointerleave={hand.point_away(move)}
    on.focus={hand.point_at(move)}
    on.blur={hand.point_away(move)}
    on.click={
      hand.play(move)
      Window.focus("board")
    }
  >
    children()
  </button>
}

// Why the Workshop refused something during a try, until the maker aims at a move.
fn remark() -> Text? {
  if hand.aim is none and hand.grip is none { bench.remark?.text } else { none }
}

fn message() -> Text {
  if remark() is some(text) { return text }
  if game.is_solved and game.trial is not none {
    return "You won your draft in {game.line.moves.size.with_noun("move", "moves")}."
  }

  if game.is_solved { return words.verdict(game.line.moves.size, game.puzzle) }

  if hand.advice is some(hint) and hand.aim == hint.move() { return words.advice(hint) }
  if hand.preview is some(plan) { return words.forecast(plan, game.board) }
  if hand.grip is not none { return "Let go on a brass peg to hook the band over it." }

  // It takes three pegs to make a corner that has any area to sweep.
  if game.board.bands.all(band => band.wraps.is_empty()) or game.board.pegs.size < 3 {
    if game.trial is none {
      return "Nothing is left that could move a bead. Undo, or restart."
    }

    report = game.last_try.map(plan => "{words.report(plan)} ") else ""
    return "{report}Nothing is left that could move a bead."
  }

  if game.last_try is some(plan) { return words.report(plan) }
  "Point at a peg, or tap it, to see its snap. Then press it to pull."
}
