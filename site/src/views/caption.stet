// The strip under the board, which says what's about to happen, or what just did.
import ../rules/grid { Hole }
import ../rules/moves { Move }
import ../state/bench
import ../state/commands
import ../state/game
import ../state/hand
import ../words
import ./parts { Stars }

pub view Caption() {
  live stars = if game.is_solved { game.subject.stars_for(game.line.moves.size) } else { none }

  <div
    class="caption"
    class.victory={game.is_solved and remark() is none}
    class.warns={hand.preview?.is_refused() == true or remark() is not none}
  >
    if @stars is some(count) { <Stars count={count}/> }
    <p role="status">{message()}</p>
    if @stars is not none {
      <button class="primary" autofocus on.click={commands.run(:next)}>"Next puzzle"</button>
    }
    if hand.chosen is some(peg) { <Choices peg={peg}/> }
  </div>
}

view Choices(peg: Hole) {
  <div class="choices" key={peg.name()} on.keydown.escape={Window.focus("peg-{peg.name()}")}>
    for i, hook in moves.allowed_hooks(game.board, peg) key i {
      <Choice move={:hook(hook)} is_first={i == 0}>
        <span class="swatch band-{hook.band}"></span>
        "Hook {words.band_names[hook.band]} {words.span(hook)}"
      </Choice>
    }
    <Choice move={:pull(peg)} is_first={false}>"Pull {peg.name()}"</Choice>
  </div>
}

view Choice(move: Move, is_first: Bool, children: view()) {
  <button
    id={if is_first { "first-choice" }}
    on.pointerenter={hand.point_at(move)}
    on.pointerleave={hand.point_away(move)}
    on.focus={hand.point_at(move)}
    on.blur={hand.point_away(move)}
    on.click={
      hand.play(move)
      Window.focus("board")
    }
  >
    children()
  </button>
}

// The first of these that has something to say gets the caption.
fn message() -> Text { remark() else verdict() else about_aim() else about_board() }

// Why the Workshop refused something during a try, until the maker aims at a move.
fn remark() -> Text? {
  if hand.aim is none and hand.grip is none { bench.remark?.text } else { none }
}

fn verdict() -> Text? {
  if game.is_solved { game.subject.verdict(game.line.moves.size) } else { none }
}

fn about_aim() -> Text? {
  if hand.advice is some(hint) and hand.aim == hint.move() { return words.advice(hint) }
  if hand.preview is some(plan) { return words.forecast(plan, game.board) }
  if hand.grip is not none { words.how_to_hook } else { none }
}

fn about_board() -> Text {
  if game.is_dead_end { return game.subject.dead_end(game.last_try) }
  if game.last_try is some(plan) { words.report(plan) } else { words.how_to_pull }
}
