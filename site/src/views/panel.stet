// What stands beside the board: the puzzle's name, the score and the tools.
import icons { Icon }
import ../puzzles/catalog
import ../state/commands
import ../state/game

pub view Brief() {
  <section class="brief">
    <p class="eyebrow">"Puzzle {game.number} · {catalog.chapter_title(game.number)}"</p>
    <h2>{game.puzzle.title}</h2>
    <p class="tip">{game.puzzle.tip}</p>
  </section>
}

pub view Score() {
  <dl class="score">
    <div><dt>"In cups"</dt><dd>"{game.board.beads_home()}/{game.board.beads.size}"</dd></div>
    <div><dt>"Moves"</dt><dd>"{game.line.moves.size}"</dd></div>
    <div><dt>"Par"</dt><dd>"{game.puzzle.par()}"</dd></div>
  </dl>
}

pub view Tools() {
  <div class="tools">
    <button disabled={not game.can_undo} on.click={commands.run(:undo)}>
      <Icon name={icons.undo_2}/>"Undo"
    </button>
    <button disabled={not game.can_redo} on.click={commands.run(:redo)}>
      <Icon name={icons.redo_2}/>"Redo"
    </button>
    <button disabled={not game.can_undo} on.click={commands.run(:restart)}>
      <Icon name={icons.rotate_ccw}/>"Restart"
    </button>
  </div>
}
