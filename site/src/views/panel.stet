// What stands beside the board: the puzzle's name, the score and the tools.
import icons { Icon }
import ../puzzles/catalog
import ../rules/grid { length_unit }
import ../state/commands
import ../state/game
import ../state/hand
import ../state/subject { Opened }
import ../words
import ./pieces { PegHead }

pub view Brief(opened: Opened) {
  <section class="brief">
    <p class="eyebrow">
      match opened.source {
        :numbered(number) => "Puzzle {number} · {catalog.chapter_title(number)}"
        :made(_) => "Your puzzles"
      }
    </p>
    <h2 dir="auto">{opened.puzzle.title}</h2>
    <p class="tip">{opened.puzzle.tip}</p>
  </section>
}

// `target` is the number of moves to aim for, if there is one.
pub view Score(label: Str, target: Int?) {
  <dl class="score">
    <div><dt>"In cups"</dt><dd>"{game.board.beads_home()}/{game.board.beads.size}"</dd></div>
    <div><dt>"Moves"</dt><dd>"{game.line.moves.size}"</dd></div>
    <div>
      <dt>{label}</dt>
      <dd>
        if target is some(moves) { "{moves}" } else { "–" }
      </dd>
    </div>
  </dl>
}

// How far each band is stretched, or would be by the hook that's being aimed.
pub view Gauges() {
  <section class="gauges">
    <h3 class="eyebrow">"Stretch"</h3>
    <ul>
      for index, band in game.board.bands key index {
        <Gauge index={index} length={aimed_length(index) else band.length()} limit={band.limit}/>
      }
    </ul>
  </section>
}

fn aimed_length(index: Int) -> Int? {
  if hand.aim is not some(:hook(_)) { return none }
  match try hand.preview {
    :hook(hook, band) if hook.band == index => band.length()
    :refused_hook(hook, :too_long(length)) if hook.band == index => length
    else => none
  }
}

view Gauge(index: Int, length: Int, limit: Int) {
  <li class="band-{index}" class.over={length > limit}>
    <span class="name">{words.band_names[index]}</span>
    <span class="track"><span style.width="{min(100 * length / limit, 100)}%"></span></span>
    <span class="reading">"{words.length_text(length)} of {limit / length_unit}"</span>
  </li>
}

pub view Legend() {
  <ul class="legend">
    <li><PegSample is_spare={false}/>"A steel peg holds a band. Pull it to snap."</li>
    <li><PegSample is_spare={true}/>"A brass peg is spare. Hook a band on it."</li>
  </ul>
}

view PegSample(is_spare: Bool) {
  <svg viewBox="-22 -34 44 52" aria-hidden="true"><PegHead is_spare={is_spare}/></svg>
}

// The children are any more buttons for the same row.
pub view Tools(children: view()) {
  <div class="tools">
    <button disabled={not game.can_undo} on.click={commands.run(:undo)}>
      <Icon name={icons.undo_2}/>"Undo"
    </button>
    <button disabled={not game.can_redo} on.click={commands.run(:redo)}>
      <Icon name={icons.redo_2}/>"Redo"
    </button>
    <button disabled={not game.can_undo} on.click={commands.run(:restart)}>
      <Icon name={icons.rotate_ccw}/>"Restart"
    </button>
    children()
  </div>
  <button disabled={not game.has_moved} on.click={commands.run(:edit_from_here)}>
    <Icon name={icons.pencil}/>"Edit from here"
  </button>
}

pub view HintButton() {
  <button disabled={game.is_solved} on.click={commands.run(:hint)}>
    <Icon name={icons.lightbulb}/>"Hint"
  </button>
}
