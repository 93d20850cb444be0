// The dialog in which to choose a puzzle.
import ../drawing/point { center, line_through, picture_height, picture_width }
import ../puzzles/catalog { PuzzleNumber }
import ../rules/board { Board }
import ../state/commands
import ../state/game
import ../state/progress
import ./parts { Popup, Stars }

pub view Picker() {
  live endless = progress.first_unsolved(catalog.first_endless)

  <Popup title="Puzzles">
    for chapter in catalog.chapters {
      <h3 class="eyebrow">{chapter.title}</h3>
      <div class="tiles">
        for number in chapter.first..=chapter.last { <Tile number={number}/> }
      </div>
    }
    <h3 class="eyebrow">"Endless"</h3>
    <div class="endless">
      <p>
        "Each number from {catalog.first_endless} on strings a new board, which is the same for everyone."
      </p>
      <button on.click={commands.open_puzzle(@endless)}>"Play puzzle {@endless}"</button>
    </div>
  </Popup>
}

view Tile(number: PuzzleNumber) {
  live puzzle = catalog.numbered(number)

  <button
    class="plain tile"
    aria-current={if number == game.number { "true" }}
    on.click={commands.open_puzzle(number)}
  >
    <Thumbnail board={@puzzle.board}/>
    <span class="title">"{number}. {@puzzle.title}"</span>
    <Stars count={progress.best(number).map(moves => @puzzle.stars_for(moves)) else 0}/>
  </button>
}

view Thumbnail(board: Board) {
  <svg class="thumbnail" viewBox="0 0 {picture_width} {picture_height}" aria-hidden="true">
    for index, band in board.bands key index {
      <path class="band-{index}" d="{line_through(band.wraps.map(wrap => wrap.peg))} Z"/>
    }
    for peg in board.pegs key peg.name() {
      <circle cx={center(peg).x} cy={center(peg).y} r="22" fill="#4c565f"/>
    }
    for bead in board.beads key bead.name() {
      <circle cx={center(bead).x} cy={center(bead).y} r="32" fill="#2470e0"/>
    }
  </svg>
}
