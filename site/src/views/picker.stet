// The dialog in which to choose a puzzle.
import icons { Icon }
import ../drawing/point { center, line_through, picture_height, picture_width }
import ../puzzles/catalog { PuzzleNumber }
import ../puzzles/puzzle { stars }
import ../rules/board { Board }
import ../state/commands
import ../state/progress
import ../state/screen
import ../state/shelf { Entry }
import ../workshop/draft { Draft }
import ../workshop/made
import ../workshop/title
import ./parts { Popup, Stars }
import ./workshop { FreshStarts }

pub view Picker() {
  live endless = progress.first_unsolved(catalog.first_endless)

  <Popup title="Puzzles">
    // This takes the focus when the last of "Your puzzles" is removed.
    <div class="picker" tabindex="-1">
      if not shelf.listed.is_empty() { <Shelf/> }
      for chapter in catalog.chapters {
        <h3 class="eyebrow">{chapter.title}</h3>
        <div class="tiles">
          for number in chapter.first..=chapter.last { <Tile number={number}/> }
        </div>
      }
      <div class="beyond">
        <section>
          <h3 class="eyebrow">"Endless"</h3>
          <p>
            "Each number from {catalog.first_endless} on strings a new board, which is the same for everyone."
          </p>
          <button on.click={commands.open_puzzle(@endless)}>"Play puzzle {@endless}"</button>
        </section>
        <section>
          <h3 class="eyebrow">"Workshop"</h3>
          <p>"Make a puzzle of your own, and send it by link."</p>
          <div class="row">
            <button class="primary" on.click={commands.run(:workshop)}>"Open the Workshop"</button>
            <FreshStarts/>
          </div>
        </section>
      </div>
      if shelf.listed.is_empty() { <Shelf/> }
    </div>
  </Popup>
}

view Shelf() {
  <h3 class="eyebrow">"Your puzzles"</h3>
  <div class="tiles shelf" tabindex="-1">
    for item in shelf.listed key item.entry.board_key {
      <MadeTile entry={item.entry} draft={item.draft}/>
    }
    if shelf.listed.is_empty() {
      <p>"A puzzle that you share, or open from a friend’s link, is kept here."</p>
    }
  </div>
}

view Tile(number: PuzzleNumber) {
  live puzzle = catalog.numbered(number)

  <button
    class="plain tile"
    aria-current={if screen.puzzle?.number() == number { "true" }}
    on.click={commands.open_puzzle(number)}
  >
    <Thumbnail board={@puzzle.board}/>
    <span class="title">"{number}. {@puzzle.title}"</span>
    <Stars count={progress.best(number).map(moves => @puzzle.stars_for(moves)) else 0}/>
  </button>
}

view MadeTile(entry: Entry, draft: Draft) {
  live is_open = screen.puzzle is some(opened)
    and opened.source is :made(_)
    and made.key_of(opened.puzzle.board) == entry.board_key

  name = title.shown(draft.title)

  <div class="made">
    <button
      class="plain tile"
      aria-current={if @is_open { "true" }}
      on.click={commands.open_made(entry.code)}
    >
      <Thumbnail board={draft.board}/>
      <span class="title" dir="auto">{name}</span>
      <Stars count={shelf.best(entry.board_key).map(moves => stars(moves, entry.par)) else 0}/>
    </button>
    <button class="icon small" aria-label="Remove {name}" on.click={shelf.remove(entry.board_key)}>
      <Icon name={icons.x}/>
    </button>
  </div>
}

pub view Thumbnail(board: Board) {
  <svg class="thumbnail" viewBox="0 0 {picture_width} {picture_height}" aria-hidden="true">
    for cup in board.cups key cup.name() {
      <circle class="cup" cx={center(cup).x} cy={center(cup).y} r="42"/>
    }
    for index, band in board.bands key index {
      <path class="band-{index}" d="{line_through(band.wraps.map(wrap => wrap.peg))} Z"/>
    }
    for peg in board.pegs key peg.name() {
      <circle cx={center(peg).x} cy={center(peg).y} r="22" fill="#4c565f"/>
    }
    for bead in board.beads key bead.name() {
      <circle cx={center(bead).x} cy={center(bead).y} r="32" fill="#2470e0"/>
    }
  </svg>
}
