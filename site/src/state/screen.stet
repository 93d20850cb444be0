// Which screen is showing.
import router
import ./bench
import ./game
import ./hand
import ./subject { Opened, Subject }

// What's being played, whether it's a puzzle or a draft, is `game.subject`.
pub type Screen = playing | building | bad_link

pub var current: Screen = first_screen()

// The puzzle that's on screen, if one is.
pub live puzzle: Opened? = if @current == :playing and game.subject is :puzzle(opened) {
  opened
} else {
  none
}

fn first_screen() -> Screen {
  if router.query("workshop") is not none { return :building }
  if router.query("made") is not none and game.last_opened.source is not :made(_) {
    :bad_link
  } else {
    :playing
  }
}

pub fn show_game(wanted: Subject) {
  switch_game(wanted)
  @current = :playing
}

// A try lasts only as long as it's showing.
pub fn show_workshop() {
  if game.subject is :draft(_, waiting) { switch_game(:puzzle(waiting)) }
  @current = :building
}

// Whatever is in hand belongs to the board that's going.
fn switch_game(next: Subject) {
  hand.let_go()
  game.switch_to(next)
}

// Another tab may change the draft, and then the board that's being tried isn't the draft's.
task end_stale_trial {
  run while game.subject is :draft(start, _) and start != bench.draft.board

  show_workshop()
}

// The address always names the puzzle, so that it can be reloaded or sent to a friend.
task show_in_address {
  restart on @current, @puzzle?.source

  if @current != :bad_link { router.replace(@puzzle?.source.address() else "?workshop") }
}
