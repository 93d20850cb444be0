// Which screen is showing.
import router
import ./bench
import ./game

pub type Screen = playing | building | trying | bad_link

pub var current: Screen = first_screen()

fn first_screen() -> Screen {
  if router.query("workshop") is not none { return :building }
  if router.query("made") is not none and game.source is not :made(_) {
    :bad_link
  } else {
    :playing
  }
}

pub fn show(wanted: Screen) { @current = wanted }

// Another tab may change the draft, and then the board that's being tried isn't the draft's.
task end_stale_trial {
  run while @current == :trying and game.trial != bench.draft.board

  @current = :building
}

// The address always names the puzzle, so that it can be reloaded or sent to a friend.
task show_in_address {
  restart on @current, game.source

  match @current {
    :playing => router.replace(game.source.address())
    :building | :trying => router.replace("?workshop")
    :bad_link => {}
  }
}
