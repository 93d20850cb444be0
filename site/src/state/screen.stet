// Which screen is showing.
import router
import ./game

pub type Screen = playing | building | bad_link

pub var current: Screen = first_screen()

fn first_screen() -> Screen {
  if router.query("workshop") is not none { return :building }
  if router.query("made") is not none and game.source is not :made(_) { :bad_link } else { :playing }
}

pub fn show(wanted: Screen) { @current = wanted }

// The address always names the puzzle, so that it can be reloaded or sent to a friend.
task show_in_address {
  restart on @current, game.source

  match @current {
    :playing => router.replace(game.source.address())
    :building => router.replace("?workshop")
    :bad_link => {}
  }
}
