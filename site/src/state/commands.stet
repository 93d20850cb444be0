// What the buttons and the keyboard's shortcuts do.
import widgets/shortcuts
import ../puzzles/catalog { PuzzleNumber }
import ./game
import ./hand
import ./sound

pub type Command = undo | redo | restart | hint | next | puzzles | help | sound | let_go
pub type Popup = puzzles | help

pub var popup: Popup? = none

pub const all: List<shortcuts.Command<Command>> = [
  shortcuts.Command { id: Command.undo, label: "Undo", keys: "z" },
  shortcuts.Command { id: Command.redo, label: "Redo", keys: "y" },
  shortcuts.Command { id: Command.restart, label: "Restart", keys: "r" },
  shortcuts.Command { id: Command.hint, label: "Hint", keys: "h" },
  shortcuts.Command { id: Command.next, label: "Next puzzle", keys: "n" },
  shortcuts.Command { id: Command.puzzles, label: "All puzzles", keys: "p" },
  shortcuts.Command { id: Command.help, label: "How to play", keys: "?" },
  shortcuts.Command { id: Command.sound, label: "Sound on or off", keys: "m" },
  shortcuts.Command { id: Command.let_go, label: "Let go", keys: "escape" },
]

pub fn run(command: Command) {
  // Whatever is in hand belongs to the position as it was.
  hand.let_go()
  match command {
    :undo => game.take_back()
    :redo => game.redo()
    :restart => game.restart()
    :hint => hand.ask_for_hint()
    :next => open_puzzle(PuzzleNumber.of(game.number + 1) else 1)
    :puzzles => @popup = :puzzles
    :help => @popup = :help
    :sound => sound.toggle()
    :let_go => {}
  }
}

pub fn open_puzzle(number: PuzzleNumber) {
  hand.let_go()
  close_popup()
  game.open(number)
}

pub fn close_popup() { @popup = none }
