// What the buttons and the keyboard's shortcuts do.
import widgets/shortcuts
import ../puzzles/catalog { PuzzleNumber }
import ../puzzles/puzzle { Puzzle }
import ../workshop/made
import ./game { Source }
import ./hand
import ./progress
import ./screen { Screen }
import ./sound

pub type Command = undo | redo | restart | hint | next | puzzles | help | sound | let_go
pub type Popup = puzzles | help

pub var popup: Popup? = none

pub const all: List<shortcuts.Command<Command>> = [
  shortcuts.Command { id: Command.undo, label: "Undo", keys: "z" },
  shortcuts.Command { id: Command.redo, label: "Redo", keys: "y" },
  shortcuts.Command { id: Command.restart, label: "Restart", keys: "r" },
  shortcuts.Command { id: Command.hint, label: "Hint", keys: "h" },
  shortcuts.Command { id: Command.next, label: "Next puzzle", keys: "n" },
  shortcuts.Command { id: Command.puzzles, label: "All puzzles", keys: "p" },
  shortcuts.Command { id: Command.help, label: "How to play", keys: "?" },
  shortcuts.Command { id: Command.sound, label: "Sound on or off", keys: "m" },
  shortcuts.Command { id: Command.let_go, label: "Let go", keys: "escape" },
]

// The commands whose keys work on the screen that's showing.
pub live available: List<shortcuts.Command<Command>> =
  all.filter(command => applies(command.id, screen.current))

table applies(command: Command, showing: Screen) -> Bool {
  :puzzles or :help or :sound | _ => true
  _ | :playing => true
  _ | :bad_link => false
}

pub fn run(command: Command) {
  // Whatever is in hand belongs to the position as it was.
  hand.let_go()
  match command {
    :undo => game.take_back()
    :redo => game.redo()
    :restart => game.restart()
    :hint => hand.ask_for_hint()
    :next => open_puzzle(next_number())
    :puzzles => @popup = :puzzles
    :help => @popup = :help
    :sound => sound.toggle()
    :let_go => {}
  }
}

fn next_number() -> PuzzleNumber {
  number = game.number else return progress.first_unsolved(1)
  PuzzleNumber.of(number + 1) else 1
}

pub fn open_puzzle(number: PuzzleNumber) { open(:numbered(number), catalog.numbered(number)) }

pub fn open_made(code: Str) {
  open(:made(code), made.open(code) else panic("only a link that opens is listed"))
}

fn open(source: Source, puzzle: Puzzle) {
  hand.let_go()
  close_popup()
  game.open(source, puzzle)
  screen.show(:playing)
}

pub fn close_popup() { @popup = none }
