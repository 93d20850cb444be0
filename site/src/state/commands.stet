// What the buttons and the keyboard's shortcuts do.
import widgets/shortcuts
import ./game
import ./hand

pub type Command = undo | redo | restart | let_go

pub const all: List<shortcuts.Command<Command>> = [
  shortcuts.Command { id: Command.undo, label: "Undo", keys: "z" },
  shortcuts.Command { id: Command.redo, label: "Redo", keys: "y" },
  shortcuts.Command { id: Command.restart, label: "Restart", keys: "r" },
  shortcuts.Command { id: Command.let_go, label: "Let go", keys: "escape" },
]

pub fn run(command: Command) {
  // Whatever is in hand belongs to the position as it was.
  hand.let_go()
  match command {
    :undo => game.take_back()
    :redo => game.redo()
    :restart => game.restart()
    :let_go => {}
  }
}
