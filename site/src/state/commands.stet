// What the buttons and the keyboard's shortcuts do.
import widgets/shortcuts
import ../puzzles/catalog { PuzzleNumber }
import ../workshop/layout { Layout }
import ../workshop/made
import ../workshop/tool { Tool }
import ./bench
import ./game
import ./hand
import ./progress
import ./screen
import ./sharing
import ./shelf
import ./sound
import ./subject { Opened }

pub type Command =
  | undo
  | redo
  | restart
  | hint
  | next
  | puzzles
  | help
  | sound
  | let_go
  | workshop
  | start_empty
  | start_copy
  | edit_from_here
  | choose(Tool)
  | try_draft
  | put_cups
  | share

pub type Popup = puzzles | help | share

pub var popup: Popup? = none

pub const all: List<shortcuts.Command<Command>> = [
  shortcuts.Command { id: Command.undo, label: "Undo", keys: "z" },
  shortcuts.Command { id: Command.redo, label: "Redo", keys: "y" },
  shortcuts.Command { id: Command.restart, label: "Restart", keys: "r" },
  shortcuts.Command { id: Command.hint, label: "Hint", keys: "h" },
  shortcuts.Command { id: Command.edit_from_here, label: "Edit from here", keys: "e" },
  shortcuts.Command { id: Command.next, label: "Next puzzle", keys: "n" },
  shortcuts.Command { id: Command.puzzles, label: "All puzzles", keys: "p" },
  shortcuts.Command { id: Command.help, label: "How to play", keys: "?" },
  shortcuts.Command { id: Command.sound, label: "Sound on or off", keys: "m" },
  shortcuts.Command { id: Command.let_go, label: "Let go", keys: "escape" },
  shortcuts.Command { id: Command.choose(:piece(:peg)), label: "Workshop: pegs", keys: "1" },
  shortcuts.Command { id: Command.choose(:piece(:bead)), label: "Workshop: beads", keys: "2" },
  shortcuts.Command { id: Command.choose(:piece(:cup)), label: "Workshop: cups", keys: "3" },
  shortcuts.Command { id: Command.choose(:band), label: "Workshop: bands", keys: "4" },
  shortcuts.Command { id: Command.try_draft, label: "Workshop: try it", keys: "t" },
  shortcuts.Command { id: Command.share, label: "Workshop: share", keys: "s" },
  shortcuts.Command { id: Command.workshop, label: "Workshop: open, or go back", keys: "w" },
]

// The commands whose keys work on the screen that's showing.
pub live available: List<shortcuts.Command<Command>> = all.filter(command => applies(command.id))

fn applies(command: Command) -> Bool {
  match command {
    :undo | :redo | :let_go => screen.current != :bad_link
    :restart => screen.current == :playing
    :edit_from_here => screen.current == :playing and game.has_moved
    :hint | :next => screen.puzzle is not none
    :share => screen.current == :building or game.subject is :draft(_, _)
    :choose(_) | :try_draft => screen.current == :building
    else => true
  }
}

pub fn run(command: Command) {
  // Whatever is in hand belongs to the position as it was.
  hand.let_go()
  bench.clear_remark()
  bench.end_undo_step()
  match command {
    :undo if screen.current == :building => bench.take_back()
    :redo if screen.current == :building => bench.redo()
    :undo => game.take_back()
    :redo => game.redo()
    :restart => game.restart()
    :hint => if screen.puzzle is some(opened) { hand.ask_for_hint(opened.puzzle) }
    :next => open_puzzle(next_number())
    :puzzles => @popup = :puzzles
    :help => @popup = :help
    :sound => sound.toggle()
    :let_go => bench.empty_hands()
    :workshop => open_workshop()
    :start_empty => start_from(Layout {})
    :start_copy => start_from(Layout.of(game.last_opened.puzzle.board))
    :edit_from_here => edit_from_here()
    :choose(tool) => bench.choose(tool)
    :try_draft => try_draft()
    :put_cups => if bench.put_cups(game.line) { open_workshop() }
    :share => {
      sharing.share()
      @popup = :share
    }
  }
}

fn try_draft() {
  close_popup()
  screen.show_game(:draft(bench.draft.board, game.last_opened))
  Window.focus("board")
}

fn start_from(layout: Layout) {
  bench.start_from(layout)
  open_workshop()
}

fn edit_from_here() {
  bench.start_from_position(
    game.board,
    if game.subject is :draft(_, _) { bench.draft.title } else { "" },
  )
  open_workshop()
}

fn open_workshop() {
  close_popup()
  screen.show_workshop()
  Window.focus("tool-{bench.tool.name()}")
}

fn next_number() -> PuzzleNumber {
  number = game.last_opened.number() else return progress.first_unsolved(1)
  PuzzleNumber.of(number + 1) else 1
}

pub fn open_puzzle(number: PuzzleNumber) {
  open(Opened { source: :numbered(number), puzzle: catalog.numbered(number) })
}

pub fn open_made(code: Str) {
  puzzle = made.open(code) else panic("only a link that opens is listed")
  shelf.correct_par(code, puzzle.par())
  open(Opened { source: :made(code), puzzle })
}

fn open(opened: Opened) {
  close_popup()
  screen.show_game(:puzzle(opened))
}

pub fn close_popup() { @popup = none }
