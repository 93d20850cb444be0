// Turning the draft into a link.
import browser
import ../puzzles/puzzle { Puzzle }
import ../workshop/code
import ../workshop/made
import ./bench
import ./shelf
import ./subject { Source }

// The puzzle is the one that a friend will see, since it's opened from the link.
pub data Shared { code: Text, link: Text, puzzle: Puzzle }

// This is none if the draft wasn't ready.
pub var shared: Shared? = none

pub fn share() {
  @shared = none
  written = code.write(bench.draft)
  puzzle = made.open(written) else return
  page_address = window.location.href.cut('?').0
  @shared = Shared { code: written, link: "{page_address}{Source.made(written).address()}", puzzle }
  shelf.add(written, puzzle)
}
