import random
import ./samples { random_board, triangle, won_at_random, won_triangle }

// Links and saved drafts are out of our hands, so these bytes have to go on meaning this.
const triangle_bytes: List<u8> = [1, 3, 4, 45, 53, 1, 22, 1, 31, 1, 3, 45, 4, 53, 22, 0, 4, 128]

test "the won triangle's link is written as it was published" {
  expect write(won_triangle()) == codec.base64_url(triangle_bytes)
}

test "a draft reads back the same, and not at all if it's cut short" (seed: u32, typed: Text) {
  var rng = random.new(seed)
  board = random_board(edit rng, rng.between(3, 16), rng.between(0, 6), rng.between(0, 4))
  var draft = won_at_random(edit rng, board, 8) else Draft(Layout.of(board))
  draft.retitle(typed)
  text = write(draft)
  expect read(text) == draft
  for size in 0..text.size { expect read(text.first_bytes(size)) is none }
}

// Reads the won triangle's link, with some of its bytes replaced.
fn reads_with(from: Int, to: Int, bytes: [u8]) -> Bool {
  read(codec.base64_url(triangle_bytes[..from] + bytes + triangle_bytes[to..])) is not none
}

test "a link isn't read if it has been altered to something that the Workshop couldn't make" {
  expect reads_with(0, 0, []) and reads_with(14, 15, [41]) and reads_with(15, 16, [1, 'a'])
  expect not reads_with(0, 1, [2])  // Another version.
  expect not reads_with(1, 2, [4, 49])  // A peg at E6, under the band.
  expect not reads_with(1, 2, [4, 63])  // A peg off the board.
  expect not reads_with(5, 6, [2, 4])  // A bead on a peg.
  expect not reads_with(7, 8, [2, 31])  // Two cups in one hole.
  expect not reads_with(8, 9, [22])  // The bead starts in its cup.
  expect not reads_with(14, 15, [20]) and not reads_with(14, 15, [42])  // The limit.
  expect not reads_with(15, 16, [1, 255])  // A title that isn't text.
  expect not reads_with(15, 16, concat([[41], "a".repeat(41)]))
  expect not reads_with(16, 17, [45])              // A pull that doesn't win.
  expect not reads_with(17, 17, [45])              // A move after the win.
  expect not reads_with(16, 16, [200, 45, 4, 53])  // A hook of a band that isn't there.
}

test "a stale win spoils a link, but a saved draft keeps its board, and any moves that do win" {
  // The first pulls a peg that doesn't win, and the second plays on after the win.
  (from, to) = each((16, 17), (17, 17))
  text = codec.base64_url(triangle_bytes[..from] + [45] + triangle_bytes[to..])
  saved = read_saved(text) else panic("the board is lawful")
  expect read(text) is none and saved.board == won_triangle().board
  expect saved.win == if from == to { won_triangle().win } else { none }
}
