// A draft as a short text, which is what a link holds and what the browser saves.
//
// It's URL-safe base64 of these bytes, where a list is its size and then its items:
//
//     version, pegs, beads, cups, bands (each is its pegs and its limit), title, win, end mark
//
// A hole is its place in reading order. A pull is its peg, and a hook is `first_hook` plus its
// band, and then its span's two ends and its peg. The end mark shows that nothing has been cut off.
import codec
import cursor { Cursor }
import ../rules/grid { Hole, all_holes, columns }
import ../rules/hook { Hook }
import ../rules/moves { Move }
import ./draft { Draft }
import ./layout { Layout, Loop }

const version = 1
const first_hook = 64

// With this, the text ends in a letter, which no mail or chat program takes for punctuation.
const end_mark = 128

data Garbled {}

pub fn write(draft: Draft) -> Text {
  layout = Layout.of(draft.board)
  var out: List<u8> = [version]
  put_holes(edit out, layout.pegs)
  put_holes(edit out, layout.beads)
  put_holes(edit out, layout.cups)
  out.push(u8(layout.loops.size))
  for band in layout.loops {
    put_holes(edit out, band.pegs)
    out.push(u8(band.limit))
  }

  cursor.put_length_prefixed(edit out, draft.title)
  if draft.win is some(line) { out.append(line.flat_map(move => bytes_of(move))) }
  out.push(end_mark)
  codec.base64_url(out)
}

fn put_holes(edit out: List<u8>, holes: [Hole]) {
  out.push(u8(holes.size))
  out.append(holes.map(hole => byte_of(hole)))
}

fn byte_of(hole: Hole) -> u8 { u8(hole.y * columns + hole.x) }

fn bytes_of(move: Move) -> List<u8> {
  match move {
    :pull(peg) => [byte_of(peg)]
    :hook(hook) => [
      u8(first_hook + hook.band),
      byte_of(hook.from),
      byte_of(hook.to),
      byte_of(hook.peg),
    ]
  }
}

// A text may have been written when the rules were otherwise, so its win may have stopped working.
// The draft then has no win, unless the first few of those moves make one.
type Reading = sound(Draft) | stale_win(Draft)

// Anyone may have written the text. It's none unless the Workshop could have made this draft.
pub fn read(text: Str) -> Draft? {
  reading = decoded(text) catch _ { return none }
  if reading is :sound(draft) { draft } else { none }
}

// A maker's own draft outlasts a stale win.
pub fn read_saved(text: Str) -> Draft? {
  reading = decoded(text) catch _ { return none }
  match reading {
    :sound(draft) | :stale_win(draft) => draft
  }
}

fn decoded(text: Str) -> Reading {
  bytes = codec.from_base64_exact(text, codec.base64_url_safe) else fail Garbled {}
  var input = cursor.new(bytes)
  if input.u8() != version { fail Garbled {} }
  var layout = Layout {}
  layout.pegs = next_holes(edit input)
  layout.beads = next_holes(edit input)
  layout.cups = next_holes(edit input)
  for _ in 0..input.u8() {
    pegs = next_holes(edit input)
    layout.loops.push(Loop { pegs, limit: input.u8() })
  }

  title = input.length_prefixed().utf8() else fail Garbled {}
  var line = List<Move>()
  while input.rest != [end_mark] { line.push(next_move(edit input)) }

  var draft = Draft(layout)
  draft.retitle(title)
  draft.note_win(line)
  if draft.title != title { fail Garbled {} }
  if line.is_empty() or draft.win == line { :sound(draft) } else { :stale_win(draft) }
}

fn next_move(edit input: Cursor) -> Move {
  first = input.u8()
  if first < first_hook { return :pull(hole_of(first)) }
  [from, to, peg] = input.bytes(3).map(byte => hole_of(byte)) else fail Garbled {}
  :hook(Hook { band: first - first_hook, from, to, peg })
}

fn next_holes(edit input: Cursor) -> List<Hole> {
  count = input.u8()
  input.bytes(count).map(byte => hole_of(byte))
}

fn hole_of(byte: u8) -> Hole { all_holes.get(byte) else fail Garbled {} }
