// Makes a puzzle from a seed. It strings some bands, scatters some beads, and puts the cups where
// a search finds that the beads can be sent. So every puzzle can be solved, and its par is exact.
import random { Rng }
import ../rules/band { Band }
import ../rules/board { Board }
import ../rules/grid { Hole, all_holes, distance, length_unit, turn }
import ../rules/solver { Line }
import ../rules/wrap { is_earlier }
import ./puzzle { Puzzle }

const par = 4
const bead_count = 3

// The search for goals stops here, so that a puzzle opens promptly.
const max_positions = 2500

const adjectives: List<Text> = [
  "Crooked", "Taut", "Sly", "Jumpy", "Lopsided", "Wiry", "Restless", "Knotty", "Springy",
]

const nouns: List<Text> = ["Cradle", "Catapult", "Harp", "Cobweb", "Loom", "Rigging", "Snare"]

pub fn generate(seed: Int) -> Puzzle {
  var rng = random.new(seed)
  title = "{adjectives[rng.below(adjectives.size)]} {nouns[rng.below(nouns.size)]}"
  loop {
    strung = strung_board(edit rng) else continue
    in_reach = holes_in_reach(strung)
    if in_reach.size < bead_count { continue }
    beads = rng.sample(in_reach, bead_count)
    start = Board.of(strung.pegs, strung.bands, beads, []) else continue
    goal = rng.choice(goals(start)) else continue
    board = Board.of(start.pegs, start.bands, beads, goal.board.beads) else continue
    tip = "This board was strung at random. It can be solved in {par} moves, and no fewer."
    return Puzzle { title, tip, board, solution: goal.moves }
  }
}

// The arrangements of the beads that take exactly `par` moves, and use none of their first holes.
fn goals(start: Board) -> List<Line> {
  var reached = Set<List<Hole>>(), found = List<Line>()
  _ = solver.search(start, max_positions, line => {
    is_new = reached.add(line.board.beads.sorted())
    all_moved = not line.board.beads.any(bead => start.beads.has(bead))
    if is_new and all_moved and line.moves.size == par { found.push(line) }
    line.moves.size > par
  })

  found
}

// The empty holes that a first pull would sweep, and that no band lies over.
fn holes_in_reach(board: Board) -> List<Hole> {
  pushes = board.pegs.flat_map(peg => board.plan_pull(peg).pushes)
  spans = board.bands.flat_map(band => band.wraps)
  all_holes.filter(hole => {
    pushes.any(push => push.sweep.covers(hole))
      and not board.pegs.has(hole)
      and not spans.any(span => hole.is_between(span.peg, span.to))
  })
}

// Two bands that share no span, and one or two spare pegs.
fn strung_board(edit rng: Rng) -> Board? {
  pegs = scattered_pegs(edit rng)
  first = try random_band(edit rng, pegs)
  second = try random_band(edit rng, pegs)
  if first.wraps.any(wrap => second.leans_on(wrap.peg) and second.leans_on(wrap.to)) { return none }
  board = try Board.of(pegs, [first, second], [], [])
  if pegs.count(peg => board.is_spare(peg)) is 1..=2 { board } else { none }
}

fn scattered_pegs(edit rng: Rng) -> List<Hole> {
  var pegs = List<Hole>()
  for hole in rng.sample(all_holes, all_holes.size) {
    has_room = pegs.all(peg => distance(peg, hole) >= 2 * length_unit)
    if has_room and pegs.size < 9 { pegs.push(hole) }
  }

  all_holes.filter(hole => pegs.has(hole))
}

// The band goes once round a hole in its middle, so it never crosses itself.
fn random_band(edit rng: Rng, pegs: [Hole]) -> Band? {
  middle = try rng.choice(all_holes)
  var corners = rng.sample(pegs, rng.between(3, 5))
  corners.sort_with((a, b) => is_earlier(middle, a, b))
  band = Band.around(corners, 0)
  for wrap in band.wraps {
    if turn(middle, wrap.peg, wrap.to) <= 1 { return none }
    if pegs.any(peg => peg.is_between(wrap.peg, wrap.to)) { return none }
  }

  Band { ..band, limit: band.length().round_up(length_unit) + length_unit }
}
