// The pieces that a maker has asked for, and whether they make a board.
import ../rules/band { Band }
import ../rules/board { Board, are_distinct, first_repeat }
import ../rules/grid { Hole, length_unit }
import ../rules/shape { length_of }

// What can be put in a hole, and how many of each a board may have.
pub table Piece | most: Int {
  peg           | 16
  bead          | 6
  cup           | 6
}

pub fn Piece.holes_on(self, board: Board) -> [Hole] {
  match self {
    :peg => board.pegs
    :bead => board.beads
    :cup => board.cups
  }
}

pub const most_bands = 4

// How far above its length a band's limit can be set.
pub const most_slack = 20

// A band, as the pegs that it's strung round. Its limit is in gaps between holes.
pub data Loop { pegs: List<Hole>, limit: Int }

pub data Layout {
  pegs: List<Hole> = [],
  beads: List<Hole> = [],
  cups: List<Hole> = [],
  loops: List<Loop> = [],
}

// Why a layout isn't a board. A band is named by its place in the list.
pub type Fault =
  | too_many(Piece)
  | too_many_bands
  | shared_hole(Hole)
  | too_few_pegs
  | repeated_peg(Hole)
  | missing_peg(band: Int, at: Hole)
  | over_peg(band: Int, at: Hole)
  | bad_limit(band: Int)

// What holds of any board from the Workshop, beyond what holds of every board.
pub spec fn is_buildable(board: Board) -> Bool {
  board.pegs.size <= 16
    and board.beads.size <= 6
    and board.cups.size <= 6
    and board.bands.size <= 4
    and are_distinct(board.cups)
    and every band in board.bands { is_stringable(band) }
}

spec fn is_stringable(band: Band) -> Bool {
  band.wraps.size >= 2
    and are_distinct(band.wraps.map(wrap => wrap.peg))
    and band.limit % length_unit == 0
    and band.limit < length_of(band.wraps) + 21 * length_unit
}

pub fn least_limit(band: Band) -> Int { band.length().ceil_div(length_unit) }

// A band that has just been strung.
pub fn Loop.new(pegs: [Hole]) -> Loop {
  Loop { pegs, limit: least_limit(Band.around(pegs, 0)) + 1 }
}

pub fn Layout.of(board: Board) -> Layout {
  loops = board.bands.map(band => {
    Loop { pegs: band.wraps.map(wrap => wrap.peg), limit: band.limit / length_unit }
  })

  Layout { pegs: board.pegs, beads: board.beads, cups: board.cups, loops }
}

// The pieces are put in reading order, so it doesn't matter which was placed first.
pub fn Layout.board(self) -> Board {
  claim if succeeds { is_buildable(result) }
  claim if succeeds {
    is_permutation(result.pegs, @pegs)
      and is_permutation(result.beads, @beads)
      and is_permutation(result.cups, @cups)
      and result.bands.size == @loops.size
  }

  if @pegs.size > Piece.peg.most { fail Fault.too_many(:peg) }
  if @beads.size > Piece.bead.most { fail Fault.too_many(:bead) }
  if @cups.size > Piece.cup.most { fail Fault.too_many(:cup) }
  if @loops.size > most_bands { fail Fault.too_many_bands }
  (pegs, beads, cups) = (in_reading_order(@pegs), in_reading_order(@beads), in_reading_order(@cups))
  if first_repeat(pegs + beads) is some(hole) { fail Fault.shared_hole(hole) }
  if first_repeat(cups) is some(hole) { fail Fault.shared_hole(hole) }
  var bands = List<Band>()
  for index, wanted in @loops { bands.push(wanted.band(index, pegs)) }

  Board.of(pegs, bands, beads, cups) else panic("a fault was missed")
}

fn Loop.band(self, index: Int, standing: [Hole]) -> Band {
  claim if succeeds { is_stringable(result) }

  if @pegs.size < 2 { fail Fault.too_few_pegs }
  check_route(@pegs, index, standing)
  check_span(@pegs[@pegs.size - 1], @pegs[0], index, standing)
  band = Band.around(@pegs, 0)
  least = least_limit(band)
  if not (least <= @limit <= least + most_slack) { fail Fault.bad_limit(index) }
  Band { ..band, limit: @limit * length_unit }
}

// Checks a band as far as it has been strung, which leaves out the span that would close it.
pub fn check_route(route: [Hole], band: Int, standing: [Hole]) {
  claim if succeeds { are_distinct(route) }

  if band >= most_bands { fail Fault.too_many_bands }
  if first_repeat(route) is some(peg) { fail Fault.repeated_peg(peg) }
  for i, peg in route {
    if not standing.has(peg) { fail Fault.missing_peg(band, peg) }
    if i > 0 { check_span(route[i - 1], peg, band, standing) }
  }
}

fn check_span(from: Hole, to: Hole, band: Int, standing: [Hole]) {
  if standing.first_where(peg => peg.is_between(from, to)) is some(peg) {
    fail Fault.over_peg(band, peg)
  }
}

fn in_reading_order(holes: [Hole]) -> List<Hole> { holes.sorted_by(hole => (hole.y, hole.x)) }

// A maker's edit to the board. A piece that's toggled is placed, or removed if it's there.
pub type Change =
  | toggle(Piece, Hole)
  | string(List<Hole>)
  | unstring(band: Int)
  | set_limit(band: Int, limit: Int)

pub fn Layout.after(self, change: Change) -> Layout {
  var next = self
  match change {
    :toggle(:peg, hole) => next.pegs = toggled(@pegs, hole)
    :toggle(:bead, hole) => next.beads = toggled(@beads, hole)
    :toggle(:cup, hole) => next.cups = toggled(@cups, hole)
    :string(pegs) => next.loops.push(Loop(pegs))
    :unstring(band) => _ = next.loops.remove(band)
    :set_limit(band, limit) => next.loops[band].limit = limit
  }

  next
}

fn toggled(holes: [Hole], hole: Hole) -> List<Hole> {
  if holes.has(hole) { holes.filter(other => other != hole) } else { holes + [hole] }
}
