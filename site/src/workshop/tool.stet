// What a press on a hole does in the Workshop.
import ../rules/board { Board }
import ./layout { Piece, most_bands }

// One tool places or removes each kind of piece, and the last strings a band.
pub type Tool = piece(Piece) | band

pub const all_tools: List<Tool> = Piece.all.map(piece => Tool.piece(piece)) + [Tool.band]

pub fn Tool.name(self) -> Str {
  match self {
    :piece(piece) => piece.name
    :band => "band"
  }
}

// How many of the tool's things are on the board, and how many there may be.
pub fn Tool.tally(self, board: Board) -> (Int, Int) {
  match self {
    :piece(piece) => (piece.holes_on(board).size, piece.most)
    :band => (board.bands.size, most_bands)
  }
}
