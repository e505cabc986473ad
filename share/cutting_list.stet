// The pieces that one project needs.
import ./material { Stock }
import ./piece { Piece, PieceName }
import ./sheet { Direction, Length }

// This bounds the work of laying a list out on every offcut in the yard.
pub const max_pieces = 200

pub type ListName = Text
  where not it.is_blank() and it.char_count() <= 60, "Enter a name of up to 60 characters."

pub type Quantity = Int where 1 <= it <= max_pieces, "Enter a number from 1 to 200."

pub data Line { piece: Piece, quantity: Quantity }

// What a customer types for a line, which is all of it but the piece's id.
pub data LineDetails {
  name: PieceName,
  stock: Stock,
  length: Length,
  width: Length,
  grain: Direction? = none,
  quantity: Quantity = 1,
}

// A grain that was chosen before the material was changed to one that has none is dropped.
pub fn Line.new(id: Size, details: LineDetails) -> Line {
  LineDetails { name, stock, length, width, quantity, .. } = details
  grain = if stock.material.has_grain { details.grain } else { none }
  Line { piece: Piece { id, name, stock, length, width, grain }, quantity }
}

pub fn Line.details(self) -> LineDetails {
  Piece { name, stock, length, width, grain, .. } = @piece
  LineDetails { name, stock, length, width, grain, quantity: @quantity }
}

// A piece's id is never used again, so a letter on a printed diagram can't come to mean another.
pub data CuttingList { name: ListName, lines: List<Line> = [], next_piece_id: Size = 0 }

pub fn CuttingList.piece_count(self) -> Int { @lines.sum(line => line.quantity) }

pub fn CuttingList.position_of(self, piece_id: Int) -> Size? {
  @lines.find_where(line => line.piece.id == piece_id)
}

pub spec fn CuttingList.quantity_of(self, piece: Piece) -> Int {
  @lines.sum(line => if line.piece == piece { line.quantity } else { 0 })
}

// Has an entry for each copy of a piece.
pub fn CuttingList.pieces(self) -> List<Piece> {
  claim every piece: Piece { copies(result, piece) == @quantity_of(piece) }

  @lines.flat_map(line => List.filled(line.quantity, line.piece))
}

// What's left once the pieces on reserved offcuts are taken off.
pub fn CuttingList.still_needed(self, taken: [Piece]) -> List<Piece> {
  claim every piece: Piece {
    copies(result, piece) == max(0, @quantity_of(piece) - copies(taken, piece))
  }

  take_off(@pieces(), taken)
}

// Takes one copy off `pieces` for each that's in `taken`, and keeps the rest in order.
pub fn take_off(take pieces: List<Piece>, taken: [Piece]) -> List<Piece> {
  claim every piece: Piece {
    copies(result, piece) == max(0, copies(pieces, piece) - copies(taken, piece))
  }

  var left = pieces
  for piece in taken {
    if left.find(piece) is some(at) { _ = left.remove(at) }
  }

  left
}

pub spec fn copies(pieces: [Piece], piece: Piece) -> Int { pieces.count(other => other == piece) }

// Whether the list has each of these pieces, at least as many times as it's there.
pub fn CuttingList.has_all(self, taken: [Piece]) -> Bool {
  claim result == every piece: Piece { copies(taken, piece) <= @quantity_of(piece) }

  taken.all(piece => {
    listed = @lines.sum(line => if line.piece == piece { line.quantity } else { 0 })
    taken.count(other => other == piece) <= listed
  })
}
