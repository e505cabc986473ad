// Sheets and pieces for the tests.
import ./material { Stock }
import ./piece { Piece }
import ./sheet { Direction, Length, Sheet }

pub const birch = Stock { material: :birch_plywood, thickness: 18 }
pub const mdf = Stock { material: :mdf, thickness: 18 }

pub fn birch_sheet(length: Length, width: Length, grain: Direction = :along_length) -> Sheet {
  Sheet { stock: birch, length, width, grain }
}

pub fn birch_piece(id: Size, length: Length, width: Length, grain: Direction? = none) -> Piece {
  Piece { id, name: "Shelf", stock: birch, length, width, grain }
}
