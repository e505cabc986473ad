// One rectangle that a customer's project needs.
import ./material { Stock }
import ./sheet { Direction, Length }

pub type PieceName = Text
  where not it.is_blank() and it.char_count() <= 40, "Enter a name of up to 40 characters."

// `id` tells a piece from the others on its list. With no `grain`, it may run either way.
pub data Piece {
  id: Size,
  name: PieceName,
  stock: Stock,
  length: Length,
  width: Length,
  grain: Direction?,
}

pub fn Piece.area(self) -> Int { @length * @width }

pub fn Piece.size_label(self) -> Text { "{@length} × {@width}" }

// This names the side by its size, which is hard to misread.
pub fn Piece.grain_label(self) -> Text {
  match @grain {
    some(:along_length) => "Grain along {@length}"
    some(:along_width) => "Grain along {@width}"
    none => "May be turned"
  }
}

// What marks the piece in a diagram: A to Z, and then AA, AB and so on.
pub fn Piece.letter(self) -> Text {
  var letters = "", rest = @id + 1
  while rest > 0 {
    letters = "{Char(u8('A' + (rest - 1) % 26))}{letters}"
    rest = (rest - 1) / 26
  }

  letters
}
