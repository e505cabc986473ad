// Lays pieces out on an offcut in straight strips, largest first.
import ./layout { BladeWidth, Layout, Placement, suits }
import ./piece { Piece }
import ./sheet { Direction, Sheet }
import ./strips { Packer, Pose }

// Lays out what it can of `wanted`, which has an entry for each copy of a piece. Of the four ways
// to run the strips, it takes the first that covers the most.
pub fn lay_out(sheet: Sheet, blade: BladeWidth, wanted: [Piece]) -> Layout {
  var pieces = wanted.filter(piece => fits_alone(sheet, piece))
  pieces.sort_by(piece => (-piece.area(), -max(piece.length, piece.width)))

  // Ripping with the grain is the usual first cut, so that wins a tie.
  usual = sheet.grain else :along_length
  var best = pack(sheet, blade, pieces, usual, :lying)
  best = better(best, pack(sheet, blade, pieces, usual.other(), :lying))
  best = better(best, pack(sheet, blade, pieces, usual, :standing))
  better(best, pack(sheet, blade, pieces, usual.other(), :standing))
}

// Whether the piece could be cut from the sheet, if nothing else were.
pub fn fits_alone(sheet: Sheet, piece: Piece) -> Bool {
  suits(sheet, Placement { piece, x: 0, y: 0, is_turned: false })
    or suits(sheet, Placement { piece, x: 0, y: 0, is_turned: true })
}

fn better(take first: Layout, take second: Layout) -> Layout {
  if second.covered_area() > first.covered_area() { second } else { first }
}

fn pack(
  sheet: Sheet,
  blade: BladeWidth,
  pieces: [Piece],
  strips_run: Direction,
  opening: Pose,
) -> Layout {
  var packer = Packer(sheet, blade, strips_run)
  for piece in pieces { packer.add(piece, opening) }
  packer.layout
}
