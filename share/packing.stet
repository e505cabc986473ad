// Lays pieces out on an offcut in straight strips, largest first.
import ./layout {
  BladeWidth, Layout, Placement, could_hold, has_room_at, is_larger, is_largest_first,
}
import ./piece { Piece }
import ./sheet { Direction, Sheet }
import ./strips { Packer, Pose, may_lie }

// Lays out what it can of `wanted`, which has an entry for each copy of a piece. Of the four ways
// to run the strips, it takes the first that covers the most.
pub fn lay_out(sheet: Sheet, blade: BladeWidth, wanted: [Piece]) -> Layout {
  claim result.is_sound() and result.sheet == sheet and result.blade == blade
  claim is_drawn_from(result, wanted)
  claim is_largest_first(result) and skips_only_for_room(result, wanted)
  claim result.leads_with_widest()

  // An empty layout would pass those, so an offcut that could hold a piece is never passed over.
  claim result.placements.is_empty() == not wanted.any(piece => could_hold(sheet, piece))

  var pieces = wanted.filter(piece => fits_alone(sheet, piece))
  pieces.sort_by(piece => (-piece.area(), -max(piece.length, piece.width)))

  // Without this step, the claim about an empty layout takes a long search.
  prove pieces.is_empty() == not wanted.any(piece => could_hold(sheet, piece))

  // Ripping with the grain is the usual first cut, so that wins a tie.
  usual = sheet.grain else :along_length
  var best = pack(sheet, blade, pieces, usual, :lying)
  best = better(best, pack(sheet, blade, pieces, usual, :standing))
  best = better(best, pack(sheet, blade, pieces, usual.other(), :lying))
  better(best, pack(sheet, blade, pieces, usual.other(), :standing))
}

// Whether the piece could be cut from the sheet, if nothing else were.
pub fn fits_alone(sheet: Sheet, piece: Piece) -> Bool {
  claim result == could_hold(sheet, piece)

  (piece.length <= sheet.length and piece.width <= sheet.width and may_lie(sheet, piece, false))
    or (piece.width <= sheet.length and piece.length <= sheet.width and may_lie(sheet, piece, true))
}

fn better(take first: Layout, take second: Layout) -> Layout {
  if second.covered_area() > first.covered_area() { second } else { first }
}

fn pack(
  sheet: Sheet,
  blade: BladeWidth,
  pieces: [Piece],
  strips_run: Direction,
  opening: Pose,
) -> Layout {
  proved require every j in 0..pieces.size {
    every i in 0..j { not is_larger(pieces[j], pieces[i]) }
  }

  claim result.is_sound() and result.sheet == sheet and result.blade == blade
  claim is_drawn_from(result, pieces)
  claim is_largest_first(result) and skips_only_for_room(result, pieces)
  claim result.leads_with_widest()
  claim if pieces.any(piece => could_hold(sheet, piece)) { not result.placements.is_empty() }
  claim result.placements.size <= pieces.size

  var packer = Packer(sheet, blade, strips_run)
  for done, piece in pieces {
    invariant is_drawn_from(packer.layout, pieces[..done])
    invariant is_largest_first(packer.layout) and skips_only_for_room(packer.layout, pieces[..done])
    invariant every placed in packer.layout.placements {
      every later in pieces[done..] { not is_larger(later, placed.piece) }
    }

    packer.add(piece, opening)
  }

  packer.layout
}

// The layout has no piece more often than `pieces` does.
spec fn is_drawn_from(layout: Layout, pieces: [Piece]) -> Bool {
  every piece: Piece {
    layout.placements.count(placed => placed.piece == piece)
      <= pieces.count(other => other == piece)
  }
}

// A piece is never left out while there's room for it, or to make room for a smaller one.
spec fn skips_only_for_room(layout: Layout, pieces: [Piece]) -> Bool {
  every spot: Placement {
    if has_room_at(layout, spot) {
      layout.placements.count(placed => placed.piece == spot.piece)
        == pieces.count(other => other == spot.piece)
    }
  }
}
