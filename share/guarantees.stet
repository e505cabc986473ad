// What a customer can count on at the saw. These say it again from their side, without the helpers
// that `is_sound` and the packer have in common. They're proved for every offcut, blade and list.
import ./layout { BladeWidth, Placement, could_hold, has_room_at }
import ./packing { lay_out }
import ./piece { Piece }
import ./sheet { Sheet }

// Whether the piece covers the square millimeter at x, y.
spec fn covers(placed: Placement, x: Int, y: Int) -> Bool {
  (along, across) = if placed.is_turned {
    (y - placed.y, x - placed.x)
  } else {
    (x - placed.x, y - placed.y)
  }

  0 <= along < placed.piece.length and 0 <= across < placed.piece.width
}

pub proof fn no_piece_hangs_over_the_edge(
  sheet: Sheet,
  blade: BladeWidth,
  wanted: [Piece],
  x: Int,
  y: Int,
) {
  claim every placed in lay_out(sheet, blade, wanted).placements {
    if covers(placed, x, y) { 0 <= x < sheet.length and 0 <= y < sheet.width }
  }
}

// No part of one piece is within the blade's width of another, so they don't overlap either.
pub proof fn no_cut_bites_into_a_neighbor(
  sheet: Sheet,
  blade: BladeWidth,
  wanted: [Piece],
  a: (Int, Int),
  b: (Int, Int),
) {
  spec placements = lay_out(sheet, blade, wanted).placements
  claim every j in 0..placements.size {
    every i in 0..j {
      if covers(placements[i], a.0, a.1) and covers(placements[j], b.0, b.1) {
        (a.0 - b.0).abs() > blade or (a.1 - b.1).abs() > blade
      }
    }
  }
}

// The side of a piece that should have the grain is the one that lies along the sheet's grain.
pub proof fn no_piece_is_the_wrong_wood(sheet: Sheet, blade: BladeWidth, wanted: [Piece]) {
  claim every placed in lay_out(sheet, blade, wanted).placements {
    placed.piece.stock == sheet.stock and match (placed.piece.grain, sheet.grain) {
      (some(:along_length), some(:along_length)) | (some(:along_width), some(:along_width)) =>
        not placed.is_turned
      (some(_), some(_)) => placed.is_turned
      else => true
    }
  }
}

// Small pieces never use up an offcut that a large one needed, whatever order they're listed in.
pub proof fn the_largest_that_fits_is_cut(sheet: Sheet, blade: BladeWidth, wanted: [Piece]) {
  spec layout = lay_out(sheet, blade, wanted)
  claim every piece in wanted {
    if could_hold(sheet, piece) {
      any placed in layout.placements {
        placed.piece.length * placed.piece.width >= piece.length * piece.width
      }
    }
  }

  prove every piece in wanted {
    if could_hold(sheet, piece)
        and every placed in layout.placements { placed.piece.area() < piece.area() } {
      has_room_at(layout, Placement { piece, x: 0, y: 0, is_turned: false })
        or has_room_at(layout, Placement { piece, x: 0, y: 0, is_turned: true })
    }
  }
}
