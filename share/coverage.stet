// How much of a list a layout covers, or several together.
import ./layout { Layout }
import ./piece { Piece }

// The layout has `pieces` of the `needed_pieces`. `percent` goes by their area, and is rounded
// down.
pub data Coverage { pieces: Int, needed_pieces: Int, percent: Int }

pub fn Coverage.new(layout: Layout, needed: [Piece]) -> Coverage {
  // The share is of the area that's needed, and is rounded down.
  spec part = layout.placements.sum(placed => placed.piece.length * placed.piece.width)
  spec whole = needed.sum(piece => piece.length * piece.width)
  claim if whole > 0 {
    result.percent * whole <= 100 * part < (result.percent + 1) * whole
  }

  claim result.pieces == layout.placements.size and result.needed_pieces == needed.size

  of_totals(layout.placements.size, layout.covered_area(), needed)
}

// The share is rounded down once, and not for each layout.
pub fn Coverage.of_all(layouts: [Layout], needed: [Piece]) -> Coverage {
  spec part = layouts.sum(layout => layout.covered_area())
  spec whole = needed.sum(piece => piece.length * piece.width)
  claim if whole > 0 {
    result.percent * whole <= 100 * part < (result.percent + 1) * whole
  }

  claim result.pieces == layouts.sum(layout => layout.placements.size)
    and result.needed_pieces == needed.size

  pieces = layouts.sum(layout => layout.placements.size)
  of_totals(pieces, layouts.sum(layout => layout.covered_area()), needed)
}

fn of_totals(pieces: Int, covered_area: Int, needed: [Piece]) -> Coverage {
  percent = percent_of(covered_area, needed.sum(piece => piece.area()))
  Coverage { pieces, needed_pieces: needed.size, percent }
}

fn percent_of(part: Int, whole: Int) -> Int {
  // Nobody is told 100% while something is missing.
  claim if 0 <= part <= whole and whole > 0 {
    0 <= result <= 100 and (result == 100) == (part == whole)
  }

  if whole <= 0 { 0 } else { part * 100 / whole }
}

// For a share that has a piece in it, and so is never nothing.
fn share_label(percent: Int) -> Text {
  if percent == 0 { "<1%" } else { "{percent}%" }
}

pub fn Coverage.percent_label(self) -> Text {
  if @pieces == 0 { "0%" } else { share_label(@percent) }
}

// How much of its offcut the layout uses.
pub fn usage_label(layout: Layout) -> Text {
  share_label(percent_of(layout.covered_area(), layout.sheet.area()))
}

pub fn Coverage.pieces_label(self) -> Text {
  "{@pieces} of {@needed_pieces.with_noun("piece", "pieces")}"
}
