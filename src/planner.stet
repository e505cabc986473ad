// Chooses the offcuts for a whole list, and says why any piece is missing.
import ../share/cutting_list { take_off }
import ../share/layout { BladeWidth, Layout }
import ../share/packing { fits_alone, lay_out }
import ../share/piece { Piece }
import ./board { Posting }
import ./matches { first_ranked }
import ./state { Note }

// All that a customer agrees to when they reserve one of a plan's offcuts.
pub data PlannedOffcut { key number: Int, note: Note, layout: Layout }

// What's still needed once these offcuts have been cut.
pub fn remaining(needed: [Piece], planned: [PlannedOffcut]) -> List<Piece> {
  take_off(needed, planned.flat_map(offcut => offcut.layout.pieces()))
}

// The postings that aren't in the plan.
pub fn unused(postings: [Posting], planned: [PlannedOffcut]) -> List<Posting> {
  postings.filter(posting => not planned.any(offcut => offcut.number == posting.number))
}

// Takes the offcut that ranks first for the pieces that remain, until none fits or there's no more
// room. `room` is below 0 for someone who held more than the limit before there was one.
pub fn choose(
  postings: [Posting],
  blade: BladeWidth,
  needed: [Piece],
  room: Int,
) -> List<PlannedOffcut> {
  var planned = List<PlannedOffcut>()
  while planned.size < room {
    wanted = remaining(needed, planned)
    best = first_ranked(unused(postings, planned), blade, wanted) else break
    layout = lay_out(best.sheet, blade, wanted)
    planned.push(PlannedOffcut { number: best.number, note: best.note, layout })
  }

  planned
}

pub table Reason | label: Str {
  over_limit     | "Over your limit of 10 offcuts"
  left_out       | "Fits an offcut that you left out"
  nothing_fits   | "No other offcut fits"
}

pub data Missing { piece: Piece, count: Int, reason: Reason }

// Has a line for each of the different pieces. `spare` and `left_out` are the free offcuts that
// the plan doesn't use.
pub fn explain(pieces: [Piece], spare: [Posting], left_out: [Posting]) -> List<Missing> {
  var missing = List<Missing>()
  for piece in pieces {
    if missing.find_where(line => line.piece == piece) is some(at) {
      missing[at].count += 1
    } else {
      missing.push(Missing { piece, count: 1, reason: reason_for(piece, spare, left_out) })
    }
  }

  missing
}

fn reason_for(piece: Piece, spare: [Posting], left_out: [Posting]) -> Reason {
  if spare.any(posting => fits_alone(posting.sheet, piece)) { return :over_limit }
  if left_out.any(posting => fits_alone(posting.sheet, piece)) { :left_out } else { :nothing_fits }
}
