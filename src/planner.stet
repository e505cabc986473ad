// Chooses the offcuts for a whole list, and says why any piece is missing.
import ../share/cutting_list { copies, take_off }
import ../share/holding_limit { max_held }
import ../share/layout { BladeWidth, Layout, could_hold }
import ../share/packing { fits_alone, lay_out }
import ../share/piece { Piece }
import ./board { Posting }
import ./matches { beats, first_ranked, holds_any }
import ./state { Note }

// All that a customer agrees to when they reserve an offcut, alone or in a plan.
pub data PlannedOffcut { key number: Int, note: Note, layout: Layout }

pub spec fn planned_copies(planned: [PlannedOffcut], piece: Piece) -> Int {
  planned.sum(offcut => offcut.layout.copies_of(piece))
}

pub spec fn is_planned(planned: [PlannedOffcut], number: Int) -> Bool {
  any offcut in planned { offcut.number == number }
}

pub spec fn has_each_once(planned: [PlannedOffcut]) -> Bool {
  every j in 0..planned.size {
    every i in 0..j { planned[i].number != planned[j].number }
  }
}

// What's still needed once these offcuts have been cut.
pub fn remaining(needed: [Piece], planned: [PlannedOffcut]) -> List<Piece> {
  claim every piece: Piece {
    copies(result, piece) == max(0, copies(needed, piece) - planned_copies(planned, piece))
  }

  taken = planned.flat_map(offcut => offcut.layout.pieces())
  prove every piece: Piece { copies(taken, piece) == planned_copies(planned, piece) }
  take_off(needed, taken)
}

// The postings that aren't in the plan.
pub fn unused(postings: [Posting], planned: [PlannedOffcut]) -> List<Posting> {
  claim every posting: Posting {
    result.has(posting) == (postings.has(posting) and not is_planned(planned, posting.number))
  }

  postings.filter(posting => not planned.any(offcut => offcut.number == posting.number))
}

// Takes the offcut that ranks first for the pieces that remain, until none fits or there's no more
// room. `room` is below 0 for someone who held more than the limit before there was one.
pub fn choose(
  postings: [Posting],
  blade: BladeWidth,
  needed: [Piece],
  room: Int,
) -> List<PlannedOffcut> {
  proved require every j in 0..postings.size {
    every i in 0..j { postings[i].number != postings[j].number }
  }

  claim has_each_once(result) and result.size <= max(0, room)
  claim every piece: Piece { planned_copies(result, piece) <= copies(needed, piece) }
  claim every offcut in result { is_among(offcut, postings) }
  claim every i in 0..result.size { is_next(result[i], result[..i], postings, blade, needed) }
  claim result.size >= room or every posting in postings {
    is_planned(result, posting.number) or not holds_any(posting.sheet, remaining(needed, result))
  }

  var planned = List<PlannedOffcut>()
  while planned.size < room {
    invariant has_each_once(planned) and planned.size <= max(0, room)
    invariant every piece: Piece { planned_copies(planned, piece) <= copies(needed, piece) }
    invariant every earlier in planned { is_among(earlier, postings) }
    invariant every i in 0..planned.size {
      is_next(planned[i], planned[..i], postings, blade, needed)
    }

    wanted = remaining(needed, planned)
    candidates = unused(postings, planned)
    best = first_ranked(candidates, blade, wanted) else break
    layout = lay_out(best.sheet, blade, wanted)
    offcut = PlannedOffcut { number: best.number, note: best.note, layout }
    prove every other in postings { is_planned(planned, other.number) or candidates.has(other) }
    prove is_next(offcut, planned, postings, blade, needed)
    planned.push(offcut)
  }

  planned
}

pub spec fn is_among(offcut: PlannedOffcut, postings: [Posting]) -> Bool {
  any posting in postings {
    (posting.number, posting.sheet, posting.note)
      == (offcut.number, offcut.layout.sheet, offcut.note)
  }
}

// It has its usual layout of the pieces that the earlier offcuts leave, and it ranks above the rest
// for those.
pub spec fn is_next(
  offcut: PlannedOffcut,
  earlier: [PlannedOffcut],
  postings: [Posting],
  blade: BladeWidth,
  needed: [Piece],
) -> Bool {
  wanted = remaining(needed, earlier)
  offcut.layout == lay_out(offcut.layout.sheet, blade, wanted)
    and not offcut.layout.placements.is_empty()
    and every other in postings {
      other.number == offcut.number
        or is_planned(earlier, other.number)
        or beats(offcut.number, offcut.layout, other.number, lay_out(other.sheet, blade, wanted))
    }
}

pub table Reason | label: Str {
  over_limit     | "Over your limit of {max_held} offcuts"
  left_out       | "Fits an offcut that you left out"
  nothing_fits   | "No other offcut fits"
}

pub data Missing { piece: Piece, count: Int, reason: Reason }

pub spec fn missing_copies(missing: [Missing], piece: Piece) -> Int {
  missing.sum(line => if line.piece == piece { line.count } else { 0 })
}

// Has a line for each of the different pieces. `spare` and `left_out` are the free offcuts that
// the plan doesn't use.
pub fn explain(pieces: [Piece], spare: [Posting], left_out: [Posting]) -> List<Missing> {
  claim every piece: Piece { missing_copies(result, piece) == copies(pieces, piece) }
  claim every line in result {
    line.count > 0
      and pieces.has(line.piece)
      and line.reason == reason_for(line.piece, spare, left_out)
  }

  var missing = List<Missing>()
  for done, piece in pieces {
    invariant every other: Piece {
      missing_copies(missing, other) == copies(pieces[..done], other)
    }

    invariant every line in missing {
      line.count > 0
        and pieces.has(line.piece)
        and line.reason == reason_for(line.piece, spare, left_out)
    }

    if missing.find_where(line => line.piece == piece) is some(at) {
      missing[at].count += 1
    } else {
      missing.push(Missing { piece, count: 1, reason: reason_for(piece, spare, left_out) })
    }
  }

  missing
}

fn reason_for(piece: Piece, spare: [Posting], left_out: [Posting]) -> Reason {
  spec fits_a_spare = any posting in spare { could_hold(posting.sheet, piece) }
  spec fits_one_left_out = any posting in left_out { could_hold(posting.sheet, piece) }
  claim (result is :over_limit) == fits_a_spare
  claim (result is :left_out) == (not fits_a_spare and fits_one_left_out)

  if spare.any(posting => fits_alone(posting.sheet, piece)) { return :over_limit }
  if left_out.any(posting => fits_alone(posting.sheet, piece)) { :left_out } else { :nothing_fits }
}
