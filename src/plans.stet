// A plan for a whole list. Nothing is saved of one until it's reserved.
import server/backend { User }
import ../share/coverage { Coverage }
import ../share/holding_limit { max_held }
import ../share/layout { could_hold }
import ../share/packing { lay_out }
import ../share/piece { Piece }
import ./access
import ./board { Posting, free_offcuts, free_sheet }
import ./lists { needed_pieces }
import ./matches { beats }
import ./planner {
  Missing, PlannedOffcut, Reason, choose, explain, has_each_once, is_planned, missing_copies,
  planned_copies, remaining, unused,
}
import ./reserving { is_on_offer }
import ./state { State }

pub data Plan { coverage: Coverage, missing: List<Missing>, offcuts: List<PlannedOffcut> }

// `left_out` has the numbers of the offcuts that the customer doesn't want.
export query for_list(user: User, db: State, list_id: Text, left_out: List<Int>) -> Plan {
  spec key = (user.id, list_id)
  claim succeeds == (db.lists.row(key)?.owner == user.id)

  // It uses only free offcuts that the customer wants and has room for, and each of them once.
  claim if succeeds {
    has_each_once(result.offcuts)
      and result.offcuts.size <= max(0, 10 - db.held_by(user.id))
      and every offcut in result.offcuts {
        free_sheet(db, offcut.number) == offcut.layout.sheet and not left_out.has(offcut.number)
      }
  }

  // Each piece that's needed is in the plan or is missing, and the plan has no more than that.
  claim if succeeds {
    every piece: Piece {
      planned_copies(result.offcuts, piece) + missing_copies(result.missing, piece)
        == max(0, db.needed(key, piece))
    }
  }

  claim if succeeds {
    every line in result.missing {
      line.count > 0 and is_why(line.reason, line.piece, db, result.offcuts, left_out)
    }
  }

  // Nobody is told of the limit while they're under it, so a plan doesn't stop early.
  claim if succeeds and db.held_by(user.id) + result.offcuts.size < 10 {
    every line in result.missing { line.reason is not :over_limit }
  }

  claim if succeeds and needed_pieces(db, user, list_id) returns needed {
    are_on_offer(db, result.offcuts, needed)
      and takes_first_ranked(db, result.offcuts, needed, left_out)
      and result.coverage == Coverage.of_all(result.offcuts.map(offcut => offcut.layout), needed)
  }

  needed = needed_pieces(db, user, list_id)
  (free, unwanted) = (free_offcuts(db), Set.of(left_out))
  allowed = free.filter(posting => not unwanted.has(posting.number))
  declined = free.filter(posting => unwanted.has(posting.number))
  offcuts = choose(allowed, db.blade, needed, max_held - access.held_count(db, user))
  (lacking, spare) = (remaining(needed, offcuts), unused(allowed, offcuts))

  prove are_just(allowed, db, number => not left_out.has(number))
  prove are_just(declined, db, number => left_out.has(number))
  prove are_just(spare, db, number => not left_out.has(number) and not is_planned(offcuts, number))
  Plan {
    coverage: Coverage.of_all(offcuts.map(offcut => offcut.layout), needed),
    missing: explain(lacking, spare, declined),
    offcuts,
  }
}

// The postings are of just those free offcuts whose numbers pass the test.
spec fn are_just(postings: [Posting], db: State, passes: fn(Int) -> Bool) -> Bool {
  (every posting in postings {
    free_sheet(db, posting.number) == posting.sheet and passes(posting.number)
  })
    and every number: Int {
      if free_sheet(db, number) is not none and passes(number) {
        any posting in postings { posting.number == number }
      }
    }
}

// Each is on offer with that note, for the pieces that those before it leave.
pub spec fn are_on_offer(db: State, offcuts: [PlannedOffcut], needed: [Piece]) -> Bool {
  every i in 0..offcuts.size {
    is_on_offer(db, offcuts[i].number, offcuts[i].layout, remaining(needed, offcuts[..i]))
      and db.offcuts.row(offcuts[i].number)?.details.note == offcuts[i].note
  }
}

spec fn takes_first_ranked(
  db: State,
  offcuts: [PlannedOffcut],
  needed: [Piece],
  left_out: [Int],
) -> Bool {
  every i in 0..offcuts.size {
    every number: Int {
      if free_sheet(db, number) is some(sheet)
          and not left_out.has(number)
          and number != offcuts[i].number
          and not is_planned(offcuts[..i], number) {
        rival = lay_out(sheet, db.blade, remaining(needed, offcuts[..i]))
        beats(offcuts[i].number, offcuts[i].layout, number, rival)
      }
    }
  }
}

spec fn is_why(
  reason: Reason,
  piece: Piece,
  db: State,
  offcuts: [PlannedOffcut],
  left_out: [Int],
) -> Bool {
  fits_a_spare = any number: Int {
    would_fit(piece, db, number) and not is_planned(offcuts, number) and not left_out.has(number)
  }

  fits_one_left_out = any number in left_out { would_fit(piece, db, number) }
  match reason {
    :over_limit => fits_a_spare
    :left_out => not fits_a_spare and fits_one_left_out
    :nothing_fits => not fits_a_spare and not fits_one_left_out
  }
}

spec fn would_fit(piece: Piece, db: State, number: Int) -> Bool {
  free_sheet(db, number) is some(sheet) and could_hold(sheet, piece)
}
