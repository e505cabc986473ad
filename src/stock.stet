// What staff do with the yard's offcuts.
import calls { Edit, Seen }
import server/backend { Now, Staff, User }
import ../share/layout { BladeWidth }
import ../share/stage { Stage }
import ./access
import ./old_notes
import ./state { Offcut, State }
import ./ticket_checks

pub type OffcutDetails = state.OffcutDetails

// `stage` is none while the offcut is free.
pub data StockItem { key number: Int, details: OffcutDetails, posted_at: Moment, stage: Stage? }

fn shown(db: State, staff: Staff, number: Int, offcut: Offcut) -> StockItem {
  StockItem {
    number,
    details: offcut.details,
    posted_at: offcut.posted_at,
    stage: access.stage(db, User.of_staff(staff), number),
  }
}

export query list(staff: Staff, db: State) -> List<StockItem> {
  db.offcuts.all().map(row => shown(db, staff, row.key(), row.value()))
}

// Returns the offcut's number, for staff to write on it.
export mutation post(_: Staff, edit db: State, now: Now, details: OffcutDetails) -> Int {
  db.last_offcut_number += 1
  db.offcuts.insert(db.last_offcut_number, Offcut { details, posted_at: now })
  db.last_offcut_number
}

export mutation correct(
  staff: Staff,
  edit db: State,
  number: Int,
  details: Edit<OffcutDetails>,
) -> OffcutDetails {
  var offcut = in_the_yard(db, number)
  corrected = details.over(offcut.details)
  if corrected.sheet != offcut.details.sheet {
    check_free(db, staff, number, "changing its material, size or grain")
  }

  old_notes.keep_note(edit db, User.of_staff(staff), number)
  offcut.details = corrected
  db.offcuts.put(number, offcut)
  offcut.details
}

// For an offcut that was sold over the counter, or thrown out.
export mutation remove(staff: Staff, edit db: State, seen: Seen<StockItem>) {
  number = seen.value.number
  offcut = in_the_yard(db, number)
  check_free(db, staff, number, "removing it")
  seen.check_unchanged(shown(db, staff, number, offcut))
  db.offcuts.remove(number)
}

fn check_free(db: State, staff: Staff, number: Int, change: Str) {
  ticket_checks.check_uncut(db, User.of_staff(staff), number)
  if db.reservations.has(number) {
    fail calls.invalid("A customer has reserved offcut #{number}. Release it before {change}.")
  }
}

fn in_the_yard(db: State, number: Int) -> Offcut {
  db.offcuts.get(number) else fail calls.not_found("Offcut #{number} is no longer in the yard.")
}

export query blade(_: Staff, db: State) -> BladeWidth { db.blade }

export mutation set_blade(_: Staff, edit db: State, width: Edit<BladeWidth>) -> BladeWidth {
  db.blade = width.over(db.blade)
  db.blade
}
