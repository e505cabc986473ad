// Reserving every offcut of a plan, or none.
import calls
import server/backend { Now, Tx, User }
import server/private_rows { Private }
import ../share/packing { lay_out }
import ../share/piece { Piece }
import ./access
import ./board { Posting, free_offcut }
import ./lists { needed_pieces }
import ./planner { PlannedOffcut, remaining }
import ./reservations
import ./state { Reservation, State }

// `seen` is checked offcut by offcut, and not against a new plan, so a better offcut that has been
// posted since stops nothing. This is one change, so all of it is saved or none.
export mutation reserve(
  user: User,
  edit db: State,
  edit tx: Tx,
  now: Now,
  list_id: Text,
  seen: List<PlannedOffcut>,
) {
  needed = needed_pieces(db, user, list_id)
  numbers = seen.map(offcut => offcut.number)
  if numbers.is_empty() or Set.of(numbers).size < numbers.size {
    fail calls.invalid("A plan has to have at least one offcut, and each only once.")
  }

  check_free(db, user, numbers)
  check_layouts(db, needed, seen)
  reservations.check_room(db, user, seen.size)
  check_notes(db, seen)

  for offcut in seen {
    PlannedOffcut { number, layout, note } = offcut
    reservation = Reservation { id: tx.new_id(), list_id, layout, reserved_at: now, note }
    db.reservations.insert(number, Private(user.id, reservation))
  }
}

fn check_free(db: State, user: User, numbers: [Int]) {
  not_free = numbers.filter(number => free_offcut(db, number) is none)
  gone = not_free.filter(number => not access.has_reserved(db, user, number))
  if not gone.is_empty() { fail reservations.gone(gone) }
  if not_free.min() is some(number) { fail reservations.already_yours(number) }
}

// Each has to be laid out for the pieces that those before it leave.
fn check_layouts(db: State, needed: [Piece], seen: [PlannedOffcut]) {
  for i, offcut in seen {
    layout = lay_out(posting_of(db, offcut).sheet, db.blade, remaining(needed, seen[..i]))
    if layout != offcut.layout or layout.placements.is_empty() {
      fail calls.invalid("The plan has changed since you saw it. Please look again.")
    }
  }
}

fn check_notes(db: State, seen: [PlannedOffcut]) {
  changed = seen.filter(offcut => posting_of(db, offcut).note != offcut.note)
  if changed.map(offcut => offcut.number).min() is some(number) {
    fail calls.invalid(
      "The note on offcut #{number} has changed since you saw it. Please look again."
    )
  }
}

fn posting_of(db: State, offcut: PlannedOffcut) -> Posting {
  free_offcut(db, offcut.number) else panic("check_free has passed")
}
