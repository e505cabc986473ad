// A reservation from before notes were kept has no agreed note of its own, and counts its offcut's.
// These give it a copy, before the offcut's changes or goes.
import server/backend { User }
import server/private_rows { Private }
import ../share/piece { Piece }
import ./access
import ./state { Reservation, State }

pub fn with_own_note(db: State, number: Int, take reservation: Reservation) -> Reservation {
  if reservation.note is none { reservation.note = db.offcuts.get(number)?.details.note }
  reservation
}

// Call this before changing an offcut's note.
pub fn keep_note(edit db: State, user: User, number: Int) {
  claim db.differs_only_in_reservation(old db, number)
  claim db.reservations.row(number)?.owner == (old db).reservations.row(number)?.owner
  claim if succeeds
      and (old db).reservation_at(number) is some(held)
      and held.collected_at is none {
    db.reservation_at(number) == with_own_note(old db, number, held)
  } else {
    identical(db, old db)
  }

  claim every key: (Text, Text) {
    every piece: Piece { db.taken(key, piece) == (old db).taken(key, piece) }
  }

  if not db.reservations.has(number) { return }
  (customer_id, saved) = access.reservation(db, user, number)
  if saved.note is not none or saved.stage() is :collected(_) { return }

  db.reservations.put(number, Private(customer_id, with_own_note(db, number, saved)))
  proof state.one_row_moves_the_tally(old db, db, number)
}
