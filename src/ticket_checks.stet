// What has to be true of a reservation before it's released, cut or handed over.
import calls { Seen }
import server/backend { User }
import ./access
import ./reservations { Ticket }
import ./state { State }

// The user may see this ticket, and it's still the offcut's, and hasn't been collected.
pub spec fn is_waiting(db: State, user: User, ticket: Ticket) -> Bool {
  reservations.one(user, db, ticket.number) returns shown
    and shown.ticket == ticket
    and shown.stage is not :collected(_)
}

pub spec fn is_waiting_uncut(db: State, user: User, ticket: Ticket) -> Bool {
  is_waiting(db, user, ticket) and db.reservation_at(ticket.number)?.is_cut == false
}

// Fails unless the reservation that the user saw is still there to release or hand over.
pub fn check_still_waiting(db: State, user: User, seen: Seen<Ticket>) {
  current = reservations.one(user, db, seen.value.number)
  seen.check_unchanged(current.ticket)
  if current.stage is :collected(_) {
    fail calls.invalid("Offcut #{current.ticket.number} has already been collected.")
  }
}

// Fails unless its offcut is also still whole.
pub fn check_waiting_uncut(db: State, user: User, seen: Seen<Ticket>) {
  check_still_waiting(db, user, seen)
  check_uncut(db, user, seen.value.number)
}

pub fn check_uncut(db: State, user: User, number: Int) {
  if access.stage(db, user, number) == :cut {
    fail calls.invalid("Offcut #{number} has already been cut.")
  }
}
