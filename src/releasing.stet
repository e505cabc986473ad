// Releasing one reservation. "Release all" and "Release and remove" end theirs in the same way.
import calls { Seen }
import server/backend { Tx, User }
import server/private_rows { Private }
import ./access
import ./reservations { Ticket }
import ./state { Note, ReleaseNotice, State }
import ./ticket_checks { check_waiting_uncut, is_waiting_uncut }

// If it's the staff who release it, the customer gets a notice with their `reason`.
export mutation release(
  user: User,
  edit db: State,
  edit tx: Tx,
  seen: Seen<Ticket>,
  reason: Note = "",
) {
  spec ticket = seen.value
  claim succeeds == is_waiting_uncut(old db, user, ticket)
  claim db.differs_only_in_reservation(
    State { ..old db, release_counts: db.release_counts },
    ticket.number,
  )
  claim if succeeds { has_ended(old db, db, ticket) }
  claim if succeeds { has_told_customer(old db, db, user, ticket.number, reason) }

  check_waiting_uncut(db, user, seen)
  end(edit db, edit tx, user, seen.value.number, reason)
}

// The reservation on the ticket has ended, and just its pieces are back, on the list that they
// left. That list has counted the release.
pub spec fn has_ended(was: State, now: State, ticket: Ticket) -> Bool {
  now.reservations.row(ticket.number) is none
    and was.reservations.row(ticket.number)?.owner is some(customer)
    and was.reservation_at(ticket.number) is some(held)
    and held.id == ticket.id
    and held.collected_at is none
    and was.needs_less_than(now, (customer, held.list_id), ticket.layout)
    and now.has_counted_releases(was, (customer, held.list_id), 1)
}

// Its customer has a notice, unless they released it themselves.
pub spec fn has_told_customer(
  was: State,
  now: State,
  user: User,
  number: Int,
  reason: Note,
) -> Bool {
  customer = was.reservations.row(number)?.owner else return false
  if customer == user.id { return identical(now.notices, was.notices) }
  any id: Text {
    now.notices.row((customer, id)) == Private(customer, ReleaseNotice { number, reason })
  }
}

// This leaves the offcut on the board, so the caller has to remove one that has been cut.
pub fn end(edit db: State, edit tx: Tx, user: User, number: Int, reason: Note) {
  (customer_id, ended) = access.reservation(db, user, number)
  db.reservations.remove(number)
  key = (copy customer_id, copy ended.list_id)
  db.release_counts.put(key, (db.release_counts.get(key) else 0) + 1)
  if customer_id != user.id {
    notice = Private(customer_id, ReleaseNotice { number, reason })
    db.notices.insert((customer_id, tx.new_id()), notice)
  }
}
