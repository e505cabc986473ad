// The cutting counter, where staff cut and hand over what customers have reserved.
import calls { Seen }
import server/backend { Now, Staff, Tx, User }
import server/private_rows { Private }
import ../share/piece { Piece }
import ../share/sheet { Sheet }
import ../share/stage { Stage }
import ./access
import ./old_notes
import ./releasing
import ./reservations { Ticket }
import ./roles { Role }
import ./state { Note, Reservation, State, database }
import ./ticket_checks { check_still_waiting, check_waiting_uncut, is_waiting, is_waiting_uncut }

pub data Order {
  key number: Int,
  customer: Text,
  customer_id: Text,
  sheet: Sheet,
  rack: Text,
  pieces: Int,
  reserved_at: Moment,
  stage: Stage,
  needs_thinner_blade: Bool,
}

// The reservations that haven't been collected.
export query waiting(user: User, db: State) -> List<Order> {
  access.check_staff(user)
  numbers = db.offcuts.all().keys().filter(number => db.reservations.has(number))
  numbers.map(number => {
    details = reservations.one(user, db, number)
    Order {
      number,
      customer: details.ticket.customer,
      customer_id: details.customer_id,
      sheet: details.ticket.layout.sheet,
      rack: details.rack else "",
      pieces: details.ticket.layout.placements.size,
      reserved_at: details.ticket.reserved_at,
      stage: details.stage,
      needs_thinner_blade: details.wider_blade is not none,
    }
  })
}

// The email address of each customer who is waiting, by their id. Addresses are kept with the
// accounts, which a query that takes `db` can't read, so they aren't in the orders.
export query addresses(staff: Staff) -> Map<Text, Text> {
  db = database.state()
  ids = db.reservations.all_by(it => it.holder).map(row => copy row.value().owner)
  Map.of(ids, id => (id, address_of(staff, id)))
}

export query address_of(_: Staff, customer_id: Text) -> Text {
  database.members().get(customer_id)?.name else ""
}

// Staff press this before they saw. A second mark is refused, so that two of them don't both start.
export mutation mark_cut(user: User, edit db: State, seen: Seen<Ticket>) {
  spec number_seen = seen.value.number
  claim succeeds == (user.role >= Role.staff.rank() and is_waiting_uncut(old db, user, seen.value))

  // The reservation that they saw gets the mark, and nothing else changes.
  claim db.differs_only_in_reservation(old db, number_seen)
    and identical(db.notices, (old db).notices)
  claim if succeeds {
    (old db).reservation_at(number_seen) is some(held)
      and held.id == seen.value.id
      and db.reservation_at(number_seen) == Reservation { ..held, is_cut: true }
  }

  access.check_staff(user)
  check_waiting_uncut(db, user, seen)
  number = seen.value.number
  var (customer_id, reservation) = access.reservation(db, user, number)
  reservation.is_cut = true
  db.reservations.put(number, Private(customer_id, reservation))
  proof state.one_row_moves_the_tally(old db, db, number)
}

// The offcut leaves the yard. Its reservation stays, which keeps its pieces off the list.
export mutation mark_collected(user: User, edit db: State, now: Now, seen: Seen<Ticket>) {
  spec number_seen = seen.value.number
  claim succeeds == (user.role >= Role.staff.rank() and is_waiting(old db, user, seen.value))
  claim if succeeds {
    db.offcuts.row(number_seen) is none and db.reservation_at(number_seen)?.collected_at is not none
  }

  claim db.reservations.differs_only_at((old db).reservations, number_seen)
    and db.reservation_at(number_seen)?.is_cut == (old db).reservation_at(number_seen)?.is_cut
  claim every key: (Text, Text) {
    every piece: Piece { db.needed(key, piece) == (old db).needed(key, piece) }
  }

  // `State.rules` needs these.
  claim db.offcuts.differs_only_at((old db).offcuts, number_seen)
  claim db.agreed_note(number_seen) == (old db).agreed_note(number_seen)
  claim if (old db).is_valid() { db.is_valid() }

  access.check_staff(user)
  check_still_waiting(db, user, seen)
  number = seen.value.number
  (customer_id, saved) = access.reservation(db, user, number)
  var reservation = old_notes.with_own_note(db, number, saved)
  prove (old db).agreed_note(number) == (reservation.note else "")
  reservation.collected_at = now
  db.reservations.put(number, Private(customer_id, reservation))
  db.offcuts.remove(number)
  proof state.one_row_moves_the_tally(old db, db, number)
}

// For an offcut that's cut or damaged. This is one change, so nobody can reserve it in between.
export mutation release_and_remove(
  user: User,
  edit db: State,
  edit tx: Tx,
  seen: Seen<Ticket>,
  reason: Note = "",
) {
  spec ticket = seen.value
  claim succeeds == (user.role >= Role.staff.rank() and is_waiting(old db, user, ticket))
  claim if succeeds { db.offcuts.row(ticket.number) is none }
  claim if succeeds { releasing.has_ended(old db, db, ticket) }
  claim if succeeds {
    releasing.has_told_customer(old db, db, user, ticket.number, reason)
  }

  // No other offcut or reservation is touched.
  claim db.offcuts.differs_only_at((old db).offcuts, ticket.number)
    and db.differs_only_in_reservation(
      State { ..old db, offcuts: db.offcuts, release_counts: db.release_counts },
      ticket.number,
    )

  access.check_staff(user)
  check_still_waiting(db, user, seen)
  releasing.end(edit db, edit tx, user, seen.value.number, reason)
  db.offcuts.remove(seen.value.number)
}
