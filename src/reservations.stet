// Reserving an offcut, and releasing it.
import calls { CallError, Seen }
import server/backend { Now, Tx, User }
import server/private_rows { Private }
import ../share/layout { Layout }
import ../share/offcut_numbers { name_offcuts }
import ../share/packing { lay_out }
import ../share/piece { Piece }
import ./access
import ./account
import ./board { free_sheet }
import ./lists { needed_pieces }
import ./matches { offer_status }
import ./roles { Role }
import ./state { Note, ReleaseNotice, Reservation, State, max_held }
import ./ticket_checks { check_waiting_uncut, is_waiting_uncut }

// A reservation as its customer and the staff see it. Each has an `id` of its own, so that a late
// Release can't end a newer reservation of the same offcut.
pub data Ticket { key number: Int, id: Text, customer: Text, layout: Layout, reserved_at: Moment }

// `seen` is only compared. The layout that's saved is worked out here, in the same change that
// finds the offcut free, and changes happen one at a time. `seen` or `seen_note` is none if it has
// changed on their screen, where they may not have noticed.
export mutation reserve(
  user: User,
  edit db: State,
  edit tx: Tx,
  now: Now,
  list_id: Text,
  number: Int,
  seen: Seen<Layout?>,
  seen_note: Text?,
) {
  spec key = (user.id, list_id)

  // It's accepted just when the list is theirs, the layout and note that they saw are still on
  // offer, and they have room for another offcut.
  claim if (old db).reservations.row(number) is not none { fails }
  claim if (old db).lists.row(key)?.owner != user.id { fails }
  claim if needed_pieces(old db, user, list_id) returns needed {
    succeeds
      == (seen.value is some(shown)
        and is_on_offer(old db, number, shown, needed)
        and (old db).held_by(user.id) < 10
        and (old db).offcuts.row(number)?.details.note == seen_note)
  }

  claim if succeeds { db.held_by(user.id) <= 10 }

  // That layout and note are saved, in their name, and nothing else changes.
  claim db.differs_only_in_reservation(old db, number) and identical(db.notices, (old db).notices)
  claim if succeeds {
    db.reservations.row(number)?.owner == user.id
      and db.reservation_at(number) is some(saved)
      and saved.layout == seen.value
      and saved.note == seen_note
      and saved.list_id == list_id
      and saved.collected_at is none
      and not saved.is_cut
  }

  // The list still needed each of its pieces, and just those come off it.
  claim if succeeds {
    seen.value is some(shown)
      and (old db).needs_all(key, shown)
      and db.needs_less_than(old db, key, shown)
  }

  (layout, note) = match offer_status(db, user, list_id, number) {
    :fits(fitting) => (fitting.layout, fitting.note)
    :yours => fail already_yours(number)
    :gone => fail gone([number])
    :does_not_fit => fail calls.invalid("None of the pieces that you need fit on it any more.")
  }

  if seen.value is none { fail changed_on_screen() }
  seen.check_unchanged(
    layout,
    message: "The layout has changed since you saw it. Please look again.",
  )
  check_room(db, user, 1)
  if seen_note != note {
    fail calls.invalid("The note has changed since you saw it. Please look again.")
      .with_code("note_changed")
  }

  reservation = Reservation { id: tx.new_id(), list_id, layout, reserved_at: now, note }
  db.reservations.insert(number, Private(user.id, reservation))
  proof state.one_row_moves_the_tally(old db, db, number)
}

fn changed_on_screen() -> CallError {
  calls.invalid(
    "That wasn't saved, because this has changed since you opened it. Please check it and try again."
  ).with_code("changed_elsewhere")
}

pub fn already_yours(number: Int) -> CallError {
  calls.invalid("You've already reserved offcut #{number}.")
}

pub fn gone(numbers: [Int]) -> CallError {
  require not numbers.is_empty()

  verb = if numbers.size == 1 { "is" } else { "are" }
  calls.invalid("Sorry, {name_offcuts(numbers)} {verb} gone. Nothing was reserved.")
}

// Fails unless the user may hold that many more offcuts.
pub fn check_room(db: State, user: User, count: Size) {
  if access.held_count(db, user) + count > max_held {
    fail calls.invalid("You can hold {max_held} offcuts at a time. Collect or release one first.")
  }
}

// The offcut is free, and that's how it would be cut for those pieces.
pub spec fn is_on_offer(db: State, number: Int, layout: Layout, needed: [Piece]) -> Bool {
  free_sheet(db, number) is some(sheet)
    and layout == lay_out(sheet, db.blade, needed)
    and not layout.placements.is_empty()
}

pub data ListLink { id: Text, name: Text }

// A ticket, with what can change without making it another reservation.
// - `note` is the one that was agreed, and `note_now` is the offcut's, while that's different.
// - `rack` is only for staff.
// - `own_list` is none for staff, unless the reservation is theirs.
// - `wider_blade` is the saw's blade, if that's now too wide for a layout that's still to be cut.
pub data TicketDetails {
  ticket: Ticket,
  customer_id: Text,
  collected_at: Moment?,
  is_cut: Bool,
  note: Text,
  note_now: Text?,
  rack: Text?,
  own_list: ListLink?,
  wider_blade: Int?,
}

export query one(user: User, db: State, number: Int) -> TicketDetails {
  spec owner = db.reservations.row(number)?.owner
  claim succeeds
    == (db.reservation_at(number) is some(held)
      and if owner == user.id {
        db.lists.row((user.id, held.list_id))?.owner == user.id
      } else {
        user.role >= Role.staff.rank()
      })

  claim if succeeds {
    db.reservation_at(number) is some(held)
      and result.ticket.number == number
      and result.ticket.id == held.id
      and result.customer_id == owner
      and result.ticket.layout == held.layout
      and result.collected_at == held.collected_at
      and result.is_cut == held.is_cut
  }

  claim if succeeds {
    in_yard = db.offcuts.row(number)?.details.note
    db.agreed_note(number) == result.note
      and result.note_now == (if in_yard == result.note { none } else { in_yard })
  }

  claim if succeeds and result.is_cut { result.wider_blade is none }

  claim if succeeds and user.role < Role.staff.rank() { result.rack is none }
  claim if succeeds and owner != user.id { result.own_list is none }

  (customer_id, saved) = access.reservation(db, user, number)
  Reservation { id, list_id, layout, reserved_at, collected_at, is_cut, note: kept } = saved
  offcut = db.offcuts.get(number)?.details
  note = kept else (offcut?.note else "")
  suits_the_saw = (Layout { ..layout, blade: db.blade }).is_sound()
  TicketDetails {
    ticket: Ticket { number, id, customer: account.name_of(db, customer_id), layout, reserved_at },
    customer_id,
    collected_at,
    is_cut,
    note,
    note_now: if offcut?.note != note { offcut?.note } else { none },
    rack: if access.is_staff(user) { offcut?.rack } else { none },
    own_list: if access.has_reserved(db, user, number) {
      ListLink { id: list_id, name: access.list(db, user, list_id).name }
    } else {
      none
    },
    wider_blade: if collected_at is none and not is_cut and not suits_the_saw {
      db.blade
    } else {
      none
    },
  }
}

// Gives the newest first.
export query mine(user: User, db: State) -> List<TicketDetails> {
  held = access.reserved_numbers(db, user).map(number => one(user, db, number))
  held.sorted_by(details => details.ticket.reserved_at).reversed()
}

// If it's the staff who release it, the customer gets a notice with their `reason`.
export mutation release(
  user: User,
  edit db: State,
  edit tx: Tx,
  seen: Seen<Ticket>,
  reason: Note = "",
) {
  spec ticket = seen.value
  claim succeeds == is_waiting_uncut(old db, user, ticket)
  claim db.differs_only_in_reservation(
    State { ..old db, release_counts: db.release_counts },
    ticket.number,
  )
  claim if succeeds { has_ended(old db, db, ticket) }
  claim if succeeds { has_told_customer(old db, db, user, ticket.number, reason) }

  check_waiting_uncut(db, user, seen)
  end(edit db, edit tx, user, seen.value.number, reason)
}

// The reservation on the ticket has ended, and just its pieces are back, on the list that they
// left. That list has counted the release.
pub spec fn has_ended(was: State, now: State, ticket: Ticket) -> Bool {
  now.reservations.row(ticket.number) is none
    and was.reservations.row(ticket.number)?.owner is some(customer)
    and was.reservation_at(ticket.number) is some(held)
    and held.id == ticket.id
    and held.collected_at is none
    and was.needs_less_than(now, (customer, held.list_id), ticket.layout)
    and now.has_counted_releases(was, (customer, held.list_id), 1)
}

// Its customer has a notice, unless they released it themselves.
pub spec fn has_told_customer(
  was: State,
  now: State,
  user: User,
  number: Int,
  reason: Note,
) -> Bool {
  customer = was.reservations.row(number)?.owner else return false
  if customer == user.id { return identical(now.notices, was.notices) }
  any id: Text {
    now.notices.row((customer, id)) == Private(customer, ReleaseNotice { number, reason })
  }
}

// This leaves the offcut on the board, so the caller has to remove one that has been cut.
pub fn end(edit db: State, edit tx: Tx, user: User, number: Int, reason: Note) {
  (customer_id, ended) = access.reservation(db, user, number)
  db.reservations.remove(number)
  key = (copy customer_id, copy ended.list_id)
  db.release_counts.put(key, (db.release_counts.get(key) else 0) + 1)
  if customer_id != user.id {
    notice = Private(customer_id, ReleaseNotice { number, reason })
    db.notices.insert((customer_id, tx.new_id()), notice)
  }
}
