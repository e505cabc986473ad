// Reserving an offcut, and releasing it.
import calls { Seen }
import server/backend { Now, Tx, User }
import server/private_rows { Private }
import ../share/layout { Layout }
import ./access
import ./account
import ./matches { offer_status }
import ./state { Note, ReleaseNotice, Reservation, State }

// A reservation as its customer and the staff see it. Each has an `id` of its own, so that a late
// Release can't end a newer reservation of the same offcut.
pub data Ticket { key number: Int, id: Text, customer: Text, layout: Layout, reserved_at: Moment }

// `seen` is only compared. The layout that's saved is worked out here, in the same change that
// finds the offcut free, and changes happen one at a time.
export mutation reserve(
  user: User,
  edit db: State,
  edit tx: Tx,
  now: Now,
  list_id: Text,
  number: Int,
  seen: Seen<Layout>,
) {
  claim if (old db).reservations.row(number) is not none { fails }

  layout = match offer_status(db, user, list_id, number) {
    :fits(fitting) => fitting.layout
    :yours => fail calls.invalid("You've already reserved offcut #{number}.")
    :gone => fail calls.invalid("Sorry, offcut #{number} is gone. Nothing was reserved.")
    :does_not_fit => fail calls.invalid("None of the pieces that you need fit on it any more.")
  }

  seen.check_unchanged(
    layout,
    message: "The layout has changed since you saw it. Please look again.",
  )
  reservation = Reservation { id: tx.new_id(), list_id, layout, reserved_at: now }
  db.reservations.insert(number, Private(tx.user_id, reservation))
}

pub data ListLink { id: Text, name: Text }

// A ticket, with what can change without making it another reservation.
// - `rack` is only for staff.
// - `own_list` is none for staff, unless the reservation is theirs.
// - `wider_blade` is the saw's blade, if that's now too wide for the layout.
pub data TicketDetails {
  ticket: Ticket,
  collected_at: Moment?,
  note: Text,
  rack: Text?,
  own_list: ListLink?,
  wider_blade: Int?,
}

export query one(user: User, db: State, number: Int) -> TicketDetails {
  (customer_id, saved) = access.reservation(db, user, number)
  Reservation { id, list_id, layout, reserved_at, collected_at } = saved
  offcut = db.offcuts.get(number)?.details
  suits_the_saw = (Layout { ..layout, blade: db.blade }).is_sound()
  TicketDetails {
    ticket: Ticket { number, id, customer: account.name_of(db, customer_id), layout, reserved_at },
    collected_at,
    note: offcut?.note else "",
    rack: if access.is_staff(user) { offcut?.rack } else { none },
    own_list: if access.has_reserved(db, user, number) {
      ListLink { id: list_id, name: access.list(db, user, list_id).name }
    } else {
      none
    },
    wider_blade: if collected_at is none and not suits_the_saw { db.blade } else { none },
  }
}

// Gives the newest first.
export query mine(user: User, db: State) -> List<TicketDetails> {
  held = access.reserved_numbers(db, user).map(number => one(user, db, number))
  held.sorted_by(details => details.ticket.reserved_at).reversed()
}

// If it's the staff who release it, the customer gets a notice with their `reason`.
export mutation release(
  user: User,
  edit db: State,
  edit tx: Tx,
  seen: Seen<Ticket>,
  reason: Note = "",
) {
  check_still_waiting(db, user, seen)
  number = seen.value.number
  (customer_id, _) = access.reservation(db, user, number)
  db.reservations.remove(number)
  if customer_id != user.id {
    notice = Private(customer_id, ReleaseNotice { number, reason })
    db.notices.insert((customer_id, tx.new_id()), notice)
  }
}

// Fails unless the reservation that the user saw is still there to release or hand over.
pub fn check_still_waiting(db: State, user: User, seen: Seen<Ticket>) {
  current = one(user, db, seen.value.number)
  seen.check_unchanged(current.ticket)
  if current.collected_at is not none {
    fail calls.invalid("Offcut #{current.ticket.number} has already been collected.")
  }
}
