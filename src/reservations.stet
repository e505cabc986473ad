// Reserving an offcut, and releasing it.
import calls { Seen }
import server/backend { Now, Tx, User }
import server/private_rows { Private }
import ../share/layout { Layout }
import ./access
import ./account
import ./matches { offer_status }
import ./state { Reservation, State }

// A reservation as its customer and the staff see it. Each has an `id` of its own, so that a late
// Release can't end a newer reservation of the same offcut.
pub data Ticket { key number: Int, id: Text, customer: Text, layout: Layout, reserved_at: Moment }

// `seen` is only compared. The layout that's saved is worked out here, in the same change that
// finds the offcut free, and changes happen one at a time.
export mutation reserve(
  user: User,
  edit db: State,
  edit tx: Tx,
  now: Now,
  list_id: Text,
  number: Int,
  seen: Seen<Layout>,
) {
  layout = match offer_status(db, user, list_id, number) {
    :fits(fitting) => fitting.layout
    :yours => fail calls.invalid("You've already reserved offcut #{number}.")
    :gone => fail calls.invalid("Sorry, offcut #{number} is gone. Nothing was reserved.")
    :does_not_fit => fail calls.invalid("None of the pieces that you need fit on it any more.")
  }

  seen.check_unchanged(
    layout,
    message: "The layout has changed since you saw it. Please look again.",
  )
  reservation = Reservation { id: tx.new_id(), list_id, layout, reserved_at: now }
  db.reservations.insert(number, Private(tx.user_id, reservation))
}

pub data ListLink { id: Text, name: Text }

// A ticket, with what can change without making it another reservation.
// - `own_list` is none for staff, unless the reservation is theirs.
// - `wider_blade` is the saw's blade, if that's now too wide for the layout.
pub data TicketDetails { ticket: Ticket, note: Text, own_list: ListLink?, wider_blade: Int? }

export query one(user: User, db: State, number: Int) -> TicketDetails {
  (customer_id, saved) = access.reservation(db, user, number)
  Reservation { id, list_id, layout, reserved_at } = saved
  TicketDetails {
    ticket: Ticket { number, id, customer: account.name_of(db, customer_id), layout, reserved_at },
    note: db.offcuts.get(number)?.details.note else "",
    own_list: if access.has_reserved(db, user, number) {
      ListLink { id: list_id, name: access.list(db, user, list_id).name }
    } else {
      none
    },
    wider_blade: if (Layout { ..layout, blade: db.blade }).is_sound() { none } else { db.blade },
  }
}

// Gives the newest first.
export query mine(user: User, db: State) -> List<TicketDetails> {
  held = access.reserved_numbers(db, user).map(number => one(user, db, number))
  held.sorted_by(details => details.ticket.reserved_at).reversed()
}

export mutation release(user: User, edit db: State, seen: Seen<Ticket>) {
  number = seen.value.number
  seen.check_unchanged(one(user, db, number).ticket)
  db.reservations.remove(number)
}
