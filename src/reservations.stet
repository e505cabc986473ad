// Reserving an offcut, and releasing it.
import calls { Seen }
import server/backend { Now, Tx, User }
import server/private_rows { Private }
import ../share/layout { Layout }
import ./access
import ./account
import ./matches { offer_status }
import ./state { Reservation, State }

// A reservation as its customer and the staff see it. Each has an `id` of its own, so that a late
// Release can't end a newer reservation of the same offcut.
pub data Ticket { key number: Int, id: Text, customer: Text, layout: Layout, reserved_at: Moment }

// `seen` is only compared. The layout that's saved is worked out here, in the same change that
// finds the offcut free, and changes happen one at a time.
export mutation reserve(
  user: User,
  edit db: State,
  edit tx: Tx,
  now: Now,
  list_id: Text,
  number: Int,
  seen: Seen<Layout>,
) {
  layout = match offer_status(db, user, list_id, number) {
    :fits(fitting) => fitting.layout
    :yours => fail calls.invalid("You've already reserved offcut #{number}.")
    :gone => fail calls.invalid("Sorry, offcut #{number} is gone. Nothing was reserved.")
    :does_not_fit => fail calls.invalid("None of the pieces that you need fit on it any more.")
  }

  seen.check_unchanged(
    layout,
    message: "The layout has changed since you saw it. Please look again.",
  )
  reservation = Reservation { id: tx.new_id(), list_id, layout, reserved_at: now }
  db.reservations.insert(number, Private(tx.user_id, reservation))
}

export query ticket(user: User, db: State, number: Int) -> Ticket {
  (customer_id, saved) = access.reservation(db, user, number)
  Ticket {
    number,
    id: saved.id,
    customer: account.name_of(db, customer_id),
    layout: saved.layout,
    reserved_at: saved.reserved_at,
  }
}

export mutation release(user: User, edit db: State, seen: Seen<Ticket>) {
  number = seen.value.number
  seen.check_unchanged(ticket(user, db, number))
  db.reservations.remove(number)
}
