// What a customer and the staff are told about a reservation.
import server/backend { User }
import ../share/layout { Layout }
import ../share/stage { Stage }
import ./access
import ./account
import ./roles { Role }
import ./state { Reservation, State }

// A reservation as its customer and the staff see it. Each has an `id` of its own, so that a late
// Release can't end a newer reservation of the same offcut.
pub data Ticket { key number: Int, id: Text, customer: Text, layout: Layout, reserved_at: Moment }

pub data ListLink { id: Text, name: Text }

// A ticket, with what can change without making it another reservation.
// - `note` is the one that was agreed, and `note_now` is the offcut's, while that's different.
// - `rack` is only for staff.
// - `own_list` is none for staff, unless the reservation is theirs.
// - `wider_blade` is the saw's blade, if that's now too wide for a layout that's still to be cut.
pub data TicketDetails {
  ticket: Ticket,
  customer_id: Text,
  stage: Stage,
  note: Text,
  note_now: Text?,
  rack: Text?,
  own_list: ListLink?,
  wider_blade: Int?,
}

export query one(user: User, db: State, number: Int) -> TicketDetails {
  spec owner = db.reservations.row(number)?.owner
  claim succeeds
    == (db.reservation_at(number) is some(held)
      and if owner == user.id {
        db.lists.row((user.id, held.list_id))?.owner == user.id
      } else {
        user.role >= Role.staff.rank()
      })

  claim if succeeds {
    db.reservation_at(number) is some(held)
      and result.ticket.number == number
      and result.ticket.id == held.id
      and result.customer_id == owner
      and result.ticket.layout == held.layout
      and held.is_at(result.stage)
  }

  claim if succeeds {
    in_yard = db.offcuts.row(number)?.details.note
    db.agreed_note(number) == result.note
      and result.note_now == (if in_yard == result.note { none } else { in_yard })
  }

  claim if succeeds and result.stage is not :reserved { result.wider_blade is none }

  claim if succeeds and user.role < Role.staff.rank() { result.rack is none }
  claim if succeeds and owner != user.id { result.own_list is none }

  (customer_id, saved) = access.reservation(db, user, number)
  Reservation { id, list_id, layout, reserved_at, note: kept, .. } = saved
  stage = saved.stage()
  offcut = db.offcuts.get(number)?.details
  note = kept else (offcut?.note else "")
  suits_the_saw = (Layout { ..layout, blade: db.blade }).is_sound()
  TicketDetails {
    ticket: Ticket { number, id, customer: account.name_of(db, customer_id), layout, reserved_at },
    customer_id,
    stage,
    note,
    note_now: if offcut?.note != note { offcut?.note } else { none },
    rack: if access.is_staff(user) { offcut?.rack } else { none },
    own_list: if access.has_reserved(db, user, number) {
      ListLink { id: list_id, name: access.list(db, user, list_id).name }
    } else {
      none
    },
    wider_blade: if stage is :reserved and not suits_the_saw { db.blade } else { none },
  }
}

export query mine(user: User, db: State) -> List<TicketDetails> {
  newest_first(user, db, access.reserved_numbers(db, user))
}

pub fn newest_first(user: User, db: State, numbers: [Int]) -> List<TicketDetails> {
  held = numbers.map(number => one(user, db, number))
  held.sorted_by(details => details.ticket.reserved_at).reversed()
}
