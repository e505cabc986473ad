// Reserving one offcut. reserving_all.stet reserves a plan with the same parts.
import calls { CallError, Seen }
import server/backend { Now, Tx, User }
import server/private_rows { Private }
import ../share/holding_limit { max_held }
import ../share/layout { Layout }
import ../share/packing { lay_out }
import ../share/piece { Piece }
import ../share/wording { name_offcuts }
import ./access
import ./board { free_sheet }
import ./lists { needed_pieces }
import ./matches { offer_status }
import ./planner { PlannedOffcut, planned_copies }
import ./state { Reservation, State }

// `seen` is only compared. The layout that's saved is worked out here, in the same change that
// finds the offcut free, and changes happen one at a time. `seen` or `seen_note` is none if it has
// changed on their screen, where they may not have noticed.
export mutation reserve(
  user: User,
  edit db: State,
  edit tx: Tx,
  now: Now,
  list_id: Text,
  number: Int,
  seen: Seen<Layout?>,
  seen_note: Text?,
) {
  spec key = (user.id, list_id)

  // It's accepted just when the list is theirs, the layout and note that they saw are still on
  // offer, and they have room for another offcut.
  claim if (old db).reservations.row(number) is not none { fails }
  claim if (old db).lists.row(key)?.owner != user.id { fails }
  claim if needed_pieces(old db, user, list_id) returns needed {
    succeeds
      == (seen.value is some(shown)
        and is_on_offer(old db, number, shown, needed)
        and (old db).held_by(user.id) < 10
        and (old db).offcuts.row(number)?.details.note == seen_note)
  }

  claim if succeeds { db.held_by(user.id) <= 10 }

  // That layout and note are saved, in their name, and nothing else changes.
  claim db.differs_only_in_reservation(old db, number) and identical(db.notices, (old db).notices)
  claim if succeeds {
    db.reservations.row(number)?.owner == user.id
      and db.reservation_at(number) is some(saved)
      and saved.layout == seen.value
      and saved.note == seen_note
      and saved.list_id == list_id
      and saved.collected_at is none
      and not saved.is_cut
  }

  // The list still needed each of its pieces, and just those come off it.
  claim if succeeds {
    seen.value is some(shown)
      and (old db).needs_all(key, shown)
      and db.needs_less_than(old db, key, shown)
  }

  (layout, note) = match offer_status(db, user, list_id, number) {
    :fits(fitting) => (fitting.layout, fitting.note)
    :yours => fail already_yours(number)
    :gone => fail gone([number])
    :does_not_fit => fail calls.invalid("None of the pieces that you need fit on it any more.")
  }

  check_layout(seen, layout)
  check_room(db, user, 1)
  if seen_note != note {
    fail calls.invalid("The note has changed since you saw it. Please look again.")
      .with_code("note_changed")
  }

  save(edit db, user, tx.new_id(), now, list_id, PlannedOffcut { number, note, layout })
}

// There are two wordings, since the customer is in one of two places. Both have the code
// "changed_elsewhere", by which the page knows that they've been told.
fn check_layout(seen: Seen<Layout?>, layout: Layout) {
  // Their screen has already redrawn itself, and may even be back to the layout that they first
  // saw. They get the words that Stet has for any screen that changed while it was open.
  if seen.value is none {
    fail calls.invalid(
      "That wasn't saved, because this has changed since you opened it. Please check it and try again."
    ).with_code("changed_elsewhere")
  }

  // Their screen is behind, and the layout on it is no longer the one on offer.
  seen.check_unchanged(
    layout,
    message: "The layout has changed since you saw it. Please look again.",
  )
}

// Every reservation is made here.
pub fn save(
  edit db: State,
  user: User,
  id: Str,
  now: Moment,
  list_id: Str,
  take offcut: PlannedOffcut,
) {
  proved require db.reservations.row(offcut.number) is none
  claim db.reservations.differs_only_at((old db).reservations, offcut.number)
    and identical(db, State { ..old db, reservations: db.reservations })
  claim is_saved(db, (user.id, list_id), offcut)
  claim has_taken(old db, db, (user.id, list_id), [offcut])
  claim db.held_by(user.id) == (old db).held_by(user.id) + 1

  PlannedOffcut { number, layout, note } = take offcut
  reservation = Reservation { id, list_id, layout, reserved_at: now, note }
  db.reservations.insert(number, Private(user.id, reservation))
  proof state.one_row_moves_the_tally(old db, db, number)
}

pub spec fn is_saved(db: State, key: (Text, Text), offcut: PlannedOffcut) -> Bool {
  db.reservations.row(offcut.number)?.owner == key.0
    and db.reservation_at(offcut.number) is some(saved)
    and saved.layout == offcut.layout
    and saved.note == offcut.note
    and saved.list_id == key.1
    and saved.collected_at is none
    and not saved.is_cut
}

pub spec fn has_taken(was: State, now: State, key: (Text, Text), offcuts: [PlannedOffcut]) -> Bool {
  every each_key: (Text, Text) {
    every piece: Piece {
      now.taken(each_key, piece) - was.taken(each_key, piece)
        == (if each_key == key { planned_copies(offcuts, piece) } else { 0 })
    }
  }
}

pub fn already_yours(number: Int) -> CallError {
  calls.invalid("You've already reserved offcut #{number}.")
}

pub fn gone(numbers: [Int]) -> CallError {
  require not numbers.is_empty()

  verb = if numbers.size == 1 { "is" } else { "are" }
  calls.invalid("Sorry, {name_offcuts(numbers)} {verb} gone. Nothing was reserved.")
}

// Fails unless the user may hold that many more offcuts.
pub fn check_room(db: State, user: User, count: Size) {
  if access.held_count(db, user) + count > max_held {
    fail calls.invalid("You can hold {max_held} offcuts at a time. Collect or release one first.")
  }
}

// The offcut is free, and that's how it would be cut for those pieces.
pub spec fn is_on_offer(db: State, number: Int, layout: Layout, needed: [Piece]) -> Bool {
  free_sheet(db, number) is some(sheet)
    and layout == lay_out(sheet, db.blade, needed)
    and not layout.placements.is_empty()
}
