// Reserving every offcut of a plan, or none.
import calls
import server/backend { Now, Tx, User }
import ../share/cutting_list { copies }
import ../share/packing { lay_out }
import ../share/piece { Piece }
import ./access
import ./board { Posting, free_offcut, free_sheet }
import ./lists { needed_pieces }
import ./planner { PlannedOffcut, has_each_once, planned_copies, remaining }
import ./plans { are_on_offer }
import ./reserving { has_taken, is_saved }
import ./state { State }

// `seen` is checked offcut by offcut, and not against a new plan, so a better offcut that has been
// posted since stops nothing. This is one change, so all of it is saved or none.
export mutation reserve(
  user: User,
  edit db: State,
  edit tx: Tx,
  now: Now,
  list_id: Text,
  seen: List<PlannedOffcut>,
) {
  spec key = (user.id, list_id)

  // It's accepted just when the list is theirs, each offcut is still on offer as they saw it, and
  // they have room for them all.
  claim if (old db).lists.row(key)?.owner != user.id { fails }
  claim if needed_pieces(old db, user, list_id) returns needed {
    succeeds
      == (not seen.is_empty()
        and has_each_once(seen)
        and are_on_offer(old db, seen, needed)
        and (old db).held_by(user.id) + seen.size <= 10)
  }

  claim if succeeds { db.held_by(user.id) <= 10 }

  // Just those offcuts, layouts and notes are saved, in their name, or else nothing changes.
  claim if succeeds { has_added(old db, db, key, seen, seen.size) } else { identical(db, old db) }

  // The list still needed each of their pieces, and just those come off it.
  claim if succeeds {
    every piece: Piece {
      planned_copies(seen, piece) <= max(0, (old db).needed(key, piece))
    }
  }

  claim if succeeds { has_taken(old db, db, key, seen) }

  // `State.rules` needs these.
  claim if succeeds {
    every offcut in seen { suits_the_yard(old db, offcut) }
  }

  claim if succeeds and db.reservations.count_by(it => it.holder, user.id) returns count {
    count <= 10
  }

  claim if (old db).is_valid() { db.is_valid() }

  needed = needed_pieces(db, user, list_id)
  numbers = seen.map(offcut => offcut.number)
  if numbers.is_empty() or Set.of(numbers).size < numbers.size {
    fail calls.invalid("A plan has to have at least one offcut, and each only once.")
  }

  check_free(db, user, numbers)
  check_layouts(db, needed, seen)
  reserving.check_room(db, user, seen.size)
  check_notes(db, seen)
  save_all(edit db, edit tx, user, now, list_id, seen)
  proof state.index_counts_holdings(db, user.id)
}

fn save_all(
  edit db: State,
  edit tx: Tx,
  user: User,
  now: Moment,
  list_id: Str,
  offcuts: [PlannedOffcut],
) {
  spec key = (user.id, list_id)
  proved require has_each_once(offcuts)
  proved require every offcut in offcuts { db.reservations.row(offcut.number) is none }
  claim has_added(old db, db, key, offcuts, offcuts.size) and has_taken(old db, db, key, offcuts)
  claim db.held_by(user.id) == (old db).held_by(user.id) + offcuts.size

  for done, offcut in offcuts {
    invariant has_added(old db, db, key, offcuts, done)
    invariant has_taken(old db, db, key, offcuts[..done])
    invariant db.held_by(user.id) == (old db).held_by(user.id) + done

    reserving.save(edit db, user, tx.new_id(), now, list_id, offcut)
  }
}

// The first `count` of the offcuts have been reserved for that list, and nothing else has changed.
spec fn has_added(
  was: State,
  now: State,
  key: (Text, Text),
  offcuts: [PlannedOffcut],
  count: Int,
) -> Bool {
  identical(now, State { ..was, reservations: now.reservations })
    and (every number: Int {
      identical(now.reservations.row(number), was.reservations.row(number))
        or any i in 0..count { offcuts[i].number == number }
    })
    and every i in 0..count { is_saved(now, key, offcuts[i]) }
}

fn check_free(db: State, user: User, numbers: [Int]) {
  claim succeeds == every number in numbers { free_sheet(db, number) is not none }

  not_free = numbers.filter(number => free_offcut(db, number) is none)
  gone = not_free.filter(number => not access.has_reserved(db, user, number))
  if not gone.is_empty() { fail reserving.gone(gone) }
  if not_free.min() is some(number) { fail reserving.already_yours(number) }
}

// Each has to be laid out for the pieces that those before it leave.
fn check_layouts(db: State, needed: [Piece], seen: [PlannedOffcut]) {
  proved require every offcut in seen { free_sheet(db, offcut.number) is not none }
  claim succeeds == every i in 0..seen.size {
    reserving.is_on_offer(db, seen[i].number, seen[i].layout, remaining(needed, seen[..i]))
  }

  claim if succeeds {
    every piece: Piece { planned_copies(seen, piece) <= copies(needed, piece) }
  }

  claim if succeeds {
    every offcut in seen { suits_the_yard(db, offcut) }
  }

  for i, offcut in seen {
    invariant every k in 0..i {
      reserving.is_on_offer(db, seen[k].number, seen[k].layout, remaining(needed, seen[..k]))
    }

    invariant every piece: Piece { planned_copies(seen[..i], piece) <= copies(needed, piece) }
    invariant every earlier in seen[..i] { suits_the_yard(db, earlier) }

    layout = lay_out(posting_of(db, offcut).sheet, db.blade, remaining(needed, seen[..i]))
    if layout != offcut.layout or layout.placements.is_empty() {
      fail calls.invalid("The plan has changed since you saw it. Please look again.")
    }
  }
}

spec fn suits_the_yard(db: State, offcut: PlannedOffcut) -> Bool {
  free_sheet(db, offcut.number) == offcut.layout.sheet
    and offcut.layout.blade == db.blade
    and offcut.layout.is_sound()
}

fn check_notes(db: State, seen: [PlannedOffcut]) {
  proved require every offcut in seen { free_sheet(db, offcut.number) is not none }
  claim succeeds
    == every offcut in seen { db.offcuts.row(offcut.number)?.details.note == offcut.note }

  changed = seen.filter(offcut => posting_of(db, offcut).note != offcut.note)
  if changed.map(offcut => offcut.number).min() is some(number) {
    fail calls.invalid(
      "The note on offcut #{number} has changed since you saw it. Please look again."
    )
  }
}

fn posting_of(db: State, offcut: PlannedOffcut) -> Posting {
  free_offcut(db, offcut.number) else panic("check_free has passed")
}
