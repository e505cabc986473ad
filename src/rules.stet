// The longer conditions that `State.rules` and `State.invariants` ask of every change.
part of state

fn numbers_are_new(before: State, after: State) -> Bool {
  after.last_offcut_number >= before.last_offcut_number
    and after.offcuts.all_changes(before.offcuts, (number, was, _) => {
      was is not none or before.last_offcut_number < number <= after.last_offcut_number
    })
}

fn only_own_lists(before: State, after: State, user_id: Str) -> Bool {
  after.lists.all_changes(before.lists, (key, _, list) => {
    key.0 == user_id and (list is none or list?.owner == user_id)
  })
}

fn notices_are_real(before: State, after: State, user_id: Str, is_staff: Bool) -> Bool {
  after.notices.all_changes(before.notices, (key, _, notice) => {
    if notice is none { key.0 == user_id } else { is_staff }
  })
}

fn same_customers(before: State, after: State) -> Bool {
  after.reservations.all_changes(before.reservations, (_, was, now) => {
    was is none or now is none or was?.owner == now?.owner
  })
}

fn new_holders_are_within_limit(before: State, after: State) -> Bool {
  after.reservations.all_new_values(
    before.reservations,
    it => it.owner,
    customer => {
      after.reservations.count_by(it => it.holder, customer) <= max_held
    },
  )
}

// A count goes only when its list does.
fn release_counts_rise(before: State, after: State, user_id: Str, is_staff: Bool) -> Bool {
  after.release_counts.all_changes(before.release_counts, (key, was, now) => {
    count = now else return not after.lists.has(key)
    count > (was else 0) and (is_staff or key.0 == user_id)
  })
}

fn layouts_are_as_agreed(before: State, after: State) -> Bool {
  after.reservations.all_changes(before.reservations, (_, was, now) => {
    reservation = opened(now else return true)
    if was is some(earlier) {
      Reservation { collected_at, is_cut, note, .. } = reservation
      reservation == Reservation { ..opened(earlier), collected_at, is_cut, note }
    } else {
      reservation.layout.blade == after.blade
    }
  })
}

// An older reservation has no copy of its note, so this looks at the changes to both tables.
fn notes_are_as_agreed(before: State, after: State) -> Bool {
  after.offcuts.all_changes(before.offcuts, (number, _, _) => keeps_note(before, after, number))
    and after.reservations.all_changes(
      before.reservations,
      (number, _, _) => keeps_note(before, after, number),
    )
}

fn keeps_note(before: State, after: State, number: Int) -> Bool {
  not after.reservations.has(number) or after.binding_note(number) == before.binding_note(number)
}

// The note that was agreed, or that would be if the offcut were reserved now.
fn State.binding_note(self, number: Int) -> Text {
  if @reservations.get(number) is some(stored) and opened(stored).note is some(kept) { return kept }
  @offcuts.get(number)?.details.note else ""
}

fn none_collected(before: State, after: State) -> Bool {
  after.reservations.all_changes(before.reservations, (_, _, now) => {
    opened(now else return true).collected_at is none
  })
}

fn none_cut(before: State, after: State) -> Bool {
  after.reservations.all_changes(before.reservations, (_, _, now) => {
    not opened(now else return true).is_cut
  })
}

// The mark goes only with the reservation, and that goes only if the offcut has left the yard.
fn stay_cut(before: State, after: State) -> Bool {
  after.reservations.all_changes(before.reservations, (number, was, now) => {
    if not opened(was else return true).is_cut { return true }
    if now is some(stored) { opened(stored).is_cut } else { not after.offcuts.has(number) }
  })
}

// The row goes only when its list does, so its pieces are never needed again.
fn stay_collected(before: State, after: State) -> Bool {
  after.reservations.all_changes(before.reservations, (_, was, now) => {
    stored = was else return true
    opened(stored).collected_at is none or (now is none and not after.lists.has(list_key(stored)))
  })
}

// ## Invariants
// Each can be broken from either of two tables, so it looks at the changes to both.

fn offcuts_agree(before: State, after: State) -> Bool {
  after.offcuts.all_changes(before.offcuts, (number, _, _) => after.agrees_on(number))
    and after.reservations.all_changes(
      before.reservations,
      (number, _, _) => after.agrees_on(number),
    )
}

fn State.agrees_on(self, number: Int) -> Bool {
  stored = @reservations.get(number) else return true
  reservation = opened(stored)
  if reservation.collected_at is not none { return not @offcuts.has(number) }
  @offcuts.get(number)?.details.sheet == reservation.layout.sheet
}

fn lists_agree(before: State, after: State) -> Bool {
  after.lists.all_changes(before.lists, (key, _, _) => after.has_reserved_pieces(key))
    and after.reservations.all_changes(before.reservations, (_, _, now) => {
      after.has_reserved_pieces(list_key(now else return true))
    })
}

fn State.has_reserved_pieces(self, key: (Text, Text)) -> Bool {
  claim result == @holds_its_reserved_pieces(key)

  numbers = @reservations.all_with_key(it => it.list, key).keys()
  prove @are_reserved_for(numbers, key)
  list = @lists.get(key) else return numbers.is_empty()
  layouts = numbers.map(number => @layout_at(number))
  taken = layouts.flat_map(layout => layout.pieces())
  prove every piece: Piece { copies(taken, piece) == @taken(key, piece) } by {
    taken_adds_up(self, numbers, key, piece)
    prove copies(taken, piece) == layouts.sum(layout => layout.copies_of(piece))
    prove every i in 0..numbers.size {
      layouts[i].copies_of(piece) == @taken_at(numbers[i], key, piece)
    }

    prove layouts.map(layout => layout.copies_of(piece))
      == numbers.map(number => @taken_at(number, key, piece))
  }

  opened(list).has_all(taken)
}

fn State.layout_at(self, number: Int) -> Layout {
  stored = @reservations.get(number) else panic("the index has only rows that are there")
  opened(stored).layout
}

// This reads every row, so it's only for a start.
fn State.has_valid_rows(self) -> Bool {
  claim if result { @is_valid() }

  for number in @offcuts.all().keys() {
    if number > @last_offcut_number { return false }
  }

  held = @reservations.all().to_list()
  for (number, stored) in held {
    if number > @last_offcut_number or not @agrees_on(number) { return false }
    if not @has_reserved_pieces(list_key(stored)) { return false }
  }

  prove every key: (Text, Text) { @holds_its_reserved_pieces(key) } by {
    if held.all(row => not is_for(row.1, key)) {
      prove every piece: Piece { @taken(key, piece) == 0 }
    }
  }

  true
}

// ## Reading private rows

fn list_key(stored: Private<Reservation>) -> (Text, Text) { (stored.owner, opened(stored).list_id) }

// The rules have to see everyone's rows. A claim in main.stet keeps other code from calling this.
fn opened<T>(stored: Private<T>) -> read T {
  from stored

  stored.read(private_rows.read_as(stored.owner)) else panic("that's its owner")
}
