// The longer conditions that `State.rules` and `State.invariants` ask of every change.
part of state

fn numbers_are_new(before: State, after: State) -> Bool {
  after.last_offcut_number >= before.last_offcut_number
    and after.offcuts.all_changes(before.offcuts, (number, was, _) => {
      was is not none or before.last_offcut_number < number <= after.last_offcut_number
    })
}

fn only_own_lists(before: State, after: State, user_id: Str) -> Bool {
  after.lists.all_changes(before.lists, (key, _, list) => {
    key.0 == user_id and (list is none or list?.owner == user_id)
  })
}

fn notices_are_real(before: State, after: State, user_id: Str, is_staff: Bool) -> Bool {
  after.notices.all_changes(before.notices, (key, _, notice) => {
    if notice is none { key.0 == user_id } else { is_staff }
  })
}

fn same_customers(before: State, after: State) -> Bool {
  after.reservations.all_changes(before.reservations, (_, was, now) => {
    was is none or now is none or was?.owner == now?.owner
  })
}

fn layouts_are_as_agreed(before: State, after: State) -> Bool {
  after.reservations.all_changes(before.reservations, (_, was, now) => {
    layout = opened(now else return true).layout
    if was is some(earlier) {
      opened(earlier).layout == layout
    } else {
      layout.blade == after.blade
    }
  })
}

// The row goes only when its list does, so its pieces are never needed again.
fn stay_collected(before: State, after: State) -> Bool {
  after.reservations.all_changes(before.reservations, (_, was, now) => {
    stored = was else return true
    opened(stored).collected_at is none or (now is none and not after.lists.has(list_key(stored)))
  })
}

// ## Invariants
// Each can be broken from either of two tables, so it looks at the changes to both.

fn offcuts_agree(before: State, after: State) -> Bool {
  after.offcuts.all_changes(before.offcuts, (number, _, _) => after.agrees_on(number))
    and after.reservations.all_changes(
      before.reservations,
      (number, _, _) => after.agrees_on(number),
    )
}

fn State.agrees_on(self, number: Int) -> Bool {
  stored = @reservations.get(number) else return true
  reservation = opened(stored)
  if reservation.collected_at is not none { return not @offcuts.has(number) }
  @offcuts.get(number)?.details.sheet == reservation.layout.sheet
}

fn lists_agree(before: State, after: State) -> Bool {
  after.lists.all_changes(before.lists, (key, _, _) => after.has_reserved_pieces(key))
    and after.reservations.all_changes(before.reservations, (_, _, now) => {
      after.has_reserved_pieces(list_key(now else return true))
    })
}

fn State.has_reserved_pieces(self, key: (Text, Text)) -> Bool {
  held = @reservations.all_with_key(it => it.list, key).values()
  list = @lists.get(key) else return held.is_empty()
  opened(list).has_all(held.flat_map(stored => opened(stored).layout.pieces()))
}

// ## Reading private rows

fn list_key(stored: Private<Reservation>) -> (Text, Text) { (stored.owner, opened(stored).list_id) }

// The rules have to see everyone's rows. A claim in main.stet keeps other code from calling this.
fn opened<T>(stored: Private<T>) -> read T {
  from stored

  stored.read(private_rows.read_as(stored.owner)) else panic("that's its owner")
}
