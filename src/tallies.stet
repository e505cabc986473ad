// What the saved rows amount to, in the words that claims use. None of this runs, so it reads every
// row, and leaves out the index and the helpers that the code relies on.
part of state

pub spec fn State.list_at(self, key: (Text, Text)) -> CuttingList? { opened(try @lists.row(key)) }

pub spec fn State.reservation_at(self, number: Int) -> Reservation? {
  opened(try @reservations.row(number))
}

// A reservation from before notes were kept counts its offcut's, or no note once that has gone.
pub spec fn State.agreed_note(self, number: Int) -> Text? {
  held = try @reservation_at(number)
  if held.note is some(kept) { return some(kept) }
  some(@offcuts.row(number)?.details.note else "")
}

pub spec fn Reservation.is_at(self, stage: Stage) -> Bool {
  match stage {
    :reserved => @collected_at is none and not @is_cut
    :cut => @collected_at is none and @is_cut
    :collected(at) => @collected_at == at
  }
}

pub spec fn is_for(stored: Private<Reservation>, key: (Text, Text)) -> Bool {
  stored.owner == key.0 and opened(stored).list_id == key.1
}

// How many offcuts the customer has reserved and not collected, for all of their lists.
pub spec fn State.held_by(self, customer: Text) -> Int {
  @reservations.entries().sum(entry => holding(entry.1, customer))
}

spec fn holding(stored: Private<Reservation>, customer: Text) -> Int {
  if stored.owner == customer and opened(stored).collected_at is none { 1 } else { 0 }
}

spec fn State.holding_at(self, number: Int, customer: Text) -> Int {
  if @reservations.row(number) is some(stored) { holding(stored, customer) } else { 0 }
}

// How many of the piece this reservation takes off that list.
pub spec fn taken_by(stored: Private<Reservation>, key: (Text, Text), piece: Piece) -> Int {
  if is_for(stored, key) { opened(stored).layout.copies_of(piece) } else { 0 }
}

// How many of the list's piece are on reserved or collected offcuts.
pub spec fn State.taken(self, key: (Text, Text), piece: Piece) -> Int {
  @reservations.entries().sum(entry => taken_by(entry.1, key, piece))
}

// How many of the piece the list still needs. It would be below 0 if one were reserved twice.
pub spec fn State.needed(self, key: (Text, Text), piece: Piece) -> Int {
  (if @list_at(key) is some(list) { list.quantity_of(piece) } else { 0 }) - @taken(key, piece)
}

pub spec fn State.needs_all(self, key: (Text, Text), layout: Layout) -> Bool {
  every piece: Piece { layout.copies_of(piece) <= max(0, @needed(key, piece)) }
}

// The two differ in what they need by just the layout's pieces, and on just that list.
pub spec fn State.needs_less_than(self, other: State, key: (Text, Text), layout: Layout) -> Bool {
  every each_key: (Text, Text) {
    every piece: Piece {
      other.needed(each_key, piece) - @needed(each_key, piece)
        == (if each_key == key { layout.copies_of(piece) } else { 0 })
    }
  }
}

pub spec fn State.taken_at(self, number: Int, key: (Text, Text), piece: Piece) -> Int {
  if @reservations.row(number) is some(stored) { taken_by(stored, key, piece) } else { 0 }
}

// These are the numbers of just that list's offcuts, each of them once.
pub spec fn State.are_reserved_for(self, numbers: [Int], key: (Text, Text)) -> Bool {
  (every j in 0..numbers.size {
    every i in 0..j { numbers[i] != numbers[j] }
  })
    and every number: Int {
      numbers.has(number) == (@reservations.row(number) is some(stored) and is_for(stored, key))
    }
}

// Adding up the list's own reservations gives the same as adding up all of them.
pub proof fn taken_adds_up(state: State, numbers: [Int], key: (Text, Text), piece: Piece) {
  require state.are_reserved_for(numbers, key)
  claim state.taken(key, piece) == numbers.sum(number => state.taken_at(number, key, piece))

  spec all = state.reservations.entries().map(entry => entry.0)
  sum_of_subset(all, numbers, number => state.taken_at(number, key, piece))
}

// Counting the numbers of just the offcuts that the customer holds gives the same as reading every
// row.
pub proof fn holdings_add_up(state: State, numbers: [Int], customer: Text) {
  require every j in 0..numbers.size {
    every i in 0..j { numbers[i] != numbers[j] }
  }

  require every number: Int {
    numbers.has(number) == (state.holding_at(number, customer) == 1)
  }

  claim state.held_by(customer) == numbers.size

  spec all = state.reservations.entries().map(entry => entry.0)
  sum_of_subset(all, numbers, number => state.holding_at(number, customer))
}

// The index, which `State.rules` counts by, has no more than those.
pub proof fn index_counts_holdings(state: State, customer: Text) {
  claim if state.reservations.count_by(it => it.holder, customer) returns count {
    count <= state.held_by(customer)
  }

  if state.reservations.count_by(it => it.holder, customer) returns _ {
    spec numbers = state.reservations.rows_with(it => it.holder, customer).keys()
    spec all = state.reservations.entries().map(entry => entry.0)
    prove every number in numbers { state.holding_at(number, customer) == 1 }
    sum_of_subset(all, numbers, number => Int(numbers.has(number)))
    prove all.sum(number => Int(numbers.has(number)))
      <= all.sum(number => state.holding_at(number, customer))
  }
}

proof fn sum_of_subset(all: [Int], some_of: [Int], amount: fn(Int) -> Int) {
  require every j in 0..all.size {
    every i in 0..j { all[i] != all[j] }
  }

  require every j in 0..some_of.size {
    every i in 0..j { some_of[i] != some_of[j] }
  }

  require every number in some_of { all.has(number) }
  require every number in all { some_of.has(number) or amount(number) == 0 }
  claim all.sum(amount) == some_of.sum(amount)

  if all.last() is some(last) {
    if some_of.find(last) is some(at) {
      sum_of_subset(all[..all.size - 1], some_of.without(at), amount)
    } else {
      sum_of_subset(all[..all.size - 1], some_of, amount)
    }
  }
}

// The offcut has been marked as cut, or has left the yard. `State.rules` proves that it stays so.
pub spec fn State.is_spent(self, number: Int) -> Bool {
  @reservation_at(number)?.is_cut == true
    or (@offcuts.row(number) is none and number <= @last_offcut_number)
}

// `State.rules` proves that every change keeps this true.
pub spec fn State.is_valid(self) -> Bool {
  (every number: Int { @keeps_offcut(number) })
    and every key: (Text, Text) { @holds_its_reserved_pieces(key) }
}

pub proof fn new_state_is_valid() { claim State {}.is_valid() }

// A reserved offcut is in the yard, as it was laid out, and a collected one isn't. Neither's number
// can be given out again.
spec fn State.keeps_offcut(self, number: Int) -> Bool {
  in_yard = @offcuts.row(number)?.details.sheet
  held = @reservation_at(number) else return in_yard is none or number <= @last_offcut_number
  number <= @last_offcut_number
    and in_yard == (if held.collected_at is none { some(held.layout.sheet) } else { none })
}

// No piece is reserved more often than the list has it, and none for a list that isn't there.
spec fn State.holds_its_reserved_pieces(self, key: (Text, Text)) -> Bool {
  if @lists.row(key) is none {
    every number: Int {
      not (@reservations.row(number) is some(stored) and is_for(stored, key))
    }
  } else {
    every piece: Piece { @needed(key, piece) >= 0 }
  }
}

// Nothing has changed, apart from that offcut's reservation and perhaps the notices.
pub spec fn State.differs_only_in_reservation(self, was: State, number: Int) -> Bool {
  @reservations.differs_only_at(was.reservations, number)
    and identical(self, State { ..was, reservations: @reservations, notices: @notices })
}

pub spec fn State.releases_from(self, key: (Text, Text)) -> Int { @release_counts.row(key) else 0 }

// That list has had `count` more releases, and no other has had any.
pub spec fn State.has_counted_releases(self, was: State, key: (Text, Text), count: Int) -> Bool {
  @release_counts.differs_only_at(was.release_counts, key)
    and @releases_from(key) == was.releases_from(key) + count
}

pub proof fn one_row_moves_the_tally(was: State, now: State, number: Int) {
  require now.reservations.differs_only_at(was.reservations, number)
  claim every key: (Text, Text) {
    every piece: Piece {
      now.taken(key, piece) - was.taken(key, piece)
        == now.taken_at(number, key, piece) - was.taken_at(number, key, piece)
    }
  }
}
