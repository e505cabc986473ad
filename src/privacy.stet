// Proves that what these queries answer, and how they refuse, doesn't depend on what their caller
// may not see. Nothing calls this code, and it says nothing about how long a reply takes.
//
// A proof can't tell that a walk finds the same rows in a table that has changed. So the queries
// that walk the secret's table are left to the two_worlds tests, as the mutations are.
import server/backend { User }
import server/private_rows { Private }
import ../share/cutting_list { CuttingList }
import ../share/material { Material }
import ./board
import ./counter
import ./holdings
import ./lists
import ./matches
import ./plans
import ./reservations
import ./roles { Role }
import ./state { Reservation, State }

// Whatever a caller might pass to a query.
pub data Arguments {
  list_id: Text,
  number: Int,
  page: Int,
  material: Material?,
  left_out: List<Int>,
}

// Someone else adds or changes a list, or deletes it if `list` is none. Not even staff can tell.
pub fn lists_are_hidden(
  db: State,
  user: User,
  asked: Arguments,
  key: (Text, Text),
  list: CuttingList?,
) -> ProofOnly<Bool> fails nothing {
  claim result

  if key.0 == user.id { return proof_only(true) }
  other = with_list(copy db, key, list)
  Arguments { list_id, number, page, material, left_out } = asked
  on_board = agree(db, other, it => board.browse(user, it, material, page))
  on_list = agree(db, other, it => lists.one(user, it, list_id))
  on_ranking = agree(db, other, it => matches.ranked(user, it, list_id, page))
  on_offer = agree(db, other, it => matches.offer(user, it, list_id, number))
  on_plan = agree(db, other, it => plans.for_list(user, it, list_id, left_out))
  on_holdings = agree(db, other, it => holdings.for_list(user, it, list_id))
  on_ticket = agree(db, other, it => reservations.one(user, it, number))
  on_tickets = agree(db, other, it => reservations.mine(user, it))
  at_counter = agree(db, other, it => counter.waiting(user, it))
  proof_only(
    on_board
      and on_list
      and on_ranking
      and on_offer
      and on_plan
      and on_holdings
      and on_ticket
      and on_tickets
      and at_counter
  )
}

// An offcut that one other customer has reserved is another's instead, for other pieces.
pub fn reservations_are_hidden(
  db: State,
  user: User,
  asked: Arguments,
  reserved: Int,
  customer: Text,
  reservation: Reservation,
) -> ProofOnly<Bool> fails nothing {
  claim result

  holder = db.reservations.get(reserved)?.owner else return proof_only(true)
  if user.id == holder or user.id == customer or user.role >= Role.staff.rank() {
    return proof_only(true)
  }

  other = with_reservation(copy db, reserved, Private(customer, reservation))
  prove every number: Int {
    identical(board.free_offcut(db, number), board.free_offcut(other, number))
  }

  prove identical(board.free_offcuts(db), board.free_offcuts(other))

  on_board = agree(db, other, it => board.browse(user, it, asked.material, asked.page))
  on_ticket = agree(db, other, it => reservations.one(user, it, asked.number))
  at_counter = agree(db, other, it => counter.waiting(user, it))
  proof_only(on_board and on_ticket and at_counter)
}

fn with_list(take db: State, key: (Text, Text), list: CuttingList?) -> State {
  if list is some(saved) { db.lists.put(key, Private(key.0, saved)) } else { db.lists.remove(key) }
  db
}

fn with_reservation(take db: State, number: Int, take stored: Private<Reservation>) -> State {
  db.reservations.put(number, stored)
  db
}

type Outcome<T, E> = replied(T) | refused(E)

fn outcome<T, E>(db: State, ask: fn(State) -> T fails E) -> Outcome<T, E> {
  :replied(ask(db) catch failure { return :refused(failure) })
}

fn agree<T, E>(db: State, other: State, ask: fn(State) -> T fails E) -> ProofOnly<Bool> {
  (before, after) = (outcome(db, ask), outcome(other, ask))
  proof_only(identical(before, after))
}
