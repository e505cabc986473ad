// Who may see and change a customer's rows. Queries and mutations get those from here, and don't
// test the user themselves. An export that's only for staff says so by taking `Staff`.
import calls
import server/backend { User }
import server/private_rows { Private }
import ../share/cutting_list { CuttingList }
import ../share/piece { Piece }
import ../share/stage { Stage }
import ./roles { Role }
import ./state { ReleaseNotice, Reservation, State }

pub fn is_staff(user: User) -> Bool { user.role >= Role.staff.rank() }

// For an export that reads customers' rows as its user, and so can't just take `Staff`.
pub fn check_staff(user: User) { roles.check_at_least(user.role, :staff) }

// Returns none if the row is someone else's, even for staff.
pub fn own<T>(user: User, stored: Private<T>) -> read T? {
  from stored

  claim (result is not none) == (stored.owner == user.id)

  stored.read(private_rows.read_as(user.id))
}

// Staff have to read a reservation, to cut its pieces.
fn own_or_staff(user: User, stored: Private<Reservation>) -> read Reservation? {
  from stored

  claim (result is not none) == (stored.owner == user.id or user.role >= Role.staff.rank())

  reader = if is_staff(user) { stored.owner } else { user.id }
  stored.read(private_rows.read_as(reader))
}

// Someone else's list gets the same answer as one that doesn't exist.
pub fn list(db: State, user: User, id: Str) -> CuttingList {
  if db.lists.get((user.id, id)) is some(stored) and own(user, stored) is some(found) {
    return found
  }

  fail calls.not_found("You have no such list. It may have been deleted.")
}

// Gives the newest first.
pub fn list_ids(db: State, user: User) -> List<Text> {
  db.lists.all().under(user.id).reversed().keys().map(((_, id)) => id)
}

pub fn add_list(edit db: State, user: User, id: Str, take added: CuttingList) {
  db.lists.insert((user.id, id), Private(user.id, added))
}

pub fn save_list(edit db: State, user: User, id: Str, take changed: CuttingList) {
  // The list keeps each piece that's reserved, unless it had already lost it.
  proved require every piece: Piece {
    db.taken((user.id, id), piece) <= changed.quantity_of(piece)
      or db.needed((user.id, id), piece) < 0
  }

  claim if (old db).is_valid() { db.is_valid() }

  db.lists.put((user.id, id), Private(user.id, changed))
}

// Returns the customer's id too. Whoever may see a reservation may release it.
pub fn reservation(db: State, user: User, number: Int) -> (Text, Reservation) {
  if db.reservations.get(number) is some(stored) and own_or_staff(user, stored) is some(found) {
    return (stored.owner, found)
  }

  fail calls.not_found("That reservation isn't there. It may have been released.")
}

pub fn has_reserved(db: State, user: User, number: Int) -> Bool {
  db.reservations.get(number)?.owner == user.id
}

// Returns none if the offcut has no reservation that the user may see.
pub fn stage(db: State, user: User, number: Int) -> Stage? {
  stored = try db.reservations.get(number)
  own_or_staff(user, stored)?.stage()
}

pub fn reserved_numbers(db: State, user: User) -> List<Int> {
  db.reservations.all_by(it => it.list).under(user.id).keys()
}

// How many offcuts the user has reserved and not collected.
pub fn held_count(db: State, user: User) -> Int {
  claim result == db.held_by(user.id)

  numbers = db.reservations.all_with_key(it => it.holder, user.id).keys()
  proof state.holdings_add_up(db, numbers, user.id)
  numbers.size
}

// The reservations for one of the user's lists, each with its offcut's number.
pub fn reservations_for(db: State, user: User, list_id: Str) -> List<(Int, Reservation)> {
  claim succeeds and db.are_reserved_for(result.map(held => held.0), (user.id, list_id))
  claim succeeds and every (number, held) in result { db.reservation_at(number) == held }

  numbers = db.reservations.all_with_key(it => it.list, (user.id, list_id)).keys()
  numbers.map(number => (number, reservation(db, user, number).1))
}

pub fn release_count(db: State, user: User, list_id: Str) -> Int {
  db.release_counts.get((user.id, list_id)) else 0
}

// The user's notices, each with its id.
pub fn notices(db: State, user: User) -> List<(Text, ReleaseNotice)> {
  db.notices.all()
    .under(user.id)
    .to_list()
    .filter_map(((key, stored)) => { some((copy key.1, copy (try own(user, stored)))) })
}
