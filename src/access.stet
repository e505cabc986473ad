// Who may see and change a customer's rows. Queries and mutations get those from here, and don't
// test the user themselves. An export that's only for staff says so by taking `Staff`.
import calls
import server/backend { User }
import server/private_rows { Private }
import ../share/cutting_list { CuttingList }
import ./state { State }

// Returns none if the row is someone else's, even for staff.
pub fn own<T>(user: User, stored: Private<T>) -> read T? {
  from stored

  claim (result is not none) == (stored.owner == user.id)

  stored.read(private_rows.read_as(user.id))
}

// Someone else's list gets the same answer as one that doesn't exist.
pub fn list(db: State, user: User, id: Str) -> CuttingList {
  if db.lists.get((user.id, id)) is some(stored) and own(user, stored) is some(found) {
    return found
  }

  fail calls.not_found("You have no such list. It may have been deleted.")
}

// The user's lists with their ids, newest first.
pub fn lists(db: State, user: User) -> List<(Text, CuttingList)> {
  db.lists.all().under(user.id).reversed().keys().map(((_, id)) => (id, list(db, user, id)))
}

pub fn save_list(edit db: State, user: User, id: Str, take changed: CuttingList) {
  db.lists.put((user.id, id), Private(user.id, changed))
}
