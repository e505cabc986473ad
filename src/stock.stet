// What staff do with the yard's offcuts.
import server/backend { Now, Staff }
import ./state { Offcut, State }

pub type OffcutDetails = state.OffcutDetails

// Returns the offcut's number, for staff to write on it.
export mutation post(_: Staff, edit db: State, now: Now, details: OffcutDetails) -> Int {
  db.last_offcut_number += 1
  db.offcuts.insert(db.last_offcut_number, Offcut { details, posted_at: now })
  db.last_offcut_number
}
