// Giving back a list's offcuts in one go.
import calls { Seen }
import server/backend { Tx, User }
import ./access
import ./reservations
import ./state { Reservation, State }

// Only an offcut that's just `reserved` can go back on the board.
pub type Stage = reserved | cut | collected

// `id` is the reservation's.
pub data Holding { number: Int, id: Text, stage: Stage }

// All that "Release all" depends on, and nothing else, so a new note or name stops nothing.
pub data Holdings { key list_id: Text, offcuts: List<Holding>, release_count: Int }

export query holdings(user: User, db: State, list_id: Text) -> Holdings {
  _ = access.list(db, user, list_id)
  offcuts = access.reservations_for(db, user, list_id)
    .map(((number, held)) => Holding { number, id: held.id, stage: stage_of(held) })
  Holdings { list_id, offcuts, release_count: access.release_count(db, user, list_id) }
}

fn stage_of(held: Reservation) -> Stage {
  if held.collected_at is not none { return :collected }
  if held.is_cut { :cut } else { :reserved }
}

// The question names the offcuts that are `reserved` in `seen`. This is one change, so all of them
// are released or none.
export mutation release(user: User, edit db: State, edit tx: Tx, seen: Seen<Holdings>) {
  current = holdings(user, db, seen.value.list_id)
  seen.check_unchanged(
    current,
    message: "Your offcuts for this list have changed. Please look again.",
  )

  numbers = current.offcuts.filter(offcut => offcut.stage is :reserved).map(offcut => offcut.number)
  if numbers.is_empty() { fail calls.invalid("This list has no offcuts to release.") }
  for number in numbers { reservations.end(edit db, edit tx, user, number, "") }
}
