// Giving back a list's offcuts in one go.
import calls { Seen }
import server/backend { Tx, User }
import ../share/piece { Piece }
import ./holdings { Holdings, is_up_to_date }
import ./releasing
import ./state { State }

// The question names the offcuts that are `reserved` in `seen`. This is one change, so all of them
// are released or none.
export mutation release(user: User, edit db: State, edit tx: Tx, seen: Seen<Holdings>) {
  spec key = (user.id, seen.value.list_id)
  spec named = seen.value.offcuts.filter(it => it.stage is :reserved).map(it => it.number)

  // It's accepted just when the list is theirs, its offcuts are as they saw, and some were named.
  claim succeeds
    == (holdings.current(user, old db, seen.value.list_id) returns now
      and now == seen.value
      and not named.is_empty())
  claim if succeeds { is_up_to_date(old db, key, seen.value) }

  // Just the named offcuts are released, and just their pieces go back, or else nothing changes.
  claim if succeeds { has_released(old db, db, key, named) } else { identical(db, old db) }

  // Nobody loses an offcut that's someone else's, for another list, cut or collected.
  claim every number: Int {
    identical(db.reservations.row(number), (old db).reservations.row(number))
      or is_releasable(old db, key, number)
  }

  claim if (old db).is_valid() { db.is_valid() }

  current = holdings.current(user, db, seen.value.list_id)
  seen.check_unchanged(
    current,
    message: "Your offcuts for this list have changed. Please look again.",
  )

  numbers = current.offcuts.filter(offcut => offcut.stage is :reserved).map(offcut => offcut.number)
  if numbers.is_empty() { fail calls.invalid("This list has no offcuts to release.") }
  release_each(edit db, edit tx, user, current.list_id, numbers)
}

fn release_each(edit db: State, edit tx: Tx, user: User, list_id: Str, numbers: [Int]) {
  spec key = (user.id, list_id)
  proved require every j in 0..numbers.size {
    every i in 0..j { numbers[i] != numbers[j] }
  }

  proved require every number in numbers { is_releasable(db, key, number) }
  claim succeeds and has_released(old db, db, key, numbers)

  for done, number in numbers {
    invariant has_released(old db, db, key, numbers[..done])

    prove not numbers[..done].has(number)
    prove is_releasable(db, key, number)
    spec earlier = db
    releasing.end(edit db, edit tx, user, number, "")
    proof state.one_row_moves_the_tally(earlier, db, number)
  }
}

spec fn is_releasable(db: State, key: (Text, Text), number: Int) -> Bool {
  db.reservations.row(number)?.owner == key.0
    and db.reservation_at(number) is some(held)
    and held.list_id == key.1
    and held.collected_at is none
    and not held.is_cut
}

// Those offcuts are free, their pieces are back on that list, and they no longer count toward the
// limit. Nothing else has changed, so nobody has a notice.
spec fn has_released(was: State, now: State, key: (Text, Text), numbers: [Int]) -> Bool {
  identical(now, State {
    ..was,
    reservations: now.reservations,
    release_counts: now.release_counts,
  })
    and (every number: Int {
      if numbers.has(number) {
        now.reservations.row(number) is none
      } else {
        identical(now.reservations.row(number), was.reservations.row(number))
      }
    })
    and now.has_counted_releases(was, key, numbers.size)
    and now.held_by(key.0) == was.held_by(key.0) - numbers.size
    and every each_key: (Text, Text) {
      every piece: Piece {
        was.taken(each_key, piece) - now.taken(each_key, piece)
          == (if each_key == key { numbers.sum(it => was.taken_at(it, key, piece)) } else { 0 })
      }
    }
}
