// The offcuts that are reserved or collected for one list.
import server/backend { User }
import ../share/stage { Stage }
import ./access
import ./reservations { TicketDetails }
import ./state { State }

// `id` is the reservation's.
pub data Holding { number: Int, id: Text, stage: Stage }

// All that "Release all" depends on, and nothing else, so a new note or name stops nothing.
pub data Holdings { key list_id: Text, offcuts: List<Holding>, release_count: Int }

// The same offcuts in two ways: `tickets` to show, newest first, and `holdings` for "Release all"
// to send back. A ticket wouldn't do for that, since it changes with the note, the rack and the
// blade.
pub data ListOffcuts { tickets: List<TicketDetails>, holdings: Holdings }

export query for_list(user: User, db: State, list_id: Text) -> ListOffcuts {
  spec key = (user.id, list_id)
  claim succeeds == (db.lists.row(key)?.owner == user.id)
  claim if succeeds {
    result.holdings.list_id == list_id and is_up_to_date(db, key, result.holdings)
  }

  holdings = current(user, db, list_id)
  numbers = holdings.offcuts.map(offcut => offcut.number)
  ListOffcuts { tickets: reservations.newest_first(user, db, numbers), holdings }
}

pub fn current(user: User, db: State, list_id: Text) -> Holdings {
  spec key = (user.id, list_id)
  claim succeeds == (db.lists.row(key)?.owner == user.id)
  claim if succeeds { result.list_id == list_id and is_up_to_date(db, key, result) }

  _ = access.list(db, user, list_id)
  offcuts = access.reservations_for(db, user, list_id)
    .map(((number, held)) => Holding { number, id: held.id, stage: held.stage() })
  Holdings { list_id, offcuts, release_count: access.release_count(db, user, list_id) }
}

// They have just that list's reservations, each as it is now, and have missed no release from it.
pub spec fn is_up_to_date(db: State, key: (Text, Text), shown: Holdings) -> Bool {
  shown.release_count == db.releases_from(key)
    and db.are_reserved_for(shown.offcuts.map(offcut => offcut.number), key)
    and every offcut in shown.offcuts {
      db.reservation_at(offcut.number) is some(held)
        and held.id == offcut.id
        and held.is_at(offcut.stage)
    }
}
