// A customer's cutting lists. pieces.stet changes what's on one.
import calls { Edit, Seen }
import server/backend { Tx, User }
import ../share/cutting_list { CuttingList, Line, ListName, copies }
import ../share/piece { Piece }
import ../share/stage { Stage }
import ./access
import ./state { State }

const max_lists = 30

// `needed` is how many of the piece aren't on an offcut yet.
pub data OwnLine { line: Line, needed: Int }

pub data OwnList { key id: Text, name: ListName, lines: List<OwnLine> }

// The list's pieces that are on reserved or collected offcuts.
pub fn taken_pieces(db: State, user: User, id: Str) -> List<Piece> {
  claim succeeds and every piece: Piece { copies(result, piece) == db.taken((user.id, id), piece) }

  held = access.reservations_for(db, user, id)
  taken = held.flat_map(((_, reservation)) => reservation.layout.pieces())
  prove every piece: Piece { copies(taken, piece) == db.taken((user.id, id), piece) } by {
    state.taken_adds_up(db, held.map(it => it.0), (user.id, id), piece)
    prove copies(taken, piece) == held.sum(it => it.1.layout.copies_of(piece))
    prove copies(taken, piece) == held.sum(it => db.taken_at(it.0, (user.id, id), piece))
  }

  taken
}

pub fn needed_pieces(db: State, user: User, id: Str) -> List<Piece> {
  claim succeeds == (db.lists.row((user.id, id))?.owner == user.id)
  claim if succeeds {
    every piece: Piece {
      copies(result, piece) == max(0, db.needed((user.id, id), piece))
    }
  }

  access.list(db, user, id).still_needed(taken_pieces(db, user, id))
}

export query mine(user: User, db: State) -> List<OwnList> {
  access.list_ids(db, user).map(id => one(user, db, id))
}

export query one(user: User, db: State, id: Text) -> OwnList {
  // The customer is shown each line of the list, with how many of it they still need.
  spec key = (user.id, id)
  claim succeeds == (db.lists.row(key)?.owner == user.id)
  claim if succeeds and db.list_at(key) is some(saved) {
    result.lines.map(own => own.line) == saved.lines
      and every own in result.lines { own.needed == max(0, db.needed(key, own.line.piece)) }
  }

  (list, needed) = (access.list(db, user, id), needed_pieces(db, user, id))
  lines =
    list.lines.map(line => OwnLine { line, needed: needed.count(piece => piece == line.piece) })
  OwnList { id, name: list.name, lines }
}

// Returns the new list's id.
export mutation add(user: User, edit db: State, edit tx: Tx, name: ListName) -> Text {
  if db.lists.count_under(user.id) >= max_lists {
    fail calls.invalid("You can keep {max_lists} lists. Delete one that you've finished with.")
  }

  id = tx.new_id()
  access.add_list(edit db, user, id, CuttingList { name })
  id
}

export mutation rename(user: User, edit db: State, id: Text, name: Edit<ListName>) -> ListName {
  var list = access.list(db, user, id)
  list.name = name.over(list.name)
  access.save_list(edit db, user, id, list)
  list.name
}

export mutation delete(user: User, edit db: State, seen: Seen<OwnList>) {
  claim if succeeds and (old db).is_valid() { db.is_valid() }

  id = seen.value.id
  seen.check_unchanged(one(user, db, id))
  held = access.reservations_for(db, user, id)
  for done, (number, reservation) in held {
    invariant identical(db, State { ..old db, reservations: db.reservations })
    invariant every k in 0..done {
      db.reservations.row(held[k].0) is none and held[k].1.collected_at is not none
    }

    invariant every other: Int {
      identical(db.reservations.row(other), (old db).reservations.row(other))
        or any k in 0..done { held[k].0 == other }
    }

    invariant every key: (Text, Text) {
      every piece: Piece {
        key == (user.id, id) or db.taken(key, piece) == (old db).taken(key, piece)
      }
    }

    if way_out(reservation.stage()) is some(verb) {
      fail calls.invalid("Offcut #{number} is reserved for this list. {verb} it first.")
    }

    spec earlier = db
    db.reservations.remove(number)
    proof state.one_row_moves_the_tally(earlier, db, number)
  }

  db.lists.remove((user.id, id))
  db.release_counts.remove((user.id, id))
}

// What has to be done with an offcut before its list can be deleted.
table way_out(stage: Stage) -> Str? {
  :reserved     => "Release"
  :cut          => "Collect"
  :collected(_) => none
}
