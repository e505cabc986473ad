// Adding, changing and removing the pieces on a list.
import calls { Edit, Seen }
import server/backend { User }
import ../share/cutting_list { CuttingList, Line, LineDetails, max_pieces }
import ./access
import ./state { State }

export mutation add(user: User, edit db: State, list_id: Text, details: LineDetails) {
  var list = access.list(db, user, list_id)
  list.lines.push(Line(list.next_piece_id, details))
  list.next_piece_id += 1
  check_size(list)
  access.save_list(edit db, user, list_id, list)
}

export mutation change(
  user: User,
  edit db: State,
  list_id: Text,
  piece_id: Size,
  details: Edit<LineDetails>,
) -> LineDetails {
  var list = access.list(db, user, list_id)
  at = position_of(list, piece_id)
  changed = Line(piece_id, details.over(list.lines[at].details()))
  list.lines[at] = changed
  check_size(list)
  access.save_list(edit db, user, list_id, list)
  changed.details()
}

export mutation remove(user: User, edit db: State, list_id: Text, seen: Seen<Line>) {
  var list = access.list(db, user, list_id)
  removed = list.lines.remove(position_of(list, seen.value.piece.id))
  seen.check_unchanged(removed)
  access.save_list(edit db, user, list_id, list)
}

fn position_of(list: CuttingList, piece_id: Int) -> Size {
  list.position_of(piece_id) else fail calls.not_found("That piece is no longer on the list.")
}

fn check_size(list: CuttingList) {
  if list.piece_count() > max_pieces {
    fail calls.invalid(
      "A list can have {max_pieces} pieces, and that would make {list.piece_count()}.",
      field: "quantity",
    )
  }
}
