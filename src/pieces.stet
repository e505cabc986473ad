// Adding, changing and removing the pieces on a list.
import calls { Edit, Seen }
import server/backend { User }
import ../share/cutting_list { CuttingList, Line, LineDetails, max_pieces }
import ./access
import ./lists { taken_pieces }
import ./state { State }

export mutation add(user: User, edit db: State, list_id: Text, details: LineDetails) {
  var list = access.list(db, user, list_id)
  list.lines.push(Line(list.next_piece_id, details))
  list.next_piece_id += 1
  check_size(list)
  access.save_list(edit db, user, list_id, list)
}

export mutation change(
  user: User,
  edit db: State,
  list_id: Text,
  piece_id: Size,
  details: Edit<LineDetails>,
) -> LineDetails {
  var list = access.list(db, user, list_id)
  at = position_of(list, piece_id)
  changed = Line(piece_id, details.over(list.lines[at].details()))
  check_taken(db, user, list_id, list.lines[at], becomes: changed)
  list.lines[at] = changed
  check_size(list)
  access.save_list(edit db, user, list_id, list)
  changed.details()
}

export mutation remove(user: User, edit db: State, list_id: Text, seen: Seen<Line>) {
  var list = access.list(db, user, list_id)
  removed = list.lines.remove(position_of(list, seen.value.piece.id))
  seen.check_unchanged(removed)
  check_taken(db, user, list_id, removed, becomes: none)
  access.save_list(edit db, user, list_id, list)
}

fn position_of(list: CuttingList, piece_id: Int) -> Size {
  list.position_of(piece_id) else fail calls.not_found("That piece is no longer on the list.")
}

// Pieces that are on a reserved offcut have to stay on the list as they were laid out.
fn check_taken(db: State, user: User, list_id: Str, line: Line, becomes: Line? = none) {
  spec reserved = db.taken((user.id, list_id), line.piece)
  claim succeeds
    == (reserved == 0
      or (becomes is some(changed)
        and changed.piece == line.piece
        and changed.quantity >= reserved))

  taken = taken_pieces(db, user, list_id).count(piece => piece == line.piece)
  if taken == 0 { return }

  reason = "You have {taken} of {line.piece.name} on an offcut already"
  changed = becomes else fail calls.invalid("{reason}, so it can't be removed.")
  if changed.piece != line.piece {
    fail calls.invalid("{reason}, so only the quantity can change.")
  }

  if changed.quantity < taken { fail calls.invalid("{reason}.", field: "quantity") }
}

fn check_size(list: CuttingList) {
  if list.piece_count() > max_pieces {
    fail calls.invalid(
      "A list can have {max_pieces} pieces, and that would make {list.piece_count()}.",
      field: "quantity",
    )
  }
}
