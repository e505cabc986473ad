// two_worlds can't make up a call whose arguments have to agree, so a scene's outsiders make those
// here. It compares what they're told in each world.
import calls { Edit, Seen }
import server/scenarios { TestClient, checkpoint }
import ../../share/cutting_list { Line, LineDetails }
import ../../share/packing { lay_out }
import ../../share/samples { birch_sheet }
import ../account { mailed_code }
import ../board
import ../counter
import ../holdings { Holdings }
import ../lists { OwnLine, OwnList }
import ../people
import ../pieces
import ../planner { PlannedOffcut }
import ../plans
import ../releasing
import ../releasing_all
import ../reservations { Ticket }
import ../reserving
import ../reserving_all
import ../reset
import ../stock { OffcutDetails }
import ./actions {
  collecting, marking_cut, new_list, releasing_list, releasing_offcut, removing, reserve_as_offered,
  reserving_plan,
}
import ./answers { free_numbers }
import ./birch_jobs { birch_line, post_birch }

// The outsider acts on someone else's list as if they knew a line of it. The guess should be right
// in just one of the worlds.
pub fn pry_into_list(outsider: TestClient, id: Str, piece_id: Size, guess: LineDetails) {
  line = Line(piece_id, guess)
  one_more = LineDetails { ..guess, quantity: guess.quantity + 1 }
  _ = outsider.post_call(Server.pieces.change(id, piece_id, Edit.of(guess, one_more)))
  _ = outsider.post_call(Server.pieces.remove(id, Seen.of(line)))

  list = OwnList { id, name: "Bookcase", lines: [OwnLine { line, needed: line.quantity }] }
  _ = outsider.post_call(Server.lists.delete(Seen.of(list)))
  _ = outsider.post_call(Server.plans.for_list(id, []))
  no_offcuts = Holdings { list_id: id, offcuts: [], release_count: 0 }
  _ = outsider.post_call(Server.releasing_all.release(Seen.of(no_offcuts)))
  for posting in outsider.send(Server.board.browse(none, 1)).postings.items {
    layout = lay_out(posting.sheet, 3, List.filled(line.quantity, line.piece))
    _ = outsider.post_call(
      Server.reserving.reserve(id, posting.number, Seen.of(layout), posting.note)
    )
    offcut = PlannedOffcut { number: posting.number, note: posting.note, layout }
    _ = outsider.post_call(Server.reserving_all.reserve(id, [offcut]))
  }
}

// The outsider tries to end a reservation, and to change and remove its offcut.
pub fn pry_into_offcut(outsider: TestClient, ticket: Ticket, item: stock.StockItem) {
  _ = outsider.post_call(Server.stock.remove(Seen.of(item)))
  resized = Edit.of(item.details, OffcutDetails { sheet: birch_sheet(900, 300) })
  _ = outsider.post_call(Server.stock.correct(item.number, resized))
  _ = outsider.post_call(Server.releasing.release(Seen.of(ticket)))
  _ = outsider.post_call(Server.counter.mark_cut(Seen.of(ticket)))
  _ = outsider.post_call(Server.counter.mark_collected(Seen.of(ticket)))
  _ = outsider.post_call(Server.counter.release_and_remove(Seen.of(ticket)))
}

// The outsider uses each of those calls on a list and offcuts of their own, where it works.
pub fn do_own_business(outsider: TestClient, staff: TestClient) {
  seat = birch_line("Seat", 300, 300, 1)
  id = new_list(outsider, "Stool", [seat, seat])
  outsider.send(Server.pieces.remove(id, Seen.of(Line(1, seat))))
  _ = outsider.send(Server.pieces.change(id, 0, Edit.of(seat, LineDetails { ..seat, quantity: 2 })))

  damaged = post_birch(staff, 300, 300)
  reserve_as_offered(outsider, id, damaged)
  staff.send(removing(staff, damaged))

  number = post_birch(staff, 300, 300)
  reserve_as_offered(outsider, id, number)
  outsider.send(releasing_offcut(outsider, number))
  others = free_numbers(outsider).filter(other => other != number)
  outsider.send(reserving_plan(outsider, id, left_out: others))
  outsider.send(releasing_list(outsider, id))
  reserve_as_offered(outsider, id, number)
  staff.send(marking_cut(staff, number))
  staff.send(collecting(staff, number))

  spare = post_birch(staff, 300, 300)
  details = OffcutDetails { sheet: birch_sheet(300, 300) }
  _ = staff.send(Server.stock.correct(spare, Edit.of(details, OffcutDetails {
    ..details,
    rack: "A1",
  })))

  item = copy (staff.send(Server.stock.list()).last() else panic("it was just posted"))
  _ = outsider.post_call(Server.stock.correct(spare, Edit.of(item.details, item.details)))
  staff.send(Server.stock.remove(Seen.of(item)))
  _ = outsider.post_call(Server.stock.remove(Seen.of(item)))

  // Their own password would sign them out, so they set a newcomer's.
  (name, since) = ("friend{number}", checkpoint())
  staff.send(Server.people.invite(name, "{name}@example.com", :customer))
  outsider.send(Server.reset.set_password(mailed_code(name, since), "a-password"))
}
