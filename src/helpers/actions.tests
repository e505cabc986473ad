// What people do, as calls to the server. A name such as `releasing_offcut` gives the call without
// sending it, so that a test can hold it back or race it.
import calls { Edit, ExportCall, Seen }
import server/scenarios { TestClient }
import ../../share/cutting_list { LineDetails, ListName }
import ../../share/layout { BladeWidth }
import ../counter
import ../lists
import ../pieces
import ../releasing
import ../releasing_all
import ../reservations
import ../reserving
import ../reserving_all
import ../state { Note, OffcutDetails, Rack }
import ../stock
import ./answers { holdings_of, on_offer, planned }

// Changes an offcut's note or rack, as its form would.
pub fn correct_offcut(staff: TestClient, number: Int, note: Note? = none, rack: Rack? = none) {
  items = staff.send(Server.stock.list())
  was = (items.first_where(it => it.number == number) else panic("it isn't in the yard")).details
  corrected = OffcutDetails { ..was, note: note else was.note, rack: rack else was.rack }
  _ = staff.send(Server.stock.correct(number, Edit.of(was, corrected)))
}

pub fn set_blade(staff: TestClient, width: BladeWidth) {
  _ = staff.send(Server.stock.set_blade(Edit.of(staff.send(Server.stock.blade()), width)))
}

// Returns the list's id.
pub fn new_list(customer: TestClient, name: ListName, lines: [LineDetails]) -> Text {
  id = customer.send(Server.lists.add(name))
  for line in lines { customer.send(Server.pieces.add(id, line)) }
  id
}

// The call that the Reserve button would make, if the offer were on the screen now.
pub fn reserving_offcut(customer: TestClient, list_id: Str, number: Int) -> ExportCall<()> {
  fitting = on_offer(customer, list_id, number)
  Server.reserving.reserve(list_id, number, Seen.of(fitting.layout), fitting.note)
}

pub fn reserve_as_offered(customer: TestClient, list_id: Str, number: Int) {
  customer.send(reserving_offcut(customer, list_id, number))
}

// The call that "Reserve all" would make, if the plan were opened now.
pub fn reserving_plan(customer: TestClient, list_id: Str, left_out: [Int] = []) -> ExportCall<()> {
  Server.reserving_all.reserve(list_id, planned(customer, list_id, left_out: left_out))
}

pub fn releasing_offcut(viewer: TestClient, number: Int) -> ExportCall<()> {
  Server.releasing.release(Seen.of(viewer.send(Server.reservations.one(number)).ticket))
}

// The call that agreeing to "Release all" would make, if its question appeared now.
pub fn releasing_list(customer: TestClient, list_id: Str) -> ExportCall<()> {
  Server.releasing_all.release(Seen.of(holdings_of(customer, list_id)))
}

pub fn marking_cut(viewer: TestClient, number: Int) -> ExportCall<()> {
  Server.counter.mark_cut(Seen.of(viewer.send(Server.reservations.one(number)).ticket))
}

pub fn collecting(viewer: TestClient, number: Int) -> ExportCall<()> {
  Server.counter.mark_collected(Seen.of(viewer.send(Server.reservations.one(number)).ticket))
}

pub fn removing(viewer: TestClient, number: Int, reason: Note = "") -> ExportCall<()> {
  seen = Seen.of(viewer.send(Server.reservations.one(number)).ticket)
  Server.counter.release_and_remove(seen, reason: reason)
}
