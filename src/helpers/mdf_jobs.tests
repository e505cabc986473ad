// Small jobs in 18 mm MDF, which the owner's cases begin from.
import calls { Edit }
import server/scenarios { TestClient }
import ../../share/cutting_list { LineDetails, Quantity }
import ../../share/samples { mdf }
import ../../share/sheet { Length, Sheet }
import ../account { joined, signed_in }
import ../lists
import ../pieces
import ../state { Note, OffcutDetails }
import ../stock
import ./actions { new_list, reserve_as_offered, reserving_plan }

// Returns the offcut's number.
pub fn post_mdf(staff: TestClient, length: Length, width: Length, note: Note = "") -> Int {
  sheet = Sheet { stock: mdf, length, width, grain: none }
  staff.send(Server.stock.post(OffcutDetails { sheet, note }))
}

// Returns the list's id.
pub fn mdf_list(customer: TestClient, length: Length, width: Length, quantity: Quantity) -> Text {
  line = LineDetails { name: "Panel", stock: mdf, length, width, grain: none, quantity }
  new_list(customer, "Job", [line])
}

// Returns the list's id.
pub fn save_shelves(customer: TestClient, quantity: Quantity) -> Text {
  line = LineDetails { name: "Shelf", stock: mdf, length: 400, width: 300, quantity }
  new_list(customer, "Shelves", [line])
}

// For a list from `save_shelves`.
pub fn set_shelf_count(customer: TestClient, list_id: Str, quantity: Quantity) {
  was = customer.send(Server.lists.one(list_id)).lines[0].line.details()
  _ = customer.send(Server.pieces.change(list_id, 0, Edit.of(was, LineDetails { ..was, quantity })))
}

// Offcut 1 is free, and just holds Ann's two shelves. Returns the staff, Ann and her list's id.
pub fn shelf_job(note: Note = "") -> (TestClient, TestClient, Text) {
  (staff, ann) = (signed_in("admin"), joined("ann"))
  _ = post_mdf(staff, 603, 400, note: note)
  id = save_shelves(ann, 2)
  (staff, ann, id)
}

// Ann has reserved offcut 1 of the shelf job, whose note is "$24".
pub fn reserved_shelf_job() -> (TestClient, TestClient, Text) {
  (staff, ann, id) = shelf_job(note: "$24")
  reserve_as_offered(ann, id, 1)
  (staff, ann, id)
}

// Offcuts 1 to 4 hold two, one, three and one of the six shelves on Ann's list. Returns the staff,
// Ann and her list's id.
pub fn six_shelf_job() -> (TestClient, TestClient, Text) {
  (staff, ann) = (signed_in("admin"), joined("ann"))
  _ = (post_mdf(staff, 603, 400), post_mdf(staff, 400, 300))
  _ = (post_mdf(staff, 906, 400), post_mdf(staff, 450, 350))
  id = save_shelves(ann, 6)
  (staff, ann, id)
}

// Ann has reserved offcuts 1, 2 and 3 of the six-shelf job, and 4 is free.
pub fn reserved_six_shelf_job() -> (TestClient, TestClient, Text) {
  (staff, ann, id) = six_shelf_job()
  ann.send(reserving_plan(ann, id))
  (staff, ann, id)
}

// Posts offcuts that are too small for a shelf, and reserves them for another list.
pub fn hold_others(staff: TestClient, customer: TestClient, count: Quantity) {
  id = mdf_list(customer, 100, 100, count)
  for _ in 0..count { reserve_as_offered(customer, id, post_mdf(staff, 100, 100)) }
}
