// Small jobs in 18 mm MDF, which the owner's cases begin from.
import server/scenarios { TestClient }
import ../share/cutting_list { LineDetails, Quantity }
import ../share/samples { mdf }
import ../share/sheet { Length, Sheet }
import ./account { joined, signed_in }
import ./lists { new_list }
import ./state { Note, OffcutDetails }
import ./stock

// Returns the offcut's number.
pub fn post_mdf(staff: TestClient, length: Length, width: Length, note: Note = "") -> Int {
  sheet = Sheet { stock: mdf, length, width, grain: none }
  staff.send(Server.stock.post(OffcutDetails { sheet, note }))
}

// Returns the list's id.
pub fn mdf_list(customer: TestClient, length: Length, width: Length, quantity: Quantity) -> Text {
  line = LineDetails { name: "Panel", stock: mdf, length, width, grain: none, quantity }
  new_list(customer, "Job", [line])
}

// Two of these just fit on the shelf job's offcut.
pub fn save_shelves(customer: TestClient) -> Text { mdf_list(customer, 400, 300, 2) }

// Offcut 1 is free, and holds all of Ann's list. Returns the staff, Ann and her list's id.
pub fn shelf_job(note: Note = "") -> (TestClient, TestClient, Text) {
  (staff, ann) = (signed_in("admin"), joined("ann"))
  _ = post_mdf(staff, 603, 400, note: note)
  id = save_shelves(ann)
  (staff, ann, id)
}

pub fn still_needed(customer: TestClient, list_id: Str) -> Int {
  customer.send(Server.lists.one(list_id)).lines.sum(own => own.needed)
}
