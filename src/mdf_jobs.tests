// Small jobs in 18 mm MDF, which the owner's cases begin from.
import server/scenarios { TestClient }
import ../share/cutting_list { LineDetails, Quantity }
import ../share/samples { mdf }
import ../share/sheet { Length, Sheet }
import ./lists { new_list }
import ./state { Note, OffcutDetails }
import ./stock

// Returns the offcut's number.
pub fn post_mdf(staff: TestClient, length: Length, width: Length, note: Note = "") -> Int {
  sheet = Sheet { stock: mdf, length, width, grain: none }
  staff.send(Server.stock.post(OffcutDetails { sheet, note }))
}

// Returns the list's id.
pub fn mdf_list(customer: TestClient, length: Length, width: Length, quantity: Quantity) -> Text {
  line = LineDetails { name: "Panel", stock: mdf, length, width, grain: none, quantity }
  new_list(customer, "Job", [line])
}

pub fn still_needed(customer: TestClient, list_id: Str) -> Int {
  customer.send(Server.lists.one(list_id)).lines.sum(own => own.needed)
}
