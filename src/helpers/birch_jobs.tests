// Small jobs in 18 mm birch plywood, which has grain.
import calls { Edit, ExportCall }
import server/scenarios { TestClient }
import ../../share/cutting_list { LineDetails, Quantity }
import ../../share/material { Stock }
import ../../share/piece { PieceName }
import ../../share/samples { birch, birch_sheet }
import ../../share/sheet { Length, Sheet }
import ../account { joined, signed_in }
import ../state { OffcutDetails, Rack }
import ../stock
import ./actions { new_list }

// Posts an offcut of 18 mm birch plywood with its grain along its length, and returns its number.
pub fn post_birch(staff: TestClient, length: Length, width: Length) -> Int {
  sheet = Sheet { stock: birch, length, width, grain: :along_length }
  staff.send(Server.stock.post(OffcutDetails { sheet }))
}

// In 18 mm birch plywood, with the grain along its length.
pub fn birch_line(
  name: PieceName,
  length: Length,
  width: Length,
  quantity: Quantity,
) -> LineDetails {
  LineDetails { name, stock: birch, length, width, grain: :along_length, quantity }
}

// Two sides of 240,000 mm² and three shelves of 112,500 mm², which is 817,500 mm² in all.
pub fn save_bookcase(customer: TestClient) -> Text {
  new_list(customer, "Bookcase", [
    birch_line("Side", 800, 300, 2), birch_line("Shelf", 450, 250, 3),
  ])
}

// Offcut 1 holds a side and a shelf of Ann's bookcase, and offcut 2 could hold all of it. Returns
// the staff, Ann and her list's id.
pub fn yard_with_bookcase() -> (TestClient, TestClient, Text) {
  (staff, ann) = (signed_in("admin"), joined("ann"))
  _ = (post_birch(staff, 1300, 300), post_birch(staff, 2440, 1220))
  id = save_bookcase(ann)
  (staff, ann, id)
}

// The call that changes offcut 1 of that yard.
pub fn resizing(length: Length, rack: Rack = "") -> ExportCall<OffcutDetails> {
  was = OffcutDetails { sheet: birch_sheet(1300, 300) }
  Server.stock.correct(1, Edit.of(was, OffcutDetails { sheet: birch_sheet(length, 300), rack }))
}

// Offcut 2 has its grain the wrong way for a side. Returns Ann and her list's id.
pub fn sides_and_back_job() -> (TestClient, Text) {
  (staff, ann) = (signed_in("admin"), joined("ann"))
  hardboard = Stock { material: :hardboard, thickness: 3 }
  board = Sheet { stock: hardboard, length: 500, width: 400, grain: none }
  for sheet in [birch_sheet(700, 300), birch_sheet(700, 300, grain: :along_width), board] {
    _ = staff.send(Server.stock.post(OffcutDetails { sheet }))
  }

  back = LineDetails { name: "Back", stock: hardboard, length: 500, width: 400 }
  id = new_list(ann, "Cabinet", [birch_line("Side", 700, 300, 2), back])
  (ann, id)
}
