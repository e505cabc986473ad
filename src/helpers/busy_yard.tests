// A yard on an ordinary day, for scenes and screenshots that need realistic data.
import server/scenarios { TestClient }
import ../../share/cutting_list { LineDetails }
import ../../share/material { Material, Stock, Thickness }
import ../../share/sheet { Direction, Length, Sheet }
import ../state { Note, OffcutDetails, Rack }
import ../stock
import ./actions { new_list }
import ./birch_jobs { birch_line }

const offcuts: List<(Material, Thickness, Length, Length, Direction?, Rack, Note)> = [
  (:birch_plywood, 18, 1220, 760, :along_length, "A1", "B/BB faces, $24"),
  (:mdf, 18, 1830, 410, none, "C3", ""),
  (:walnut_veneer, 19, 940, 620, :along_width, "A4", "Small scratch near one corner"),
  (:birch_plywood, 18, 2440, 380, :along_length, "A1", ""),
  (:hardboard, 3, 1220, 900, none, "D1", "Free to a good home"),
  (:birch_plywood, 18, 610, 1220, :along_width, "A2", ""),
  (:white_melamine, 16, 1400, 560, none, "C1", "Edged on one long side"),
  (:oak_veneer, 19, 2100, 300, :along_length, "A4", ""),
  (:birch_plywood, 18, 1650, 1220, :along_length, "A2", "$45"),
  (:marine_plywood, 12, 1100, 800, :along_length, "B1", ""),
  (:birch_plywood, 18, 520, 340, :along_length, "A1", ""),
]

pub fn fill_the_racks(staff: TestClient) {
  for (material, thickness, length, width, grain, rack, note) in offcuts {
    sheet = Sheet { stock: Stock { material, thickness }, length, width, grain }
    _ = staff.send(Server.stock.post(OffcutDetails { sheet, rack, note }))
  }
}

// Returns the list's id.
pub fn save_cabinet(customer: TestClient) -> Text {
  hardboard = Stock { material: :hardboard, thickness: 3 }
  new_list(customer, "Hall cabinet", [
    birch_line("Side", 720, 340, 2),
    birch_line("Top and bottom", 800, 340, 2),
    birch_line("Shelf", 764, 300, 2),
    LineDetails { ..birch_line("Drawer front", 380, 160, 4), grain: :along_width },
    LineDetails { ..birch_line("Cleat", 300, 45, 6), grain: none },
    LineDetails { ..birch_line("Back", 790, 710, 1), stock: hardboard },
  ])
}
