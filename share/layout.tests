// `is_sound` judges every layout, so each of its rules is tried a millimeter to either side.
import ./material { Stock }
import ./samples { birch_piece, birch_sheet, mdf }

// A piece of 400 × 200 mm.
fn shelf_at(x: Offset, y: Offset, is_turned: Bool = false, grain: Direction? = none) -> Placement {
  Placement { piece: birch_piece(0, 400, 200, grain: grain), x, y, is_turned }
}

// Whether they can be cut from 1000 × 600 mm with a 3 mm blade.
fn can_cut(placements: List<Placement>, strips_run: Direction = :along_length) -> Bool {
  Layout { sheet: birch_sheet(1000, 600), blade: 3, strips_run, placements }.is_sound()
}

test "a piece may touch the offcut's edges, but not cross them" {
  expect can_cut([shelf_at(600, 400)]) and can_cut([shelf_at(800, 200, is_turned: true)])
  expect not can_cut([each(shelf_at(601, 400), shelf_at(600, 401))])
  expect not can_cut([each(shelf_at(801, 200, is_turned: true), shelf_at(0, 201, is_turned: true))])
}

test "there's room for the blade between pieces, and between strips" {
  expect can_cut([shelf_at(0, 0), shelf_at(403, 0), shelf_at(0, 203)])
  expect can_cut([shelf_at(0, 203), shelf_at(403, 0), shelf_at(0, 0)])
  too_close = each(shelf_at(0, 0), shelf_at(402, 0), shelf_at(0, 202))
  expect not can_cut([shelf_at(0, 0), too_close]) and not can_cut([too_close, shelf_at(0, 0)])
}

test "a piece doesn't lie in the way of a strip's cut" {
  staggered: List<Placement> = [shelf_at(0, 0), shelf_at(500, 100)]
  expect not can_cut(staggered) and can_cut(staggered, strips_run: :along_width)
}

test "a piece is turned just when that puts its grain the right way" {
  expect can_cut([shelf_at(0, 0, grain: :along_length)])
  expect can_cut([shelf_at(0, 0, is_turned: true, grain: :along_width)])
  expect not can_cut([shelf_at(0, 0, is_turned: true, grain: :along_length)])
  expect not can_cut([shelf_at(0, 0, grain: :along_width)])

  crosswise = birch_sheet(1000, 600, grain: :along_width)
  expect suits(crosswise, shelf_at(0, 0, is_turned: true, grain: :along_length))
  expect not suits(crosswise, shelf_at(0, 0, grain: :along_length))
}

test "a piece has the offcut's material and thickness" {
  var placed = shelf_at(0, 0)
  placed.piece.stock = each(mdf, Stock { material: :birch_plywood, thickness: 12 })
  expect not can_cut([placed])
}
