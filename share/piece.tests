import ./samples { birch_piece }

test "pieces are lettered as a spreadsheet's columns are" {
  ids: List<Size> = [0, 1, 25, 26, 27, 701, 702]
  expect ids.map(id => birch_piece(id, 10, 10).letter()) == ["A", "B", "Z", "AA", "AB", "ZZ", "AAA"]
}
