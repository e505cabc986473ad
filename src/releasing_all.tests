// These call the server directly, as anyone could.
import server/scenarios { TestClient, kill, start }
import ./account { joined }
import ./counter { collecting, marking_cut, removing }
import ./main { play }
import ./mdf_jobs { mdf_list, six_shelf_job }
import ./reservations { releasing, reserve_as_offered }
import ./reserving_all { reserving_plan }

with scenarios

// Ann has reserved offcuts 1, 2 and 3 for her six shelves, and 4 is free. Returns the staff, Ann
// and her list's id.
pub fn reserved_shelf_job() -> (TestClient, TestClient, Text) {
  (staff, ann, id) = six_shelf_job()
  ann.send(reserving_plan(ann, id))
  (staff, ann, id)
}

fn stages(customer: TestClient, list_id: Str) -> List<Text> {
  customer.send(Server.releasing_all.holdings(list_id)).offcuts
    .map(offcut => "#{offcut.number} {offcut.stage.name}")
}

test "a list's holdings are its own offcuts, each at its stage, and only its owner sees them" {
  play(() => {
    (staff, ann, id) = reserved_shelf_job()
    reserve_as_offered(ann, mdf_list(ann, 400, 300, 1), 4)
    for number in [1, 3] { staff.send(marking_cut(staff, number)) }
    staff.send(collecting(staff, 3))
    expect stages(ann, id) == ["#1 cut", "#2 reserved", "#3 collected"]
    for outsider in [staff, joined("bo")] {
      expect stages(outsider, id) fails e and e.kind is :not_found
    }
  })
}

test "each kind of release is counted, on just the list that the offcut left" {
  play(() => {
    (staff, ann, id) = reserved_shelf_job()
    other_id = mdf_list(ann, 400, 300, 1)
    ann.send(releasing(ann, 1))
    staff.send(releasing(staff, 2))
    staff.send(removing(staff, 3))
    kill()
    start([])
    expect ann.send(Server.releasing_all.holdings(id)).release_count == 3
    expect ann.send(Server.releasing_all.holdings(other_id)).release_count == 0
  })
}
