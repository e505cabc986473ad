import test_tabs { css }
import server/scenarios { TestClient, anonymous }
import ../share/sheet { Length, Sheet }
import ../share/samples { birch }
import ./account { joined, signed_in }
import ./board
import ./main { play }

// Posts an offcut of 18 mm birch plywood with its grain along its length, and returns its number.
pub fn post_birch(staff: TestClient, length: Length, width: Length) -> Int {
  sheet = Sheet { stock: birch, length, width, grain: :along_length }
  staff.send(Server.stock.post(OffcutDetails { sheet }))
}

test "the board shows what staff have posted, newest first" with scenarios, test_tabs {
  play(() => {
    staff = signed_in("admin")
    expect post_birch(staff, 1200, 600) == 1 and post_birch(staff, 800, 450) == 2
    expect joined("ann").open_tab("/").texts(css("main li"))
      == ["#2 18 mm Birch plywood, 800 × 450 mm", "#1 18 mm Birch plywood, 1200 × 600 mm"]
  })
}

test "a customer can't post an offcut, and a visitor can't see the board" with scenarios {
  play(() => {
    expect post_birch(joined("ann"), 1200, 600) fails e and e.kind is :forbidden
    expect anonymous().send(Server.board.postings()) fails e and e.kind is :signed_out
  })
}
