import test_tabs { css }
import server/scenarios { TestClient, anonymous }
import ../share/sheet { Length, Sheet }
import ../share/material { Stock }
import ../share/samples { birch, mdf }
import ./account { joined, signed_in }
import ./board
import ./main { play }

// Posts an offcut of 18 mm birch plywood with its grain along its length, and returns its number.
pub fn post_birch(staff: TestClient, length: Length, width: Length) -> Int {
  sheet = Sheet { stock: birch, length, width, grain: :along_length }
  staff.send(Server.stock.post(OffcutDetails { sheet }))
}

fn board_sheets(viewer: TestClient) -> List<Sheet> {
  viewer.send(Server.board.browse(none, 1)).postings.items.map(posting => posting.sheet)
}

test "staff post an offcut, and have to say which way its grain runs" with scenarios, test_tabs {
  play(() => {
    staff = signed_in("admin")
    tab = staff.open_tab("/stock")
    tab.type("Material", "Oak veneer")
    tab.type("Thickness", "19")
    tab.type("Length", "1200.5")
    tab.type("Width", "600")
    tab.click("Post offcut")
    expect tab.count(css(".field-error")) == 2

    tab.type("Length", "1200")
    tab.type("Grain", "Along the width")
    expect tab.attribute(css(".thumbnail svg"), "aria-label")
      == "1200 × 600 mm. Grain along the width."
    tab.click("Post offcut")
    expect tab.is_visible("Posted. Write #1 on the sheet.") and tab.value("Length") == ""
    oak = Stock { material: :oak_veneer, thickness: 19 }
    expect board_sheets(staff)
      == [Sheet { stock: oak, length: 1200, width: 600, grain: :along_width }]
  })
}

test "changing to a material without grain drops the grain" with scenarios, test_tabs {
  play(() => {
    staff = signed_in("admin")
    tab = staff.open_tab("/stock")
    tab.type("Grain", "Along the width")
    tab.type("Material", "MDF")
    tab.type("Thickness", "18")
    tab.type("Length", "900")
    tab.type("Width", "400")
    tab.click("Post offcut")
    expect board_sheets(staff) == [Sheet { stock: mdf, length: 900, width: 400, grain: none }]
  })
}

test "a customer can't post an offcut, and a visitor can't see the board" with scenarios {
  play(() => {
    expect post_birch(joined("ann"), 1200, 600) fails e and e.kind is :forbidden
    expect anonymous().send(Server.board.browse(none, 1)) fails e and e.kind is :signed_out
  })
}
