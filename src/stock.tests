import test_tabs { css, role, wait }
import server/scenarios { TestClient, anonymous }
import server/two_worlds
import ../share/material { Stock }
import ../share/samples { birch_sheet, mdf }
import ../share/sheet { Sheet }
import ./account { joined, signed_in }
import ./board
import ./main { play }
import ./helpers/actions { reserve_as_offered }
import ./helpers/birch_jobs { post_birch, save_bookcase }
import ./helpers/busy_yard { fill_the_racks }
import ./helpers/prying { do_own_business }

fn board_sheets(viewer: TestClient) -> List<Sheet> {
  viewer.send(Server.board.browse(none, 1)).postings.items.map(posting => posting.sheet)
}

test "staff post an offcut, and have to say which way its grain runs" with scenarios, test_tabs {
  play(() => {
    staff = signed_in("admin")
    tab = staff.open_tab("/stock")
    tab.type(role(:field, "Material"), "Oak veneer")
    tab.type("Thickness", "19")
    tab.type(role(:field, "Length"), "1200.5")
    tab.type(role(:field, "Width"), "600")
    tab.click("Post offcut")
    expect tab.count(css(".field-error")) == 2

    tab.type(role(:field, "Length"), "1200")
    tab.type(role(:field, "Grain"), "Along the width")
    expect tab.attribute(css(".thumbnail svg"), "aria-label")
      == "1200 × 600 mm. Grain along the width."
    tab.click("Post offcut")
    expect tab.is_visible("Posted. Write #1 on the sheet.")
      and tab.value(role(:field, "Length")) == ""
    oak = Stock { material: :oak_veneer, thickness: 19 }
    expect board_sheets(staff)
      == [Sheet { stock: oak, length: 1200, width: 600, grain: :along_width }]
  })
}

test "changing to a material without grain drops the grain" with scenarios, test_tabs {
  play(() => {
    staff = signed_in("admin")
    tab = staff.open_tab("/stock")
    tab.type(role(:field, "Grain"), "Along the width")
    tab.type(role(:field, "Material"), "MDF")
    tab.type("Thickness", "18")
    tab.type(role(:field, "Length"), "900")
    tab.type(role(:field, "Width"), "400")
    tab.click("Post offcut")
    expect board_sheets(staff) == [Sheet { stock: mdf, length: 900, width: 400, grain: none }]
  })
}

test "the stock table lists each offcut, for staff to correct or remove" with scenarios, test_tabs {
  play(() => {
    staff = signed_in("admin")
    fill_the_racks(staff)
    tab = staff.open_tab("/stock")
    expect tab.count(css("tbody tr")) == 11
    tab.type("Search", "walnut")
    wait(1s)
    expect tab.texts(css("tbody td"))[..6]
      == ["#3", "19 mm Walnut veneer", "940", "620", "Along the width", "A4"]

    tab.click("Correct #3")
    tab.type(css("dialog [aria-label=Length]"), "920")
    tab.click("Save")
    expect tab.texts(css("tbody td"))[2] == "920"
    tab.click("Remove #3")
    tab.click("Remove it")
    expect board_sheets(staff).size == 10
    expect not board_sheets(staff).any(it => it.stock.material is :walnut_veneer)
    expect post_birch(staff, 500, 500) == 12
  })
}

test "staff set the blade's width" with scenarios, test_tabs {
  play(() => {
    tab = signed_in("admin").open_tab("/stock")
    tab.click("Blade: 3 mm")
    tab.type("Blade width", "0")
    tab.click("Save")
    expect tab.is_visible("Enter whole millimeters, from 1 to 10.")
    tab.type("Blade width", "4")
    tab.click("Save")
    expect tab.is_visible("Blade: 4 mm")
  })
}

test "an offcut that a colleague has corrected isn't overwritten or removed unseen" with scenarios {
  play(() => {
    staff = signed_in("admin")
    number = post_birch(staff, 1200, 600)
    seen = copy staff.send(Server.stock.list())[0]
    moved = Edit.of(seen.details, OffcutDetails { ..seen.details, rack: "B1" })
    _ = staff.send(Server.stock.correct(number, moved))

    noted = Edit.of(seen.details, OffcutDetails { ..seen.details, note: "Warped" })
    expect staff.send(Server.stock.correct(number, noted)) fails e and e.code == "changed_elsewhere"
    expect staff.send(Server.stock.remove(Seen.of(seen))) fails e and e.code == "changed_elsewhere"
  })
}

test "a customer can't touch the stock, and a visitor can't see it" with scenarios, test_tabs {
  play(() => {
    (staff, ann) = (signed_in("admin"), joined("ann"))
    _ = post_birch(staff, 1200, 600)
    seen = copy staff.send(Server.stock.list())[0]
    expect post_birch(ann, 1200, 600) fails e and e.kind is :forbidden
    expect ann.send(Server.stock.remove(Seen.of(seen))) fails e and e.kind is :forbidden
    expect ann.send(Server.stock.set_blade(Edit.of(3, 1))) fails e and e.kind is :forbidden
    expect not ann.open_tab("/stock").is_visible("Post offcut")
    expect anonymous().send(Server.board.browse(none, 1)) fails e and e.kind is :signed_out
  })
}

test "a customer can't tell which rack an offcut is in, whether it's free or theirs"
    with scenarios {
  set_time_limit(5m)
  two_worlds.run(play, worlds => {
    (staff, ann) = (signed_in("admin"), joined("ann"))
    sheet = birch_sheet(1300, 300)
    for _ in 1..=2 {
      _ = worlds.secretly_either(
        owner: staff,
        outsiders: [ann],
        () => staff.post_call(Server.stock.post(OffcutDetails { sheet, rack: "A1" })),
        () => staff.post_call(Server.stock.post(OffcutDetails { sheet, rack: "B2" })),
      )
    }

    reserve_as_offered(ann, save_bookcase(ann), 1)
    do_own_business(ann, staff)
  })
}
