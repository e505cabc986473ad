// What a reservation shows, and where, through the page.
import test_tabs { becomes_true, css }
import server/scenarios
import ./account { joined }
import ./main { play }
import ./helpers/actions { new_list, reserve_as_offered, set_blade }
import ./helpers/birch_jobs { birch_line, yard_with_bookcase }
import ./helpers/screens { drawn_pieces }

with scenarios, test_tabs

test "each list shows its own offcuts, and one that's covered says so" {
  play(() => {
    (_, ann, id) = yard_with_bookcase()
    reserve_as_offered(ann, new_list(ann, "Stool", [birch_line("Seat", 300, 300, 1)]), 1)
    reserve_as_offered(ann, id, 2)
    tab = ann.open_tab("/lists/{id}")
    expect tab.texts(css(".needed")) == ["All 2 found", "All 3 found"]
    expect tab.texts(css(".holds")) == ["5 pieces of Bookcase"]
    expect tab.is_visible("Every piece on this list has an offcut.")
    tab.click("Reserved")
    expect tab.texts(css(".holds")) == ["5 pieces of Bookcase", "1 piece of Stool"]
    expect joined("bo").open_tab("/reservations").count(css(".ticket")) == 0
  })
}

test "a reservation keeps its layout, and warns while the blade is too wide for it" {
  play(() => {
    (staff, ann, id) = yard_with_bookcase()
    reserve_as_offered(ann, id, 1)
    set_blade(staff, 4)
    tab = ann.open_tab("/reservations/1")
    expect tab.has_text(css(".alert.warning"), "for a 3 mm blade, and the saw's is now 4 mm")
    expect drawn_pieces(tab, ".diagram") == ["0,0 800×300", "803,0 450×250"]
    set_blade(staff, 2)
    expect becomes_true(5s, () => tab.count(css(".alert.warning")) == 0)
  })
}
