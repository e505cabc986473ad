import test_tabs { becomes_true, css }
import server/scenarios
import ./account { joined }
import ./main { play }
import ./helpers/actions { new_list, reserve_as_offered }
import ./helpers/birch_jobs { birch_line, post_birch, yard_with_bookcase }

with scenarios, test_tabs

test "each offcut on the board names the two lists that it covers most of" {
  play(() => {
    (staff, ann, id) = yard_with_bookcase()
    _ = post_birch(staff, 100, 100)
    _ = new_list(ann, "Stool", [birch_line("Seat", 300, 300, 5)])
    _ = new_list(ann, "Crate", [birch_line("Slat", 1300, 300, 4)])

    // Offcut 1 holds 4 of 5 seats, 352,500 of the bookcase's 817,500 mm², and 1 of 4 slats.
    tab = ann.open_tab("/")
    expect tab.texts(css(".tile:nth-child(3) .fit"))
      == ["Covers 80% of Stool", "Covers 43% of Bookcase"]
    expect tab.count(css(".tile:nth-child(1) .fit")) == 0
    tab.click("Covers 43% of Bookcase")
    expect tab.address() == "/lists/{id}/offcuts/1"

    newcomer = joined("bo").open_tab("/")
    expect newcomer.count(css(".fit")) == 0 and newcomer.is_visible("See what fits your project")
  })
}

test "once part of a list is reserved, the board's share is of the rest" {
  play(() => {
    (_, ann, id) = yard_with_bookcase()
    reserve_as_offered(ann, id, 1)
    expect ann.open_tab("/").texts(css(".fit")) == ["Covers 100% of the rest of Bookcase"]
  })
}

test "the board's later pages say what fits too" {
  play(() => {
    (staff, ann, _) = yard_with_bookcase()
    for _ in 1..=12 { _ = post_birch(staff, 100, 100) }
    expect ann.open_tab("/?page=2").texts(css(".fit"))
      == ["Covers 100% of Bookcase", "Covers 43% of Bookcase"]
  })
}

test "each list says how many free offcuts fit what it still needs" {
  play(() => {
    (staff, ann, id) = yard_with_bookcase()
    _ = (post_birch(staff, 100, 100), post_birch(staff, 450, 250))
    tab = ann.open_tab("/lists")
    expect tab.texts(css(".fit")) == ["3 offcuts fit"]
    reserve_as_offered(ann, id, 1)
    expect becomes_true(5s, () => tab.texts(css(".fit")) == ["2 offcuts fit"])
    reserve_as_offered(ann, id, 2)
    expect becomes_true(5s, () => tab.texts(css(".tile p")) == ["5 of 5 pieces found"])
  })
}
