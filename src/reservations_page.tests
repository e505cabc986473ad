// What a reservation shows, and where, through the page.
import calls { Seen }
import test_tabs { BrowserTab, becomes_true, css }
import server/scenarios
import ./account { joined }
import ./lists
import ./main { play }
import ./helpers/actions {
  collecting, correct_offcut, marking_cut, new_list, releasing_list, reserve_as_offered, set_blade,
}
import ./helpers/answers { free_numbers, still_needed }
import ./helpers/birch_jobs { birch_line, yard_with_bookcase }
import ./helpers/mdf_jobs { reserved_shelf_job, reserved_six_shelf_job, save_shelves, shelf_job }
import ./helpers/screens { drawn_pieces }

with scenarios, test_tabs

fn buttons(tab: BrowserTab) -> List<Text> { tab.texts(css("aside button")) }

test "each list shows its own offcuts, and one that's covered says so" {
  play(() => {
    (_, ann, id) = yard_with_bookcase()
    reserve_as_offered(ann, new_list(ann, "Stool", [birch_line("Seat", 300, 300, 1)]), 1)
    reserve_as_offered(ann, id, 2)
    tab = ann.open_tab("/lists/{id}")
    expect tab.texts(css(".needed")) == ["All 2 found", "All 3 found"]
    expect tab.texts(css(".holds")) == ["5 pieces of Bookcase"]
    expect tab.is_visible("Every piece on this list has an offcut.")
    tab.click("Reserved")
    expect tab.texts(css(".holds")) == ["5 pieces of Bookcase", "1 piece of Stool"]
    expect joined("bo").open_tab("/reservations").count(css(".ticket")) == 0
  })
}

test "a reservation keeps its layout, and warns while the blade is too wide for it" {
  play(() => {
    (staff, ann, id) = yard_with_bookcase()
    reserve_as_offered(ann, id, 1)
    set_blade(staff, 4)
    tab = ann.open_tab("/reservations/1")
    expect tab.has_text(css(".alert.warning"), "for a 3 mm blade, and the saw's is now 4 mm")
    expect drawn_pieces(tab, ".diagram") == ["0,0 800×300", "803,0 450×250"]
    set_blade(staff, 2)
    expect becomes_true(5s, () => tab.count(css(".alert.warning")) == 0)
  })
}

test "staff have a customer's button under Reserved, and the yard's at the counter" {
  play(() => {
    (staff, _, _) = shelf_job(note: "$24")
    id = save_shelves(staff, 2)
    reserve_as_offered(staff, id, 1)
    tab = staff.open_tab("/reservations/1")
    expect buttons(tab) == ["Release"]
    tab.visit("/counter/1")
    expect buttons(tab) == ["Mark as cut", "Mark as collected", "Release", "Release and remove"]

    tab.click("Release")
    tab.type("Reason to give them", "Split")
    tab.click("Release it")
    expect tab.address() == "/counter" and tab.count(css(".release-notice")) == 0
    expect still_needed(staff, id) == 2
  })
}

test "a customer who opens the counter's address for their offcut gets only their own screen" {
  play(() => {
    (staff, ann, _) = reserved_shelf_job()
    correct_offcut(staff, 1, rack: "B2")
    tab = ann.open_tab("/counter/1")
    expect buttons(tab) == ["Release"]
    expect tab.texts(css(".facts dt")) == ["For", "Pieces", "Reserved"]
    expect not tab.screen().contains("B2") and not tab.screen().contains("@example.com")
  })
}

test "a list and the stock show each offcut's stage, and the list can go once none is waiting" {
  play(() => {
    (staff, ann, id) = reserved_six_shelf_job()
    staff.send(collecting(staff, 1))
    staff.send(marking_cut(staff, 2))
    tab = ann.open_tab("/lists/{id}")
    expect tab.texts(css(".ticket :is(h3, .badge)"))
      == ["Offcut #3", "Reserved", "Offcut #2", "Cut", "Offcut #1", "Collected"]
    expect staff.open_tab("/stock").texts(css("tbody :is(.tag, td:nth-child(7))"))
      == ["#4", "Free", "#3", "Reserved", "#2", "Cut"]

    deleting = Server.lists.delete(Seen.of(ann.send(Server.lists.one(id))))
    expect ann.send(deleting) fails e
      and e.message == "Offcut #2 is reserved for this list. Collect it first."
    staff.send(collecting(staff, 2))
    expect ann.send(deleting) fails e
      and e.message == "Offcut #3 is reserved for this list. Release it first."

    ann.send(releasing_list(ann, id))
    ann.send(Server.lists.delete(Seen.of(ann.send(Server.lists.one(id)))))
    expect free_numbers(ann) == [4, 3]
    expect staff.open_tab("/counter/1")
      .is_visible("That reservation isn't there. It may have been released.")
  })
}
