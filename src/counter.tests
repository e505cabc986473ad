import calls { Edit }
import test_tabs { becomes_true, css, wait }
import server/scenarios
import ./account { joined }
import ./lists
import ./main { play }
import ./people { invited }
import ./reservations
import ./stock { OffcutDetails }
import ./helpers/actions { collecting, releasing_offcut, reserve_as_offered, set_blade }
import ./helpers/answers { free_numbers }
import ./helpers/birch_jobs { save_bookcase, yard_with_bookcase }
import ./helpers/races { wins_race }
import ./helpers/screens { drawn_pieces }

test "staff see who is waiting, longest first, and hand an offcut over" with scenarios, test_tabs {
  play(() => {
    ((_, ann, id), bo, (sam, _)) = (yard_with_bookcase(), joined("bo"), invited("sam", :staff))
    counter = sam.open_tab("/counter")
    expect counter.is_visible("Nothing is waiting to be collected.")

    reserve_as_offered(bo, save_bookcase(bo), 2)
    reserve_as_offered(ann, id, 1)
    was = copy sam.send(Server.stock.list())[0].details
    _ = sam.send(Server.stock.correct(1, Edit.of(was, OffcutDetails { ..was, rack: "A3" })))
    wait(5s)
    expect counter.texts(css("tbody .tag")) == ["#2", "#1"]
    expect counter.texts(css("tbody td:nth-child(5)")) == ["5", "2"]
    expect ann.send(Server.reservations.one(1)).rack is none
    expect counter.texts(css("tbody tr:last-child td"))[..6]
      == ["ann ann@example.com", "#1", "18 mm Birch plywood", "1300 × 300 mm", "2", "A3"]

    counter.click("#1 for ann")
    expect drawn_pieces(counter, ".diagram") == ["0,0 800×300", "803,0 450×250"]
    expect counter.texts(css(".facts dd")).last() == "A3"
      and not counter.screen().contains("Bookcase")
    counter.click("Mark as collected")
    counter.click("Yes, it's collected")
    expect counter.texts(css("tbody .tag")) == ["#2"]
    counter.visit("/stock")
    expect counter.texts(css("tbody .tag")) == ["#2"]
      and counter.texts(css("tbody td"))[6] == "Reserved"

    tab = ann.open_tab("/lists/{id}")
    expect tab.texts(css(".needed")) == ["1 of 2", "2 of 3"] and tab.is_visible("Collected")
    tab.click("Offcut #1")
    expect tab.is_visible("This offcut has been collected.") and not tab.is_visible("Release")
  })
}

test "the counter flags a reservation that the blade is now too wide for"
    with scenarios, test_tabs {
  play(() => {
    (staff, ann, id) = yard_with_bookcase()
    reserve_as_offered(ann, id, 1)
    counter = staff.open_tab("/counter")
    expect not counter.is_visible("Blade has changed")
    set_blade(staff, 4)
    expect becomes_true(5s, () => counter.is_visible("Blade has changed"))
    staff.send(collecting(staff, 1))
    expect ann.send(Server.reservations.one(1)).wider_blade is none
  })
}

test "a customer can't see the counter, or mark their own offcut as collected" with scenarios {
  play(() => {
    (_, ann, id) = yard_with_bookcase()
    reserve_as_offered(ann, id, 1)
    expect ann.send(Server.counter.waiting()) fails e and e.kind is :forbidden
    expect ann.send(collecting(ann, 1)) fails e and e.kind is :forbidden
  })
}

test "a collected offcut can't be released, and doesn't come back when its list goes"
    with scenarios {
  play(() => {
    (staff, ann, id) = yard_with_bookcase()
    reserve_as_offered(ann, id, 1)
    release = releasing_offcut(ann, 1)
    staff.send(collecting(staff, 1))
    for person in [copy ann, staff] {
      expect person.send(release) fails e and e.message == "Offcut #1 has already been collected."
    }

    ann.send(Server.lists.delete(Seen.of(ann.send(Server.lists.one(id)))))
    expect ann.send(Server.reservations.mine()).is_empty() and free_numbers(ann) == [2]
  })
}

test "if a release and a collection come at once, just one of them happens" with scenarios {
  play(() => {
    (staff, ann, id) = yard_with_bookcase()
    reserve_as_offered(ann, id, 1)
    by_ann = (copy ann, releasing_offcut(ann, 1))
    by_staff = (copy staff, collecting(staff, 1))
    simulate(only: [], () => {
      is_released = wins_race(by_ann, by_staff, refusals: [400, 404])
      expect free_numbers(ann).has(1) == is_released
    })
  })
}
