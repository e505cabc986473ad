// Staff mark an offcut as cut before they saw it.
import calls { Seen }
import test_tabs { becomes_true, css, wait }
import server/scenarios { kill, start }
import ./account { joined }
import ./lists
import ./main { play }
import ./reservations
import ./stock
import ./helpers/actions {
  collecting, correct_offcut, marking_cut, releasing_offcut, reserve_as_offered, set_blade,
}
import ./helpers/answers { free_numbers, still_needed }
import ./helpers/birch_jobs { yard_with_bookcase }
import ./helpers/mdf_jobs { post_mdf, save_shelves, shelf_job }
import ./helpers/races { wins_race }
import ./helpers/screens { drawn_pieces }

with scenarios, test_tabs

const already_cut = "Offcut #1 has already been cut."

test "once staff confirm the mark, every screen says Cut, and none offers Release" {
  play(() => {
    (staff, ann, id) = yard_with_bookcase()
    for number in 1..=2 { reserve_as_offered(ann, id, number) }
    (tab, counter) = (ann.open_tab("/reservations/1"), staff.open_tab("/counter/1"))
    counter.click("Mark as cut")
    expect counter.count(css("dialog .warning")) == 0
    counter.click("Cancel")
    expect ann.send(Server.reservations.one(1)).stage is :reserved

    counter.click("Mark as cut")
    counter.click("Yes, mark it as cut")
    expect counter.is_visible("Offcut #1 is marked as cut.")
    expect counter.is_visible("Cut")
    expect counter.texts(css("aside button")) == ["Mark as collected", "Release and remove"]
    expect becomes_true(5s, () => tab.is_visible("Cut")) and not tab.is_visible("Release")
    expect tab.has_text(css(".alert"), "Ask at the counter")
    tab.visit("/reservations")
    expect tab.texts(css(".ticket .badge")) == ["Reserved", "Cut"]

    counter.visit("/counter")
    counter.type("Search", each("Cut", "cut"))
    wait(1s)
    expect counter.texts(css("tbody .tag")) == ["#1"]
      and counter.texts(css("tbody .badge")) == ["Cut"]

    staff.send(collecting(staff, 1))
    expect becomes_true(5s, () => tab.texts(css(".ticket .badge")) == ["Reserved", "Collected"])
  })
}

test "a cut offcut can't be released from pages that were opened earlier, or after a restart" {
  play(() => {
    (staff, ann, id) = shelf_job()
    reserve_as_offered(ann, id, 1)
    tabs = [ann.open_tab("/reservations/1"), staff.open_tab("/counter/1")]
    for tab in tabs {
      tab.set_network(:late_request(2s))
      tab.click("Release")
      tab.click("Release it")
    }

    staff.send(marking_cut(staff, 1))
    expect becomes_true(10s, () => tabs.all(tab => tab.is_visible(already_cut)))

    kill()
    start([])
    expect ann.send(releasing_offcut(ann, 1)) fails e and e.message == already_cut
    expect staff.send(marking_cut(staff, 1)) fails e and e.message == already_cut
    expect ann.send(Server.lists.delete(Seen.of(ann.send(Server.lists.one(id))))) fails e
      and e.message == "Offcut #1 is reserved for this list. Collect it first."
    expect still_needed(ann, id) == 0 and free_numbers(ann) == []
    expect ann.open_tab("/reservations/1").is_visible("Cut")
  })
}

test "the stock says Cut, and gives that as the reason not to resize or remove the offcut" {
  play(() => {
    (staff, ann, id) = shelf_job()
    reserve_as_offered(ann, id, 1)
    reserve_as_offered(ann, save_shelves(ann, 2), post_mdf(staff, 603, 400))
    _ = post_mdf(staff, 603, 400)
    staff.send(marking_cut(staff, 1))
    correct_offcut(staff, 1, rack: "Front")
    before = staff.send(Server.stock.list())

    tab = staff.open_tab("/stock")
    expect tab.texts(css("tbody td:nth-child(7)")) == ["Free", "Reserved", "Cut"]
    expect tab.attribute(css("tbody a", text: "Cut"), "href") == "/counter/1"
    if each(true, false) {
      tab.click("Correct #1")
      tab.type(css("dialog [aria-label=Length]"), "500")
      tab.click("Save")
    } else {
      tab.click("Remove #1")
      tab.click("Remove it")
    }

    expect tab.is_visible(already_cut) and staff.send(Server.stock.list()) == before
  })
}

test "if a release and a cut mark come at once, just one of them happens" {
  play(() => {
    (staff, ann, id) = shelf_job()
    reserve_as_offered(ann, id, 1)
    by_ann = (copy ann, releasing_offcut(ann, 1))
    by_staff = (copy staff, marking_cut(staff, 1))
    simulate(only: [], () => {
      is_released = wins_race(by_ann, by_staff, refusals: [400, 404])
      expect free_numbers(ann).has(1) == is_released
    })
  })
}

test "a mark that was meant for one reservation doesn't land on the next" {
  play(() => {
    ((staff, ann, id), bo) = (shelf_job(), joined("bo"))
    reserve_as_offered(ann, id, 1)
    late = marking_cut(staff, 1)
    expect ann.send(late) fails e and e.kind is :forbidden

    ann.send(releasing_offcut(ann, 1))
    expect staff.send(late) fails e and e.kind is :not_found
    next = if each(true, false) { bo } else { ann }
    reserve_as_offered(next, save_shelves(next, 2), 1)
    expect staff.send(late) fails e and e.code == "changed_elsewhere"
    expect next.send(Server.reservations.one(1)).stage is :reserved
    next.send(releasing_offcut(next, 1))
  })
}

test "the question about the mark repeats the blade's warning, which goes once it's cut" {
  play(() => {
    (staff, ann, id) = shelf_job()
    reserve_as_offered(ann, id, 1)
    (ticket, tiles) = (ann.open_tab("/reservations/1"), ann.open_tab("/reservations"))
    (counter, saw) = (staff.open_tab("/counter"), staff.open_tab("/counter/1"))
    (tabs, pieces) = ([copy ticket, tiles, counter, copy saw], drawn_pieces(ticket, ".diagram"))

    is_already_asking = each(false, true)
    if is_already_asking { saw.click("Mark as cut") }
    set_blade(staff, 10)
    wait(5s)
    expect tabs.all(tab => tab.count(css(".warning")) > 0)
    if not is_already_asking { saw.click("Mark as cut") }
    expect saw.has_text(css("dialog .warning"), "for a 3 mm blade, and the saw's is now 10 mm")

    saw.click("Yes, mark it as cut")
    wait(5s)
    expect tabs.all(tab => tab.count(css(".warning")) == 0)
    expect drawn_pieces(ticket, ".diagram") == pieces and pieces.size == 2
    expect ann.send(Server.reservations.one(1)).ticket.layout.blade == 3
  })
}
