// What only a real browser can measure. These run in Chromium.
import calls { Seen }
import test_tabs { BoundingBox, css, wait }
import server/scenarios
import ../share/samples { birch_sheet }
import ./account { joined, signed_in }
import ./main { play }
import ./pieces
import ./releasing
import ./reservations
import ./stock { OffcutDetails }
import ./helpers/actions { correct_offcut, new_list, reserve_as_offered }
import ./helpers/birch_jobs { birch_line, post_birch, save_bookcase, yard_with_bookcase }
import ./helpers/mdf_jobs { six_shelf_job }
import ./helpers/screens { follow_links }

with scenarios, test_tabs

test "a ticket prints the whole offcut, though it was zoomed in on the screen" {
  set_time_limit(2m)
  play(() => {
    (staff, ann, id) = yard_with_bookcase()
    reserve_as_offered(ann, id, 2)
    tab = staff.open_tab("/counter/2")
    tab.click("Zoom in")
    wait(1s)
    tab.set_printing(true)
    expect tab.bounding_box(css(".diagram .wood")).width < tab.bounding_box(css(".diagram")).width
  })
}

test "all of a diagram is printed, whatever its shape, and however it was zoomed or moved" {
  set_time_limit(5m)
  play(() => {
    (staff, ann) = (signed_in("admin"), joined("ann"))
    number = post_birch(staff, each(803, 6000), each(300, 2440))
    reserve_as_offered(ann, save_bookcase(ann), number)
    tab = staff.open_tab("/counter/{number}")
    for key in ["0", "+", "right", "+", "down"] {
      tab.press_in(css(".diagram [tabindex]"), key)
      wait(1s)
      tab.set_printing(true)
      frame = tab.bounding_box(css(".zoomable-frame"))
      parts = tab.bounding_boxes(css(".diagram :is(.wood, .piece, text)"))
      expect parts.all(part => is_inside(part, frame))
      tab.set_printing(false)
    }
  })
}

fn is_inside(part: BoundingBox, frame: BoundingBox) -> Bool {
  frame.x <= part.x
    and frame.y <= part.y
    and part.x + part.width <= frame.x + frame.width
    and part.y + part.height <= frame.y + frame.height
}

test "on a phone, the zoom buttons are clear of the unzoomed sheet, whatever its shape" {
  set_time_limit(5m)
  play(() => {
    (staff, ann) = (signed_in("admin"), joined("ann"))
    number = post_birch(staff, each(803, 6000), each(300, 2440))
    tab = ann.open_tab("/lists/{save_bookcase(ann)}/offcuts/{number}")
    for (width, height) in [(320, 600), (390, 800), (667, 375)] {
      tab.resize(width, height)
      (sheet, buttons) =
        (tab.bounding_box(css(".diagram .wood")), tab.bounding_boxes(css(".diagram button")))
      expect buttons.size == 3 and not buttons.any(button => button.overlaps(sheet))
    }
  })
}

test "a web address in an offcut's note doesn't run off a phone's screen" {
  set_time_limit(2m)
  play(() => {
    (staff, ann) = (signed_in("admin"), joined("ann"))
    note = "Photo at yard.example/photos/birch_plywood_18mm_back_corner_scratch.jpg"
    _ = staff.send(Server.stock.post(OffcutDetails { sheet: birch_sheet(1300, 300), note }))
    tab = ann.open_tab("/lists/{save_bookcase(ann)}/offcuts/1")
    tab.resize(390, 800)
    expect not tab.overflows_horizontally(css("html"))
  })
}

test "on a phone, a refused plan's message is in view, and its missing pieces fit the screen" {
  set_time_limit(2m)
  play(() => {
    (staff, ann, id) = six_shelf_job()
    ann.send(Server.pieces.add(id, birch_line("W".repeat(40), 6000, 6000, 100)))
    tab = ann.open_tab("/lists/{id}/plan")
    tab.resize(390, 700)
    tab.click("Leave out #2")
    correct_offcut(staff, 4, note: "W".repeat(200))
    tab.click("Reserve all")
    message = tab.bounding_box(css(".plan [role=alert]"))
    expect is_inside(message, BoundingBox { x: 0.0, y: 0.0, width: 390.0, height: 700.0 })
    expect not tab.overflows_horizontally(css("html"))
  })
}

test "every screen fits on a phone, when all that people write is one long word" {
  set_time_limit(5m)
  play(() => {
    (staff, customer) = (signed_in("admin"), joined("w".repeat(60)))
    (rack, note) = ("W".repeat(30), "W".repeat(200))
    id = new_list(customer, "W".repeat(60), [birch_line("W".repeat(40), 800, 300, 2)])
    for number in 1..=2 {
      _ = staff.send(Server.stock.post(OffcutDetails { sheet: birch_sheet(900, 300), rack, note }))
      reserve_as_offered(customer, id, number)
    }

    correct_offcut(staff, 1, note: "M".repeat(200))
    ticket = copy staff.send(Server.reservations.one(2)).ticket
    staff.send(Server.releasing.release(Seen.of(ticket), reason: note))

    tab = (if each(true, false) { customer } else { staff }).open_tab("/")
    addresses = follow_links(tab)
    tab.resize(390, 800)
    too_wide = addresses.filter(address => {
      tab.visit(address)
      tab.overflows_horizontally(css("html"))
    })

    expect too_wide == []
  })
}
