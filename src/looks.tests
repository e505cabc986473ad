// What only a real browser can measure. These run in Chromium.
import test_tabs { css, wait }
import server/scenarios
import ./main { play }
import ./reservations { reserve_as_offered, yard_with_bookcase }

with scenarios, test_tabs

test "a ticket prints the whole offcut, though it was zoomed in on the screen" {
  set_time_limit(2m)
  play(() => {
    (staff, ann, id) = yard_with_bookcase()
    reserve_as_offered(ann, id, 2)
    tab = staff.open_tab("/counter/2")
    tab.click("Zoom in")
    wait(1s)
    tab.set_printing(true)
    expect tab.bounding_box(css(".diagram .wood")).width < tab.bounding_box(css(".diagram")).width
  })
}
