// Other scenes open a screen by its address. These get there as a person does, by its link.
import test_tabs { css }
import server/scenarios
import ./account { joined }
import ./main { play }
import ./helpers/actions { reserve_as_offered }
import ./helpers/birch_jobs { yard_with_bookcase }
import ./helpers/screens { follow_links }

with scenarios, test_tabs

test "Board, in the header, leads back to the board" {
  play(() => {
    tab = joined("ann").open_tab("/lists")
    tab.click("Board")
    expect tab.address() == "/" and tab.texts(css("h1")) == ["The board"]
    expect tab.texts(css("nav [aria-current=page]")) == ["Board"]
  })
}

test "every link has an address, and following them leads to each screen that's meant for you" {
  play(() => {
    (staff, ann, id) = yard_with_bookcase()
    reserve_as_offered(ann, id, 1)
    for_everyone: List<Text> = ["/", "/account", "/lists", "/reservations"]
    own: List<Text> = [
      "/lists/{id}",
      "/lists/{id}/offcuts/2",
      "/lists/{id}/plan",
      "/reservations/1",
    ]
    for_staff: List<Text> = ["/counter", "/counter/1", "/people", "/stock"]
    expect follow_links(ann.open_tab("/")) == (for_everyone + own).sorted()
    expect follow_links(staff.open_tab("/")) == (for_everyone + for_staff).sorted()
  })
}
