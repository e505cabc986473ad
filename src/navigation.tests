// Other scenes open a screen by its address. These get there as a person does, by its link.
import test_tabs { BrowserTab, css }
import server/scenarios
import ./account { joined }
import ./main { play }
import ./reservations { reserve_as_offered, yard_with_bookcase }

with scenarios, test_tabs

test "Board, in the header, leads back to the board" {
  play(() => {
    tab = joined("ann").open_tab("/lists")
    tab.click("Board")
    expect tab.address() == "/" and tab.texts(css("h1")) == ["The board"]
    expect tab.texts(css("nav [aria-current=page]")) == ["Board"]
  })
}

test "every link has an address, and following them leads to each screen that's meant for you" {
  play(() => {
    (staff, ann, id) = yard_with_bookcase()
    reserve_as_offered(ann, id, 1)
    for_everyone: List<Text> = ["/", "/account", "/lists", "/reservations"]
    own: List<Text> = [
      "/lists/{id}",
      "/lists/{id}/offcuts/2",
      "/lists/{id}/plan",
      "/reservations/1",
    ]
    for_staff: List<Text> = ["/counter", "/counter/1", "/people", "/stock"]
    expect follow_links(ann.open_tab("/")) == (for_everyone + own).sorted()
    expect follow_links(staff.open_tab("/")) == (for_everyone + for_staff).sorted()
  })
}

// Opens every screen that links lead to from the board, and gives their addresses, sorted.
pub fn follow_links(tab: BrowserTab) -> List<Text> {
  var found: List<Text> = ["/"], opened = 0
  while opened < found.size {
    tab.visit(found[opened])
    opened += 1
    expect tab.count(css(".refusal")) == 0
    tab.click("Account")
    for links in ["main a", ".shell > header a"] {
      for label in tab.texts(css(links)) {
        address = tab.attribute(css(links, text: label), "href") else panic("it leads nowhere")
        if address.starts_with("/") and not found.has(address) { found.push(address) }
      }
    }
  }

  found.sorted()
}
