// Other scenes open a screen by its address. These get there as a person does, by its link.
import test_tabs { css }
import server/scenarios
import ./account { joined }
import ./main { play }

with scenarios, test_tabs

test "Board, in the header, leads back to the board" {
  play(() => {
    tab = joined("ann").open_tab("/lists")
    tab.click("Board")
    expect tab.address() == "/" and tab.texts(css("h1")) == ["The board"]
    expect tab.texts(css("nav [aria-current=page]")) == ["Board"]
  })
}
