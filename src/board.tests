import test_tabs { becomes_true, css }
import server/scenarios
import ../share/samples { mdf }
import ./account { joined, signed_in }
import ./main { play }
import ./stock { OffcutDetails }
import ./helpers/birch_jobs { post_birch }

test "the board shows each offcut as soon as it's posted, newest first" with scenarios, test_tabs {
  play(() => {
    (staff, tab) = (signed_in("admin"), joined("ann").open_tab("/"))
    expect tab.has_text(css(".empty"), "No offcuts are free just now.")

    _ = post_birch(staff, 1200, 600)
    sheet = Sheet { stock: mdf, length: 450, width: 800, grain: none }
    _ = staff.send(Server.stock.post(OffcutDetails {
      sheet,
      rack: "B2",
      note: "One corner is chipped",
    }))

    expect becomes_true(5s, () => tab.texts(css(".tag")) == ["#2", "#1"])
    expect tab.texts(css(".about h2")) == ["450 × 800 mm", "1200 × 600 mm"]
    expect tab.texts(css(".stock")) == ["18 mm MDF", "18 mm Birch plywood"]
    expect tab.texts(css(".about .with-icon")) == ["No grain", "Grain along the length"]
    expect tab.texts(css(".note")) == ["One corner is chipped"]
    expect tab.attribute(css("li:first-child .wood"), "width") == "450"
    expect tab.attribute(css("li:first-child .wood"), "height") == "800"
  })
}

test "the board has pages, and can be narrowed to one material" with scenarios, test_tabs {
  play(() => {
    staff = signed_in("admin")
    for _ in 1..=13 { _ = post_birch(staff, 1200, 600) }
    sheet = Sheet { stock: mdf, length: 450, width: 800, grain: none }
    _ = staff.send(Server.stock.post(OffcutDetails { sheet }))

    tab = joined("ann").open_tab("/")
    expect tab.texts(css(".chips button")) == ["All (14)", "Birch plywood (13)", "MDF (1)"]
    expect tab.count(css(".tag")) == 12
    tab.click("Next")
    expect tab.texts(css(".tag")) == ["#2", "#1"] and tab.is_disabled("Next")
    tab.click("MDF (1)")
    expect tab.texts(css(".tag")) == ["#14"]
    tab.visit("/?material=birch_plywood&page=99")
    expect tab.texts(css(".tag")) == ["#1"] and tab.is_visible("Page 2 of 2")
  })
}
