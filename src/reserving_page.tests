// Reserving and releasing through the page.
import test_tabs { becomes_true, css, wait }
import server/scenarios
import ./account { joined }
import ./main { play }
import ./helpers/birch_jobs { save_bookcase, yard_with_bookcase }
import ./helpers/screens { drawn_pieces }

with scenarios, test_tabs

test "a customer reserves an offcut, sees what's left to find, and releases it" {
  play(() => {
    (_, ann, id) = yard_with_bookcase()
    tab = ann.open_tab("/lists/{id}/offcuts/1")
    tab.click("Reserve this offcut")
    expect tab.address() == "/reservations/1"
    expect drawn_pieces(tab, ".diagram") == ["0,0 800×300", "803,0 450×250"]
    expect tab.texts(css(".facts dd"))[..2] == ["ann", "2"]

    tab.click("Bookcase")
    expect tab.texts(css(".needed")) == ["1 of 2", "2 of 3"]
    expect tab.texts(css(".holds")) == ["2 pieces of Bookcase"]
    expect tab.texts(css(".matches .tag")) == ["#2"]
    expect tab.texts(css(".coverage p")) == ["100% of what you need", "3 of 3 pieces"]
    tab.visit("/lists")
    expect tab.is_visible("2 of 5 pieces found")

    tab.click("Reserved")
    tab.click("Offcut #1")
    tab.click("Release")
    tab.click("Release it")
    expect tab.address() == "/lists/{id}" and tab.texts(css(".needed")) == ["2", "3"]
    expect tab.texts(css(".matches .tag")) == ["#2", "#1"] and tab.count(css(".ticket")) == 0
  })
}

test "of two customers who both press Reserve, the slower is told that it's gone" {
  play(() => {
    ((_, ann, id), bo) = (yard_with_bookcase(), joined("bo"))
    slow = ann.open_tab("/lists/{id}/offcuts/1")
    quick = bo.open_tab("/lists/{save_bookcase(bo)}/offcuts/1")
    slow.set_network(:late_request(2s))
    slow.click("Reserve this offcut")
    quick.click("Reserve this offcut")
    expect quick.address() == "/reservations/1"
    expect becomes_true(
      10s,
      () => slow.is_visible("Sorry, offcut #1 is gone. Nothing was reserved."),
    )
    expect slow.address() == "/lists/{id}/offcuts/1" and not slow.is_visible("Reserve this offcut")
  })
}

test "a customer whose reply is lost isn't told that their own offcut is gone" {
  play(() => {
    (_, ann, id) = yard_with_bookcase()
    tab = ann.open_tab("/lists/{id}/offcuts/1")
    tab.set_network(each(:lost_request(1), :lost_reply(1), :repeat(5s)))
    tab.click("Reserve this offcut")
    wait(45s)
    expect tab.address() == "/reservations/1" and not tab.screen().contains("gone")
  })
}
