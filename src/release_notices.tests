import test_tabs { becomes_true, css, wait }
import server/scenarios
import ./account { joined }
import ./main { play }
import ./helpers/actions { releasing_offcut, reserve_as_offered }
import ./helpers/birch_jobs { yard_with_bookcase }
import ./helpers/mdf_jobs { reserved_shelf_job }

test "when staff release an offcut, its customer is told why" with scenarios, test_tabs {
  play(() => {
    (staff, ann, id) = yard_with_bookcase()
    reserve_as_offered(ann, id, 1)
    (tab, counter) = (ann.open_tab("/lists/{id}"), staff.open_tab("/counter/1"))
    counter.click("Release")
    counter.type("Reason to give them", "It was damaged.")
    counter.click("Release it")
    expect counter.address() == "/counter" and counter.count(css(".release-notice")) == 0

    told = "The yard has released offcut #1, so its pieces are back on your list. “It was damaged.”"
    expect becomes_true(5s, () => tab.is_visible(told)) and tab.texts(css(".needed")) == ["2", "3"]
    expect joined("bo").send(Server.release_notices.mine()).is_empty()
    wait(1s)
    tab.click("Dismiss the notice about #1")
    expect not tab.is_visible(told)
  })
}

test "a customer who releases their own offcut gets no notice" with scenarios {
  play(() => {
    (_, ann, id) = yard_with_bookcase()
    reserve_as_offered(ann, id, 1)
    ann.send(releasing_offcut(ann, 1))
    expect ann.send(Server.release_notices.mine()).is_empty()
  })
}

test "a reason that was typed for a removal isn't given for a release, whose notice then stays"
    with scenarios, test_tabs {
  play(() => {
    (staff, ann, id) = reserved_shelf_job()
    counter = staff.open_tab("/counter/1")
    counter.click("Release and remove")
    counter.type("Reason to give them", "Split")
    if each(true, false) { counter.click("Cancel") } else { counter.reload() }
    counter.click("Release")
    expect counter.value("Reason to give them") == ""
    counter.click("Release it")
    expect counter.is_visible("Offcut #1 is back on the board.")

    told = "The yard has released offcut #1, so its pieces are back on your list."
    tab = ann.open_tab("/lists/{id}/offcuts/1")
    expect tab.texts(css(".release-notice p")) == [told]
    tab.click("Reserve this offcut")
    expect tab.address() == "/reservations/1" and tab.is_visible(told)
    tab.click("Dismiss the notice about #1")
    expect not tab.is_visible(told)
  })
}
