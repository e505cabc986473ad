// Planning a list and reserving its plan, through the page.
import test_tabs { BrowserTab, css, wait }
import server/scenarios
import ./account { joined }
import ./main { play }
import ./helpers/actions {
  correct_offcut, marking_cut, releasing_offcut, reserve_as_offered, set_blade,
}
import ./helpers/answers { free_numbers, held, still_needed }
import ./helpers/birch_jobs { sides_and_back_job }
import ./helpers/mdf_jobs { hold_others, save_shelves, set_shelf_count, six_shelf_job }
import ./helpers/refusals { at_the_limit, plan_changed }
import ./helpers/screens { drawn_pieces }

with scenarios, test_tabs

fn total(tab: BrowserTab) -> List<Text> { tab.texts(css(".coverage p")) }

fn offcuts(tab: BrowserTab) -> List<Text> { tab.texts(css(".planned h3")) }

fn missing(tab: BrowserTab) -> List<Text> {
  tab.texts(css("tbody :is(.piece-name, .missing-count, .reason)"))
}

fn left_out(tab: BrowserTab) -> List<Text> { tab.texts(css(".left-out .tag")) }

fn refusal(tab: BrowserTab) -> List<Text> { tab.texts(css(".plan [role=alert]")) }

test "a customer plans their list, reserves it all, and is back on a list that needs nothing" {
  play(() => {
    (staff, ann, id) = six_shelf_job()
    correct_offcut(staff, 1, note: "$12")
    tab = ann.open_tab("/lists/{id}")
    tab.click("Plan the whole list")
    expect total(tab) == ["100% of what you need", "6 of 6 pieces"] and missing(tab) == []
    expect offcuts(tab) == ["Offcut #3", "Offcut #1", "Offcut #2"]
    expect tab.texts(css(".planned :is(hgroup p, .note, .holds)")) == [
      "906 × 400 mm · 18 mm MDF", "3 × Shelf",
      "603 × 400 mm · 18 mm MDF", "$12", "2 × Shelf",
      "400 × 300 mm · 18 mm MDF", "1 × Shelf",
    ]
    drawn = [2, 3, 1].map(place => drawn_pieces(tab, ".planned:nth-child({place})"))
    expect drawn[0] == ["0,0 300×400", "303,0 300×400"] and free_numbers(ann) == [4, 3, 2, 1]

    tab.click("Reserve all")
    expect tab.address() == "/lists/{id}" and tab.texts(css(".needed")) == ["All 6 found"]
    expect not tab.is_visible("Plan the whole list")
    for i, pieces in drawn {
      tab.visit("/reservations/{i + 1}")
      expect drawn_pieces(tab, ".diagram") == pieces
    }
  })
}

test "a missing piece is described, and an empty plan says so and has nothing to reserve" {
  play(() => {
    (ann, id) = sides_and_back_job()
    tab = ann.open_tab("/lists/{id}/plan")
    expect total(tab) == ["66% of what you need", "2 of 3 pieces"]
    expect missing(tab) == ["Side", "1", "No other offcut fits"]
    expect tab.texts(css("tbody :is(small, .piece-size)"))
      == ["18 mm Birch plywood", "700 × 300", "Grain along 700"]

    tab.click("Reserve all")
    tab.click("Plan the whole list")
    expect total(tab) == ["0% of what you need", "0 of 1 piece"] and offcuts(tab) == []
    expect missing(tab) == ["Side", "1", "No other offcut fits"]
    expect tab.is_visible("This plan is empty, so there's nothing to reserve.")
      and not tab.is_visible("Reserve all")
  })
}

test "an open plan stays as it is until it's refused, and the reason stays beside the new one" {
  play(() => {
    ((_, ann, id), bo) = (six_shelf_job(), joined("bo"))
    (tab, other_id) = (ann.open_tab("/lists/{id}/plan"), save_shelves(bo, 6))
    for number in [3, 1] { reserve_as_offered(bo, other_id, number) }
    tab.hide()
    tab.show()
    wait(1m)
    expect offcuts(tab) == ["Offcut #3", "Offcut #1", "Offcut #2"]

    tab.click("Reserve all")
    wait(1m)
    expect refusal(tab) == ["Sorry, offcuts #1 and #3 are gone. Nothing was reserved."]
    expect free_numbers(ann) == [4, 2] and still_needed(ann, id) == 6
    expect offcuts(tab) == ["Offcut #2", "Offcut #4"] and total(tab)[0] == "33% of what you need"
    expect missing(tab) == ["Shelf", "4", "No other offcut fits"]
  })
}

test "changed notes are shown after a refusal, and a second press agrees to them" {
  play(() => {
    (staff, ann, id) = six_shelf_job()
    tab = ann.open_tab("/lists/{id}/plan")
    for number in [3, 2] { correct_offcut(staff, number, note: "$30") }
    wait(5s)
    expect tab.texts(css(".note")) == []
    tab.double_click("Reserve all")
    expect refusal(tab)
      == ["The note on offcut #2 has changed since you saw it. Please look again."]
    expect held(ann) == [] and tab.texts(css(".note")) == ["$30", "$30"]

    wait(1s)
    tab.click("Reserve all")
    expect held(ann).map(offcut => offcut.note) == ["", "$30", "$30"]
  })
}

test "a wider blade or a shorter list gets a refusal, and then a new plan" {
  play(() => {
    (staff, ann, id) = six_shelf_job()
    (tab, is_blade) = (ann.open_tab("/lists/{id}/plan"), each(true, false))
    if is_blade { set_blade(staff, 4) } else { set_shelf_count(ann, id, 5) }

    wait(5s)
    expect total(tab)[1] == "6 of 6 pieces"
    tab.click("Reserve all")
    expect refusal(tab) == [plan_changed]
    if is_blade {
      expect offcuts(tab) == ["Offcut #3", "Offcut #2", "Offcut #4", "Offcut #1"]
      expect tab.texts(css(".holds")) == ["2 × Shelf", "1 × Shelf", "1 × Shelf", "1 × Shelf"]
      expect total(tab)[0] == "83% of what you need" and missing(tab)[1] == "1"
    } else {
      expect offcuts(tab) == ["Offcut #3", "Offcut #1"]
    }
  })
}

test "someone who has since reserved an eighth offcut is told of the limit, and not of a note" {
  play(() => {
    (staff, ann, id) = six_shelf_job()
    hold_others(staff, ann, 7)
    tab = ann.open_tab("/lists/{id}/plan")
    hold_others(staff, ann, 1)
    correct_offcut(staff, 2, note: "$30")
    tab.click("Reserve all")
    expect refusal(tab) == [at_the_limit]
    expect held(ann).size == 8 and missing(tab) == ["Shelf", "1", "Over your limit of 10 offcuts"]
  })
}

test "a plan is reserved once, and its reservations then go their own ways" {
  play(() => {
    (staff, ann, id) = six_shelf_job()
    (first, second) = (ann.open_tab("/lists/{id}/plan"), ann.open_tab("/lists/{id}/plan"))
    first.set_network(each(:ok, :lost_request(1), :lost_reply(1), :repeat(5s)))
    first.click("Reserve all")
    wait(45s)
    expect first.address() == "/lists/{id}"
    second.click("Reserve all")
    expect refusal(second) == ["You've already reserved offcut #1."] and total(second) == []
    expect second.is_visible("This list needs no more pieces, so there's nothing to reserve.")
    expect staff.open_tab("/counter").texts(css("tbody .row-link")) == ["ann", "ann", "ann"]

    staff.send(marking_cut(staff, 3))
    expect staff.open_tab("/stock").texts(css("tbody td:nth-child(7)"))
      == ["Free", "Cut", "Reserved", "Reserved"]
    ann.send(releasing_offcut(ann, 1))
    expect held(ann).map(offcut => offcut.number) == [2, 3] and still_needed(ann, id) == 2
  })
}

test "leaving an offcut out or putting it back gives a new plan, and that's what is reserved" {
  play(() => {
    (_, ann, id) = six_shelf_job()
    tab = ann.open_tab("/lists/{id}/plan")
    tab.click("Leave out #3")
    expect offcuts(tab) == ["Offcut #1", "Offcut #2", "Offcut #4"]
      and left_out(tab) == ["Offcut #3"]
    expect total(tab) == ["66% of what you need", "4 of 6 pieces"]
    expect missing(tab) == ["Shelf", "2", "Fits an offcut that you left out"]

    tab.click("Leave out #2")
    expect left_out(tab) == ["Offcut #3", "Offcut #2"]
    tab.click("Put back #3")
    expect offcuts(tab) == ["Offcut #3", "Offcut #1", "Offcut #4"]
      and left_out(tab) == ["Offcut #2"]
    expect total(tab)[0] == "100% of what you need"
    tab.click("Reserve all")
    expect held(ann).map(offcut => offcut.number) == [1, 3, 4] and free_numbers(ann) == [2]
  })
}

test "a plan that's worked out afresh is a new one, and is reserved at once on its new note" {
  play(() => {
    (staff, ann, id) = six_shelf_job()
    correct_offcut(staff, 1, note: "$24")
    tab = ann.open_tab("/lists/{id}/plan")
    correct_offcut(staff, 1, note: "$240")
    wait(5s)
    expect offcuts(tab) == ["Offcut #3", "Offcut #1", "Offcut #2"]
    expect tab.texts(css(".note")) == ["$24"]

    tab.click("Leave out #2")
    expect offcuts(tab) == ["Offcut #3", "Offcut #1", "Offcut #4"]
    expect tab.texts(css(".note")) == ["$240"]
    tab.click("Reserve all")
    expect tab.is_visible("Reserved 3 offcuts.")
    expect held(ann).map(offcut => offcut.note) == ["$240", "", ""]
  })
}

test "what was left out stays out after a refusal, and can be put back into an empty plan" {
  play(() => {
    ((_, ann, id), bo) = (six_shelf_job(), joined("bo"))
    (tab, other_id) = (ann.open_tab("/lists/{id}/plan"), save_shelves(bo, 6))
    for number in [1, 2] { tab.click("Leave out #{number}") }
    for number in [2, 3, 4] { reserve_as_offered(bo, other_id, number) }
    tab.click("Reserve all")
    expect refusal(tab) == ["Sorry, offcuts #3 and #4 are gone. Nothing was reserved."]
    expect offcuts(tab) == [] and left_out(tab) == ["Offcut #1", "Offcut #2"]

    tab.click("Put back #1")
    expect offcuts(tab) == ["Offcut #1"] and refusal(tab) == []
    expect missing(tab) == ["Shelf", "4", "No other offcut fits"]
  })
}

test "the old plan can't be reserved while a new one is on its way, and stays if that never comes" {
  play(() => {
    (_, ann, id) = six_shelf_job()
    tab = ann.open_tab("/lists/{id}/plan")
    tab.set_network(:late_request(1s), only: "/_calls/plans/for_list")
    tab.click("Leave out #3")
    expect tab.is_disabled("Reserve all") and tab.is_disabled("Leave out #1")
    wait(5s)

    tab.set_network(:offline)
    tab.click("Put back #3")
    wait(1m)
    expect offcuts(tab) == ["Offcut #1", "Offcut #2", "Offcut #4"]
      and left_out(tab) == ["Offcut #3"]
    expect tab.is_enabled("Put back #3")
  })
}

test "a plan that couldn't be fetched can be asked for again" {
  play(() => {
    (_, ann, id) = six_shelf_job()
    tab = ann.open_tab("/lists/{id}")
    tab.set_network(:lost_request(99), only: "/_calls/plans/for_list")
    tab.click("Plan the whole list")
    expect tab.is_visible("Working out your plan…")
    wait(1m)
    tab.set_network(:ok)
    tab.click("Work out the plan")
    expect offcuts(tab).size == 3
  })
}

test "the address of someone else's plan shows nothing of it" {
  play(() => {
    (staff, _, id) = six_shelf_job()
    tab = (if each(true, false) { staff } else { joined("bo") }).open_tab("/lists/{id}/plan")
    expect tab.texts(css("h1")) == ["You have no such list. It may have been deleted."]
  })
}
