// "Release all", through the page.
import calls { Edit }
import test_tabs { BrowserTab, becomes_true, css, wait }
import server/scenarios { kill, start }
import ./account { joined }
import ./counter
import ./lists
import ./main { play }
import ./release_notices
import ./helpers/actions {
  collecting, correct_offcut, marking_cut, releasing_list, releasing_offcut, removing,
  reserve_as_offered, set_blade,
}
import ./helpers/answers { free_numbers, held_numbers, still_needed }
import ./helpers/mdf_jobs {
  mdf_list, post_mdf, reserved_six_shelf_job, save_shelves, set_shelf_count, shelf_job,
  six_shelf_job,
}
import ./helpers/refusals { offcuts_changed }

with scenarios, test_tabs

fn question(tab: BrowserTab) -> List<Text> { tab.texts(css("dialog h2")) }

fn tiles(tab: BrowserTab) -> List<Text> { tab.texts(css(".ticket :is(h3, .badge)")) }

test "a customer is asked first, and then all of the list's offcuts are back on the board" {
  play(() => {
    ((staff, ann, id), bo) = (six_shelf_job(), joined("bo"))
    tab = ann.open_tab("/lists/{id}")
    expect not tab.is_visible("Release all")
    tab.click("Plan the whole list")
    tab.click("Reserve all")
    tab.click("Release all")
    expect question(tab) == ["Release offcuts #1, #2 and #3?"]
    tab.click("Cancel")
    expect held_numbers(ann) == [1, 2, 3]

    tab.click("Release all")
    tab.click("Release them")
    expect tab.is_visible("Released 3 offcuts.") and tab.address() == "/lists/{id}"
    expect not tab.is_visible("Release all") and tiles(tab) == []
    if each(false, true) {
      kill()
      start([])
    }

    expect still_needed(ann, id) == 6 and ann.send(Server.release_notices.mine()).is_empty()
    expect free_numbers(ann) == [4, 3, 2, 1] and staff.send(Server.counter.waiting()).is_empty()
    reserve_as_offered(bo, save_shelves(bo, 6), 3)
  })
}

test "an offcut that's reserved for another list stays, until that list's is released" {
  play(() => {
    (_, ann, id) = reserved_six_shelf_job()
    other_id = mdf_list(ann, 400, 300, 1)
    reserve_as_offered(ann, other_id, 4)
    tab = ann.open_tab("/lists/{id}")
    tab.click("Release all")
    tab.click("Release them")
    expect free_numbers(ann) == [3, 2, 1] and held_numbers(ann) == [4]
    expect still_needed(ann, other_id) == 0

    tab.visit("/lists/{other_id}")
    tab.click("Release all")
    expect question(tab) == ["Release offcut #4?"]
    tab.click("Release it")
    expect tab.is_visible("Released 1 offcut.") and held_numbers(ann) == []
  })
}

test "an offcut that's been collected or cut stays, and leaves no button" {
  play(() => {
    (staff, ann, id) = reserved_six_shelf_job()
    tab = ann.open_tab("/lists/{id}")
    is_cut = each(false, true)
    staff.send(if is_cut { marking_cut(staff, 3) } else { collecting(staff, 3) })
    wait(5s)
    tab.click("Release all")
    expect question(tab) == ["Release offcuts #1 and #2?"]
    expect tab.has_text(css("dialog"), "You keep offcut #3, which has already been cut.") == is_cut

    tab.click("Release them")
    expect tab.is_visible("Released 2 offcuts.") and not tab.is_visible("Release all")
    expect tiles(tab) == ["Offcut #3", if is_cut { "Cut" } else { "Collected" }]
    expect still_needed(ann, id) == 3 and free_numbers(ann) == [4, 2, 1]
  })
}

test "the question is worded for several offcuts, or for the one that's left to release" {
  play(() => {
    (staff, ann, id) = shelf_job(note: "$24")
    _ = post_mdf(staff, 400, 300)
    set_shelf_count(ann, id, 3)
    for number in 1..=2 { reserve_as_offered(ann, id, number) }
    tab = ann.open_tab("/lists/{id}")
    tab.click("Release all")
    expect tab.texts(css("dialog :is(h2, p)")) == [
      "Release offcuts #1 and #2?",
      "Their pieces go back on your list, and anyone can then reserve these offcuts.",
    ]

    tab.click("Cancel")
    staff.send(marking_cut(staff, 1))
    wait(5s)
    tab.click("Release all")
    expect tab.texts(css("dialog :is(h2, p)")) == [
      "Release offcut #2?",
      "Its pieces go back on your list, and anyone can then reserve it. You keep offcut #1, which has already been cut.",
    ]
  })
}

type Change =
  | reserved_another
  | released
  | collected
  | reserved_again
  | cut
  | came_and_went
  | came_and_was_removed
  | came_and_was_collected
  | all_released

test "nothing is released if the list's offcuts have changed since the question appeared" {
  set_time_limit(2m)
  play(() => {
    (staff, ann, id) = six_shelf_job()
    for number in [3, 1] { reserve_as_offered(ann, id, number) }
    tab = ann.open_tab("/lists/{id}")
    tab.click("Release all")

    // The page may or may not hear of the change before Ann agrees.
    if each(false, true) { tab.set_network(:offline) }
    change = Change.all[each(0..Change.all.size)]
    if change is :came_and_went | :came_and_was_removed | :came_and_was_collected {
      reserve_as_offered(ann, id, 2)
    }

    match change {
      :reserved_another => reserve_as_offered(ann, id, 2)
      :released => staff.send(releasing_offcut(staff, 1))
      :collected => staff.send(collecting(staff, 1))
      :reserved_again => {
        ann.send(releasing_offcut(ann, 1))
        reserve_as_offered(ann, id, 1)
      }
      :cut => staff.send(marking_cut(staff, 1))
      :came_and_went => ann.send(releasing_offcut(ann, 2))
      :came_and_was_removed => staff.send(removing(staff, 2))
      :came_and_was_collected => staff.send(collecting(staff, 2))
      :all_released => ann.send(releasing_list(ann, id))
    }

    kept = held_numbers(ann)
    wait(5s)
    tab.set_network(:ok)
    expect question(tab) == ["Release offcuts #1 and #3?"]
    tab.click("Release them")
    expect tab.is_visible(offcuts_changed) and held_numbers(ann) == kept

    if change is :all_released { return }
    wait(5s)
    tab.click("Release all")
    tab.click(if change is :released | :collected | :cut { "Release it" } else { "Release them" })
    expect free_numbers(ann).has(3)
  })
}

test "a cut offcut isn't named, but the question is out of date once that's collected or removed" {
  play(() => {
    (staff, ann, id) = reserved_six_shelf_job()
    for number in [3, 2] { staff.send(marking_cut(staff, number)) }
    tab = ann.open_tab("/lists/{id}")
    tab.click("Release all")
    expect question(tab) == ["Release offcut #1?"]
    expect tab.has_text(css("dialog"), "You keep offcuts #2 and #3, which have already been cut.")

    staff.send(if each(true, false) { collecting(staff, 3) } else { removing(staff, 3) })
    tab.click("Release it")
    expect tab.is_visible(offcuts_changed) and free_numbers(ann) == [4]
  })
}

test "a new note, rack, blade, name or quantity stops nothing, and nor does another list" {
  play(() => {
    (staff, ann, id) = reserved_six_shelf_job()
    tab = ann.open_tab("/lists/{id}")
    tab.click("Release all")
    correct_offcut(staff, 1, note: "$12")
    correct_offcut(staff, 2, rack: "B2")
    set_blade(staff, 4)
    _ = ann.send(Server.lists.rename(id, Edit.of("Shelves", "Pantry")))
    set_shelf_count(ann, id, 7)
    other_id = mdf_list(ann, 400, 300, 1)
    reserve_as_offered(ann, other_id, 4)
    ann.send(releasing_offcut(ann, 4))
    reserve_as_offered(ann, other_id, 4)
    if each(false, true) { wait(5s) }

    tab.click("Release them")
    expect tab.is_visible("Released 3 offcuts.") and still_needed(ann, id) == 7
    expect free_numbers(ann) == [3, 2, 1] and held_numbers(ann) == [4]
  })
}

test "if the reply is lost, the customer is still told that the offcuts were released" {
  play(() => {
    (_, ann, id) = reserved_six_shelf_job()
    tab = ann.open_tab("/lists/{id}")
    tab.click("Release all")
    tab.set_network(:lost_reply(1))
    tab.click("Release them")
    expect becomes_true(30s, () => tab.is_visible("Released 3 offcuts."))
    expect not tab.is_visible(offcuts_changed) and held_numbers(ann) == []
  })
}
