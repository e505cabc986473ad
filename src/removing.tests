// Staff release a reservation and remove its offcut, in one step.
import test_tabs
import server/scenarios { kill, start }
import ./account { joined }
import ./main { play }
import ./release_notices
import ./stock
import ./helpers/actions {
  collecting, marking_cut, releasing_offcut, removing, reserve_as_offered, reserving_offcut,
}
import ./helpers/answers { free_numbers, still_needed }
import ./helpers/mdf_jobs { post_mdf, save_shelves, shelf_job }
import ./helpers/races { race }

with scenarios, test_tabs

test "the pieces go back, the customer is told why, and the offcut leaves the yard, cut or not" {
  play(() => {
    (staff, ann, id) = shelf_job()
    reserve_as_offered(ann, id, 1)
    if each(true, false) { staff.send(marking_cut(staff, 1)) }
    kill()
    start([])
    counter = staff.open_tab("/counter/1")
    counter.click("Release and remove")
    counter.type("Reason to give them", "Split")
    expect still_needed(ann, id) == 0
    counter.click("Release and remove it")
    expect counter.address() == "/counter"
      and counter.is_visible("Nothing is waiting to be collected.")

    told = "The yard has released offcut #1, so its pieces are back on your list. “Split”"
    expect ann.open_tab("/").is_visible(told) and still_needed(ann, id) == 2
    expect free_numbers(ann) == [] and staff.send(Server.stock.list()).is_empty()
    expect post_mdf(staff, 603, 400) == 2
  })
}

test "only staff remove a reserved offcut, and only for the reservation that they saw" {
  play(() => {
    ((staff, ann, id), bo) = (shelf_job(), joined("bo"))
    reserve_as_offered(ann, id, 1)
    late = removing(staff, 1)
    expect ann.send(late) fails e and e.kind is :forbidden

    ann.send(releasing_offcut(ann, 1))
    expect staff.send(late) fails e and e.kind is :not_found
    reserve_as_offered(bo, save_shelves(bo, 2), 1)
    expect staff.send(late) fails e and e.code == "changed_elsewhere"
    bo.send(releasing_offcut(bo, 1))
    expect free_numbers(bo) == [1] and bo.send(Server.release_notices.mine()).is_empty()
  })
}

test "a collected offcut can't be marked as cut, or released and removed" {
  play(() => {
    (staff, ann, id) = shelf_job()
    reserve_as_offered(ann, id, 1)
    staff.send(collecting(staff, 1))
    for press in [marking_cut(staff, 1), removing(staff, 1)] {
      expect staff.send(press) fails e and e.message == "Offcut #1 has already been collected."
    }

    expect still_needed(ann, id) == 0
  })
}

test "nobody can reserve an offcut before, while or after it's released and removed" {
  play(() => {
    ((staff, ann, id), bo) = (shelf_job(), joined("bo"))
    (press, gone) = (reserving_offcut(bo, save_shelves(bo, 2), 1), "Sorry, offcut #1 is gone.")
    reserve_as_offered(ann, id, 1)
    expect bo.post_call(press).contains(gone)

    presses = [(copy staff, removing(staff, 1, reason: "Damaged")), (copy bo, copy press)]
    simulate(only: [], () => {
      replies = race(presses)
      expect replies[0].status() == 200 and replies[1].contains(gone)
    })

    expect bo.post_call(press).contains(gone)
    expect ann.send(Server.release_notices.mine()).map(notice => notice.reason) == ["Damaged"]
  })
}
