// "Release all", by calling the server directly, as anyone could.
import server/scenarios { TestClient, kill, start }
import ./account { joined }
import ./holdings { Holding }
import ./main { play }
import ./release_notices
import ./stock
import ./helpers/actions {
  collecting, marking_cut, releasing_list, releasing_offcut, removing, reserve_as_offered,
  reserving_plan,
}
import ./helpers/answers { free_numbers, held, held_numbers, holdings_of, outline, still_needed }
import ./helpers/mdf_jobs { hold_others, mdf_list, reserved_six_shelf_job, six_shelf_job }
import ./helpers/races { wins_race }
import ./helpers/refusals { offcuts_changed }

with scenarios

fn stages(customer: TestClient, list_id: Str) -> List<Text> {
  holdings_of(customer, list_id).offcuts.map(offcut => "#{offcut.number} {offcut.stage.label()}")
}

test "a list's holdings are its own offcuts, each at its stage, and only its owner sees them" {
  play(() => {
    (staff, ann, id) = reserved_six_shelf_job()
    reserve_as_offered(ann, mdf_list(ann, 400, 300, 1), 4)
    for number in [1, 3] { staff.send(marking_cut(staff, number)) }
    staff.send(collecting(staff, 3))
    expect stages(ann, id) == ["#1 Cut", "#2 Reserved", "#3 Collected"]
    for outsider in [staff, joined("bo")] {
      expect stages(outsider, id) fails e and e.kind is :not_found
    }
  })
}

test "each kind of release is counted, on just the list that the offcut left" {
  play(() => {
    (staff, ann, id) = reserved_six_shelf_job()
    other_id = mdf_list(ann, 400, 300, 1)
    ann.send(releasing_offcut(ann, 1))
    staff.send(releasing_offcut(staff, 2))
    staff.send(removing(staff, 3))
    kill()
    start([])
    expect holdings_of(ann, id).release_count == 3
    expect holdings_of(ann, other_id).release_count == 0
  })
}

test "released offcuts stop counting toward the limit, and can be planned and reserved again" {
  play(() => {
    (staff, ann, id) = six_shelf_job()
    hold_others(staff, ann, 7)
    ann.send(reserving_plan(ann, id))
    expect held(ann).size == 10

    ann.send(releasing_list(ann, id))
    expect held_numbers(ann) == [5, 6, 7, 8, 9, 10, 11]
    expect outline(ann, id)[1..] == ["#3 holds 3", "#1 holds 2", "#2 holds 1"]
    ann.send(reserving_plan(ann, id))
    expect held(ann).size == 10
  })
}

test "staff get no notice when they release all of a list of their own" {
  play(() => {
    (staff, _, _) = reserved_six_shelf_job()
    id = mdf_list(staff, 400, 300, 1)
    reserve_as_offered(staff, id, 4)
    staff.send(releasing_list(staff, id))
    expect free_numbers(staff) == [4] and staff.send(Server.release_notices.mine()).is_empty()
  })
}

test "neither another customer nor the staff can release all of a list" {
  play(() => {
    (staff, ann, id) = reserved_six_shelf_job()
    outsider = if each(true, false) { staff } else { joined("bo") }
    seen = holdings_of(ann, id)
    expect outsider.send(Server.releasing_all.release(Seen.of(seen))) fails e
      and e.message.starts_with("You have no such list.")

    disguised = Holdings { ..seen, list_id: mdf_list(outsider, 400, 300, 6) }
    expect outsider.send(Server.releasing_all.release(Seen.of(disguised))) fails e
      and e.message == offcuts_changed
    expect held_numbers(ann) == [1, 2, 3] and still_needed(ann, id) == 0
  })
}

test "a request made by hand can't release a cut or collected offcut, or leave one out" {
  play(() => {
    (staff, ann, id) = reserved_six_shelf_job()
    staff.send(if each(true, false) { marking_cut(staff, 3) } else { collecting(staff, 3) })
    seen = holdings_of(ann, id)
    all_reserved = seen.offcuts.map(offcut => Holding { ..offcut, stage: :reserved })
    for offcuts in [all_reserved, seen.offcuts[1..], seen.offcuts + seen.offcuts] {
      forged = Server.releasing_all.release(Seen.of(Holdings { ..seen, offcuts }))
      expect ann.send(forged) fails e and e.message == offcuts_changed
    }

    expect held_numbers(ann) == [1, 2, 3]
    ann.send(releasing_list(ann, id))
    expect ann.send(releasing_list(ann, id)) fails e
      and e.message == "This list has no offcuts to release."
    expect held_numbers(ann) == [3] and free_numbers(ann) == [4, 2, 1]
  })
}

test "if Release all and Release and remove come at once, just one of them happens" {
  set_time_limit(2m)
  play(() => {
    (staff, ann, id) = reserved_six_shelf_job()
    by_ann = (copy ann, releasing_list(ann, id))
    by_staff = (copy staff, removing(staff, 3))
    simulate(only: [], () => {
      if wins_race(by_ann, by_staff) {
        expect free_numbers(ann) == [4, 3, 2, 1] and still_needed(ann, id) == 6
      } else {
        expect staff.send(Server.stock.list()).map(item => item.number) == [1, 2, 4]
        expect held_numbers(ann) == [1, 2] and still_needed(ann, id) == 3
      }
    })
  })
}

test "if Release all and a cut mark come at once, just one of them happens" {
  set_time_limit(2m)
  play(() => {
    (staff, ann, id) = reserved_six_shelf_job()
    by_ann = (copy ann, releasing_list(ann, id))
    by_staff = (copy staff, marking_cut(staff, 3))
    simulate(only: [], () => {
      if wins_race(by_ann, by_staff) {
        expect free_numbers(ann) == [4, 3, 2, 1]
      } else {
        expect stages(ann, id) == ["#1 Reserved", "#2 Reserved", "#3 Cut"]
      }
    })
  })
}

test "all of a list is released or none, even if the server crashes or its disk fails" {
  set_time_limit(2m)
  play(() => {
    (_, ann, id) = reserved_six_shelf_job()
    (press, same_call) = (releasing_list(ann, id), ann.with_header("idempotency-key", "first"))
    reply = simulate(() => same_call.post_call(press))
    expect (held_numbers(ann) == [] and still_needed(ann, id) == 6)
      or (held_numbers(ann) == [1, 2, 3] and reply.end is not :status(200))

    same_call.send(press)
    expect free_numbers(ann) == [4, 3, 2, 1] and still_needed(ann, id) == 6
  })
}
