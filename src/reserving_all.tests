// "Reserve all", by calling the server directly, as anyone could. plans_page.tests presses it.
import calls { ExportCall, Seen }
import server/scenarios { TestClient, kill, start }
import ../share/cutting_list { LineDetails }
import ../share/samples { mdf }
import ./account { joined }
import ./lists
import ./main { play }
import ./matches
import ./reserving
import ./stock
import ./helpers/actions {
  collecting, correct_offcut, new_list, releasing_offcut, reserve_as_offered, reserving_plan,
  set_blade,
}
import ./helpers/answers { free_numbers, held, outline, piece_names, planned, still_needed }
import ./helpers/birch_jobs { sides_and_back_job }
import ./helpers/mdf_jobs { hold_others, post_mdf, save_shelves, set_shelf_count, six_shelf_job }
import ./helpers/races { race }
import ./helpers/refusals { at_the_limit, plan_changed }

with scenarios

fn by_number(offcuts: [PlannedOffcut]) -> List<PlannedOffcut> {
  offcuts.sorted_by(offcut => offcut.number)
}

// Checks that the call is refused and changes nothing, and gives its message.
fn refusal(customer: TestClient, press: ExportCall<()>) -> Text {
  before = (held(customer), free_numbers(customer))
  customer.send(press) catch e {
    expect (held(customer), free_numbers(customer)) == before
    return "{e.message}"
  }

  panic("it was accepted")
}

test "a plan's offcuts are reserved as they were shown, despite a new rack or a better offcut" {
  play(() => {
    (staff, ann, id) = six_shelf_job()
    correct_offcut(staff, 2, note: "$5")
    seen = planned(ann, id)
    correct_offcut(staff, 1, rack: "B2")
    expect post_mdf(staff, 906, 803) == 5 and outline(ann, id)[1] == "#5 holds 6"

    ann.send(Server.reserving_all.reserve(id, seen))
    kill()
    start([])
    expect held(ann) == by_number(seen) and free_numbers(ann) == [5, 4]
    expect still_needed(ann, id) == 0
  })
}

test "pieces of the same size go to the same offcuts, whether reserved together or one by one" {
  play(() => {
    (staff, ann, _) = six_shelf_job()
    shelf = LineDetails { name: "Shelf", stock: mdf, length: 400, width: 300, quantity: 2 }
    door = LineDetails { ..shelf, name: "Door", length: 300, width: 400, quantity: 3 }
    id = new_list(ann, "Cupboard", [shelf, door, LineDetails { ..shelf, name: "Lid", quantity: 3 }])
    reserve_as_offered(ann, id, post_mdf(staff, 400, 300))
    seen = planned(ann, id)
    expect seen.map(offcut => piece_names(offcut.layout))
      == ["Shelf Door Door", "Door Lid", "Lid", "Lid"]

    if each(true, false) {
      ann.send(Server.reserving_all.reserve(id, seen))
    } else {
      for offcut in seen {
        ann.send(Server.reserving.reserve(id, offcut.number, Seen.of(offcut.layout), offcut.note))
      }
    }

    expect held(ann)[..4] == by_number(seen)
  })
}

test "a plan with a missing piece is accepted, and the next one is empty" {
  play(() => {
    (ann, id) = sides_and_back_job()
    ann.send(reserving_plan(ann, id))
    expect ann.send(Server.lists.one(id)).lines.map(own => own.needed) == [1, 0]
    expect outline(ann, id) == ["0%, 0 of 1 piece", "1 Side: No other offcut fits"]
  })
}

test "a plan may take the last places under the limit" {
  play(() => {
    (staff, ann, id) = six_shelf_job()
    hold_others(staff, ann, 8)
    ann.send(reserving_plan(ann, id))
    expect held(ann).size == 10
    expect outline(ann, id) == ["0%, 0 of 1 piece", "1 Shelf: Over your limit of 10 offcuts"]
  })
}

// Each change leaves the earlier ones in force, and its refusal outranks theirs.
test "a refusal is the first that applies to any of the plan's offcuts" {
  play(() => {
    ((staff, ann, id), bo) = (six_shelf_job(), joined("bo"))
    hold_others(staff, ann, 7)
    press = reserving_plan(ann, id)
    for number in [3, 2] { correct_offcut(staff, number, note: "$30") }
    expect refusal(ann, press)
      == "The note on offcut #2 has changed since you saw it. Please look again."

    hold_others(staff, ann, 1)
    expect refusal(ann, press) == at_the_limit and held(ann).size == 8

    set_shelf_count(ann, id, 5)
    expect refusal(ann, press) == plan_changed

    other_id = save_shelves(ann, 6)
    for number in [3, 2] { reserve_as_offered(ann, other_id, number) }
    expect refusal(ann, press) == "You've already reserved offcut #2."

    staff.send(Server.stock.remove(Seen.of(staff.send(Server.stock.list())[0])))
    expect refusal(ann, press) == "Sorry, offcut #1 is gone. Nothing was reserved."

    for number in [3, 2] { ann.send(releasing_offcut(ann, number)) }
    reserve_as_offered(bo, save_shelves(bo, 6), 3)
    expect refusal(ann, press) == "Sorry, offcuts #1 and #3 are gone. Nothing was reserved."

    reserve_as_offered(bo, save_shelves(bo, 6), 2)
    staff.send(collecting(staff, 2))
    expect refusal(ann, press) == "Sorry, offcuts #1, #2 and #3 are gone. Nothing was reserved."
  })
}

test "a plan is refused if the blade has changed, though its pieces would lie where they did" {
  play(() => {
    (staff, ann, id) = six_shelf_job()
    press = reserving_plan(ann, id, left_out: [1, 3])
    set_blade(staff, 2)
    expect refusal(ann, press) == plan_changed
  })
}

test "a plan made by hand can't be empty, repeat an offcut or have too many pieces" {
  play(() => {
    (_, ann, id) = six_shelf_job()
    ranked = ann.send(Server.matches.ranked(id, 1)).items
      .map(item => PlannedOffcut { number: item.number, note: item.note, layout: item.layout })
    for seen in [ranked[..0], [ranked[0], ranked[0]]] {
      expect refusal(ann, Server.reserving_all.reserve(id, seen))
        == "A plan has to have at least one offcut, and each only once."
    }

    expect ranked.sum(offcut => offcut.layout.placements.size) == 7
    expect refusal(ann, Server.reserving_all.reserve(id, ranked)) == plan_changed

    // No shelf is left for the fourth, so this really is its layout.
    bare = PlannedOffcut { ..ranked[3], layout: lay_out(ranked[3].layout.sheet, 3, []) }
    expect refusal(ann, Server.reserving_all.reserve(id, ranked[..3] + [bare])) == plan_changed
  })
}

test "neither another customer nor the staff can see or reserve a list's plan" {
  play(() => {
    (staff, ann, id) = six_shelf_job()
    outsider = if each(true, false) { staff } else { joined("bo") }
    expect planned(outsider, id) fails e and e.kind is :not_found
    expect refusal(outsider, reserving_plan(ann, id)).starts_with("You have no such list.")
  })
}

test "of two plans that share an offcut and arrive at once, one gets all and the other nothing" {
  set_time_limit(2m)
  play(() => {
    ((_, ann, id), bo) = (six_shelf_job(), joined("bo"))
    (customers, ids) = ([ann, copy bo], [id, save_shelves(bo, 6)])
    seen = [planned(customers[0], ids[0]), planned(bo, ids[1], left_out: [1, 2])]
    expect seen[1].map(offcut => offcut.number) == [3, 4]
    simulate(only: [], () => {
      replies = race([0, 1].map(i => (customers[i], Server.reserving_all.reserve(ids[i], seen[i]))))
      (winner, loser) = if replies[0].status() == 200 { (0, 1) } else { (1, 0) }
      expect held(customers[winner]) == by_number(seen[winner]) and held(customers[loser]) == []
      expect replies[loser].contains("Sorry, offcut #3 is gone. Nothing was reserved.")
    })
  })
}

test "two of a customer's plans that arrive at once don't take them past the limit" {
  set_time_limit(2m)
  play(() => {
    (staff, ann, id) = six_shelf_job()
    hold_others(staff, ann, 7)
    presses = [
      reserving_plan(ann, id, left_out: [1, 2]),
      reserving_plan(ann, save_shelves(ann, 6), left_out: [3, 4]),
    ]
    simulate(only: [], () => {
      replies = race(presses.map(press => (ann, press)))
      expect replies.count(reply => reply.contains(at_the_limit)) == 1 and held(ann).size == 9
    })
  })
}

test "all of a plan is saved or none, even if the server crashes or its disk fails" {
  set_time_limit(2m)
  play(() => {
    (_, ann, id) = six_shelf_job()
    (seen, same_call) = (planned(ann, id), ann.with_header("idempotency-key", "first"))
    press = Server.reserving_all.reserve(id, seen)
    reply = simulate(() => same_call.post_call(press))
    expect held(ann) == by_number(seen) or (held(ann) == [] and reply.end is not :status(200))

    same_call.send(press)
    expect held(ann) == by_number(seen)
  })
}
