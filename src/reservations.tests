// These call the server directly, as anyone could.
import calls { Edit, ExportCall }
import server/scenarios { TestClient, kill, start }
import server/two_worlds
import ../share/samples { birch_sheet }
import ../share/sheet
import ./account { joined, signed_in }
import ./lists
import ./main { play }
import ./pieces
import ./stock { OffcutDetails }
import ./helpers/actions { releasing, reserve_as_offered, reserving, set_blade }
import ./helpers/answers { free_numbers, on_offer }
import ./helpers/birch_jobs { birch_line, post_birch, save_bookcase, yard_with_bookcase }
import ./helpers/prying { do_own_business, pry_into_list, pry_into_offcut }
import ./helpers/races { race, wins_race }

fn offered(customer: TestClient, list_id: Str, number: Int) -> Layout {
  on_offer(customer, list_id, number).layout
}

fn names(layout: Layout) -> Text { layout.pieces().map(piece => piece.name).join(" ") }

test "reserving takes just those pieces off the list, and releasing puts them back" with scenarios {
  play(() => {
    (staff, ann, id) = yard_with_bookcase()
    reserve_as_offered(ann, id, 1)
    kill()
    start([])
    expect names(offered(ann, id, 2)) == "Side Shelf Shelf" and free_numbers(ann) == [2]

    releaser = if each(true, false) { staff } else { copy ann }
    releaser.send(releasing(releaser, 1))
    expect names(offered(ann, id, 2)) == "Side Side Shelf Shelf Shelf"
      and free_numbers(ann) == [2, 1]
  })
}

test "of four who reserve an offcut at once, one gets it and the rest are told that it's gone"
    with scenarios {
  set_time_limit(2m)
  play(() => {
    _ = post_birch(signed_in("admin"), 1300, 300)
    customers = ["ann", "bo", "cy", "di"].map(name => joined(name))
    presses = customers.map(customer => (customer, reserving(customer, save_bookcase(customer), 1)))
    simulate(only: [], () => {
      replies = race(presses)
      expect replies.count(reply => reply.status() == 200) == 1
      for i, reply in replies {
        is_refused = customers[i].send(Server.reservations.one(1)) fails _
        expect is_refused == reply.contains("Sorry, offcut #1 is gone.")
        expect is_refused == (reply.status() != 200)
      }
    })
  })
}

test "two tabs can't reserve the same pieces on two offcuts at once" with scenarios {
  play(() => {
    (_, ann, id) = yard_with_bookcase()
    (first, second) = (reserving(ann, id, 1), reserving(ann, id, 2))
    simulate(only: [], () => {
      taken = if wins_race((ann, first), (ann, second)) { 1 } else { 2 }
      expect free_numbers(ann) == [2, 1].filter(number => number != taken)
    })
  })
}

test "if an offcut or its list changes just as it's reserved, one of the two is refused"
    with scenarios {
  set_time_limit(2m)
  play(() => {
    (staff, ann, id) = yard_with_bookcase()
    (press, list) = (reserving(ann, id, 1), ann.send(Server.lists.one(id)))
    rival = match each("offcut", "piece", "list") {
      "offcut" => (copy staff, Server.stock.remove(Seen.of(staff.send(Server.stock.list())[0])))
      "piece" => (copy ann, Server.pieces.remove(id, Seen.of(list.lines[0].line)))
      else => (copy ann, Server.lists.delete(Seen.of(list)))
    }

    simulate(only: [], () => {
      is_reserved = wins_race((ann, press), rival)
      expect ann.send(Server.reservations.mine()).is_empty() != is_reserved
    })
  })
}

test "a reservation is saved once, even if the server crashes or its disk fails" with scenarios {
  set_time_limit(2m)
  play(() => {
    (_, ann, id) = yard_with_bookcase()
    (same_call, press) = (ann.with_header("idempotency-key", "first"), reserving(ann, id, 1))
    _ = simulate(() => same_call.post_call(press))
    same_call.send(press)
    expect names(offered(ann, id, 2)) == "Side Shelf Shelf"
    expect ann.send(press) fails e and e.message == "You've already reserved offcut #1."
  })
}

test "nothing is reserved if the layout isn't the one that the customer saw" with scenarios {
  play(() => {
    (staff, ann, id) = yard_with_bookcase()
    press = reserving(ann, id, 1)
    match each("list", "blade", "offcut") {
      "list" => ann.send(Server.pieces.add(id, birch_line("Top", 1200, 300, 1)))
      "blade" => set_blade(staff, 4)
      else => _ = staff.send(resizing(1200))
    }

    expect ann.send(press) fails e and e.message.starts_with("The layout has changed")
    expect free_numbers(ann) == [2, 1]
  })
}

fn resizing(length: sheet.Length, rack: state.Rack = "") -> ExportCall<OffcutDetails> {
  was = OffcutDetails { sheet: birch_sheet(1300, 300) }
  Server.stock.correct(1, Edit.of(was, OffcutDetails { sheet: birch_sheet(length, 300), rack }))
}

test "another customer can't see or release a reservation, even from an old screen" with scenarios {
  play(() => {
    (staff, ann, id) = yard_with_bookcase()
    reserve_as_offered(ann, id, 1)
    (late, bo) = (releasing(ann, 1), joined("bo"))
    expect bo.send(Server.reservations.one(1)) fails e and e.kind is :not_found
    expect bo.send(late) fails e and e.kind is :not_found

    ann.send(late)
    reserve_as_offered(bo, save_bookcase(bo), 1)
    expect ann.send(late) fails e and e.kind is :not_found
    expect staff.send(late) fails e and e.code == "changed_elsewhere"
    expect bo.send(Server.reservations.one(1)).ticket.customer == "bo"
  })
}

test "a reserved piece stays on its list as it was" with scenarios {
  play(() => {
    (_, ann, id) = yard_with_bookcase()
    reserve_as_offered(ann, id, 2)
    (list, sides) = (ann.send(Server.lists.one(id)), birch_line("Side", 800, 300, 2))
    reason = "You have 2 of Side on an offcut already"
    expect ann.send(
      Server.pieces.change(id, 0, Edit.of(sides, birch_line("Side", 801, 300, 2)))
    ) fails e and e.message == "{reason}, so only the quantity can change."
    expect ann.send(
      Server.pieces.change(id, 0, Edit.of(sides, birch_line("Side", 800, 300, 1)))
    ) fails e and e.message == "{reason}."
    expect ann.send(Server.pieces.remove(id, Seen.of(list.lines[0].line))) fails e
      and e.message == "{reason}, so it can't be removed."
    expect ann.send(Server.lists.delete(Seen.of(list))) fails e
      and e.message == "Offcut #2 is reserved for this list. Release it first."

    _ = ann.send(Server.pieces.change(id, 0, Edit.of(sides, birch_line("Side", 800, 300, 3))))
    expect names(offered(ann, id, 1)) == "Side"
  })
}

test "staff can move a reserved offcut, but not resize or remove it" with scenarios {
  play(() => {
    (staff, ann, id) = yard_with_bookcase()
    removing = Server.stock.remove(Seen.of(staff.send(Server.stock.list())[0]))
    reserve_as_offered(ann, id, 1)
    expect staff.send(resizing(1200)) fails e and e.message.contains("Release it before changing")
    expect staff.send(removing) fails e and e.message.contains("Release it before removing")
    expect staff.send(resizing(1300, rack: "Front")).rack == "Front"
  })
}

test "another customer can tell that an offcut is gone, but not who has it" with scenarios {
  set_time_limit(5m)
  two_worlds.run(play, worlds => {
    ((staff, ann, id), bo, cy) = (yard_with_bookcase(), joined("bo"), joined("cy"))
    (by_ann, by_bo) = (reserving(ann, id, 1), reserving(bo, save_bookcase(bo), 1))
    by_cy = reserving(cy, save_bookcase(cy), 1)
    _ = worlds.secretly_either(
      owner: staff,
      outsiders: [cy],
      () => ann.post_call(by_ann),
      () => bo.post_call(by_bo),
    )

    expect cy.send(by_cy) fails e and e.message.contains("is gone")
    guess = Ticket { ..staff.send(Server.reservations.one(1)).ticket, customer: "ann" }
    pry_into_offcut(cy, guess, staff.send(Server.stock.list())[0])
    pry_into_list(cy, id, 0, birch_line("Side", 800, 300, 2))
    do_own_business(cy, staff)
  })
}

test "staff see a reservation's pieces, but not the rest of its list" with scenarios {
  set_time_limit(5m)
  two_worlds.run(play, worlds => {
    (staff, ann, id) = yard_with_bookcase()
    _ = worlds.secretly_either(
      owner: ann,
      outsiders: [staff],
      () => ann.post_call(Server.pieces.add(id, birch_line("Door", 2000, 700, 1))),
      () => ann.post_call(Server.pieces.add(id, birch_line("Lid", 900, 900, 2))),
    )

    reserve_as_offered(ann, id, 1)
    expect names(staff.send(Server.reservations.one(1)).ticket.layout) == "Side Shelf"
    pry_into_list(staff, id, 2, birch_line("Door", 2000, 700, 1))
    do_own_business(staff, staff)
    pry_into_offcut(
      staff,
      staff.send(Server.reservations.one(1)).ticket,
      staff.send(Server.stock.list())[0],
    )

    // That released it, and the calls that follow the scene should find it reserved.
    reserve_as_offered(ann, id, 1)
  })
}
