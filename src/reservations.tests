// Who can see a reservation, and what it holds in place. These call the server directly, as anyone
// could.
import calls { Edit, Seen }
import server/scenarios
import server/two_worlds
import ./account { joined }
import ./lists
import ./main { play }
import ./pieces
import ./stock
import ./helpers/actions { releasing_offcut, reserve_as_offered, reserving_offcut }
import ./helpers/answers { offered_names, piece_names }
import ./helpers/birch_jobs { birch_line, resizing, save_bookcase, yard_with_bookcase }
import ./helpers/prying { do_own_business, pry_into_list, pry_into_offcut }

test "another customer can't see or release a reservation, even from an old screen" with scenarios {
  play(() => {
    (staff, ann, id) = yard_with_bookcase()
    reserve_as_offered(ann, id, 1)
    (late, bo) = (releasing_offcut(ann, 1), joined("bo"))
    expect bo.send(Server.reservations.one(1)) fails e and e.kind is :not_found
    expect bo.send(late) fails e and e.kind is :not_found

    ann.send(late)
    reserve_as_offered(bo, save_bookcase(bo), 1)
    expect ann.send(late) fails e and e.kind is :not_found
    expect staff.send(late) fails e and e.code == "changed_elsewhere"
    expect bo.send(Server.reservations.one(1)).ticket.customer == "bo"
  })
}

test "a reserved piece stays on its list as it was" with scenarios {
  play(() => {
    (_, ann, id) = yard_with_bookcase()
    reserve_as_offered(ann, id, 2)
    (list, sides) = (ann.send(Server.lists.one(id)), birch_line("Side", 800, 300, 2))
    reason = "You have 2 of Side on an offcut already"
    expect ann.send(
      Server.pieces.change(id, 0, Edit.of(sides, birch_line("Side", 801, 300, 2)))
    ) fails e and e.message == "{reason}, so only the quantity can change."
    expect ann.send(
      Server.pieces.change(id, 0, Edit.of(sides, birch_line("Side", 800, 300, 1)))
    ) fails e and e.message == "{reason}."
    expect ann.send(Server.pieces.remove(id, Seen.of(list.lines[0].line))) fails e
      and e.message == "{reason}, so it can't be removed."
    expect ann.send(Server.lists.delete(Seen.of(list))) fails e
      and e.message == "Offcut #2 is reserved for this list. Release it first."

    _ = ann.send(Server.pieces.change(id, 0, Edit.of(sides, birch_line("Side", 800, 300, 3))))
    expect offered_names(ann, id, 1) == "Side"
  })
}

test "staff can move a reserved offcut, but not resize or remove it" with scenarios {
  play(() => {
    (staff, ann, id) = yard_with_bookcase()
    removing = Server.stock.remove(Seen.of(staff.send(Server.stock.list())[0]))
    reserve_as_offered(ann, id, 1)
    expect staff.send(resizing(1200)) fails e and e.message.contains("Release it before changing")
    expect staff.send(removing) fails e and e.message.contains("Release it before removing")
    expect staff.send(resizing(1300, rack: "Front")).rack == "Front"
  })
}

test "another customer can tell that an offcut is gone, but not who has it" with scenarios {
  set_time_limit(5m)
  two_worlds.run(play, worlds => {
    ((staff, ann, id), bo, cy) = (yard_with_bookcase(), joined("bo"), joined("cy"))
    (by_ann, by_bo) = (reserving_offcut(ann, id, 1), reserving_offcut(bo, save_bookcase(bo), 1))
    by_cy = reserving_offcut(cy, save_bookcase(cy), 1)
    _ = worlds.secretly_either(
      owner: staff,
      outsiders: [cy],
      () => ann.post_call(by_ann),
      () => bo.post_call(by_bo),
    )

    expect cy.send(by_cy) fails e and e.message.contains("is gone")
    guess = Ticket { ..staff.send(Server.reservations.one(1)).ticket, customer: "ann" }
    pry_into_offcut(cy, guess, staff.send(Server.stock.list())[0])
    pry_into_list(cy, id, 0, birch_line("Side", 800, 300, 2))
    do_own_business(cy, staff)
  })
}

test "staff see a reservation's pieces, but not the rest of its list" with scenarios {
  set_time_limit(5m)
  two_worlds.run(play, worlds => {
    (staff, ann, id) = yard_with_bookcase()
    _ = worlds.secretly_either(
      owner: ann,
      outsiders: [staff],
      () => ann.post_call(Server.pieces.add(id, birch_line("Door", 2000, 700, 1))),
      () => ann.post_call(Server.pieces.add(id, birch_line("Lid", 900, 900, 2))),
    )

    reserve_as_offered(ann, id, 1)
    expect piece_names(staff.send(Server.reservations.one(1)).ticket.layout) == "Side Shelf"
    pry_into_list(staff, id, 2, birch_line("Door", 2000, 700, 1))
    do_own_business(staff, staff)
    pry_into_offcut(
      staff,
      staff.send(Server.reservations.one(1)).ticket,
      staff.send(Server.stock.list())[0],
    )

    // That released it, and the calls that follow the scene should find it reserved.
    reserve_as_offered(ann, id, 1)
  })
}
