// Reserve, by calling the server directly, as anyone could.
import calls { Seen }
import server/scenarios { kill, start }
import ./account { joined, signed_in }
import ./lists
import ./main { play }
import ./pieces
import ./reservations
import ./stock
import ./helpers/actions { releasing_offcut, reserve_as_offered, reserving_offcut, set_blade }
import ./helpers/answers { free_numbers, offered_names }
import ./helpers/birch_jobs { birch_line, post_birch, resizing, save_bookcase, yard_with_bookcase }
import ./helpers/races { race, wins_race }

test "reserving takes just those pieces off the list, and releasing puts them back" with scenarios {
  play(() => {
    (staff, ann, id) = yard_with_bookcase()
    reserve_as_offered(ann, id, 1)
    kill()
    start([])
    expect offered_names(ann, id, 2) == "Side Shelf Shelf" and free_numbers(ann) == [2]

    releaser = if each(true, false) { staff } else { copy ann }
    releaser.send(releasing_offcut(releaser, 1))
    expect offered_names(ann, id, 2) == "Side Side Shelf Shelf Shelf"
      and free_numbers(ann) == [2, 1]
  })
}

test "of four who reserve an offcut at once, one gets it and the rest are told that it's gone"
    with scenarios {
  set_time_limit(2m)
  play(() => {
    _ = post_birch(signed_in("admin"), 1300, 300)
    customers = ["ann", "bo", "cy", "di"].map(name => joined(name))
    presses =
      customers.map(customer => (customer, reserving_offcut(customer, save_bookcase(customer), 1)))
    simulate(only: [], () => {
      replies = race(presses)
      expect replies.count(reply => reply.status() == 200) == 1
      for i, reply in replies {
        is_refused = customers[i].send(Server.reservations.one(1)) fails _
        expect is_refused == reply.contains("Sorry, offcut #1 is gone.")
        expect is_refused == (reply.status() != 200)
      }
    })
  })
}

test "two tabs can't reserve the same pieces on two offcuts at once" with scenarios {
  play(() => {
    (_, ann, id) = yard_with_bookcase()
    (first, second) = (reserving_offcut(ann, id, 1), reserving_offcut(ann, id, 2))
    simulate(only: [], () => {
      taken = if wins_race((ann, first), (ann, second)) { 1 } else { 2 }
      expect free_numbers(ann) == [2, 1].filter(number => number != taken)
    })
  })
}

test "if an offcut or its list changes just as it's reserved, one of the two is refused"
    with scenarios {
  set_time_limit(2m)
  play(() => {
    (staff, ann, id) = yard_with_bookcase()
    (press, list) = (reserving_offcut(ann, id, 1), ann.send(Server.lists.one(id)))
    rival = match each("offcut", "piece", "list") {
      "offcut" => (copy staff, Server.stock.remove(Seen.of(staff.send(Server.stock.list())[0])))
      "piece" => (copy ann, Server.pieces.remove(id, Seen.of(list.lines[0].line)))
      else => (copy ann, Server.lists.delete(Seen.of(list)))
    }

    simulate(only: [], () => {
      is_reserved = wins_race((ann, press), rival)
      expect ann.send(Server.reservations.mine()).is_empty() != is_reserved
    })
  })
}

test "a reservation is saved once, even if the server crashes or its disk fails" with scenarios {
  set_time_limit(2m)
  play(() => {
    (_, ann, id) = yard_with_bookcase()
    (same_call, press) = (ann.with_header("idempotency-key", "first"), reserving_offcut(ann, id, 1))
    _ = simulate(() => same_call.post_call(press))
    same_call.send(press)
    expect offered_names(ann, id, 2) == "Side Shelf Shelf"
    expect ann.send(press) fails e and e.message == "You've already reserved offcut #1."
  })
}

test "nothing is reserved if the layout isn't the one that the customer saw" with scenarios {
  play(() => {
    (staff, ann, id) = yard_with_bookcase()
    press = reserving_offcut(ann, id, 1)
    match each("list", "blade", "offcut") {
      "list" => ann.send(Server.pieces.add(id, birch_line("Top", 1200, 300, 1)))
      "blade" => set_blade(staff, 4)
      else => _ = staff.send(resizing(1200))
    }

    expect ann.send(press) fails e and e.message.starts_with("The layout has changed")
    expect free_numbers(ann) == [2, 1]
  })
}
