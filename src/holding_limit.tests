// Nobody reserves more than 10 offcuts at a time.
import test_tabs { wait }
import server/scenarios { TestClient, kill, start }
import ./account { joined, signed_in }
import ./main { play }
import ./reservations
import ./helpers/actions {
  collecting, correct_offcut, marking_cut, releasing_offcut, reserve_as_offered, reserving_offcut,
  set_blade,
}
import ./helpers/answers { free_numbers, still_needed }
import ./helpers/mdf_jobs { mdf_list, post_mdf }
import ./helpers/races { race }
import ./helpers/refusals { at_the_limit, note_changed }

with scenarios, test_tabs

// Returns the staff.
fn post_twelve_tiles() -> TestClient {
  staff = signed_in("admin")
  for _ in 1..=12 { _ = post_mdf(staff, 100, 100) }
  staff
}

// Reserves the first `count` offcuts for a new list of twelve tiles, and returns its id.
fn hold_tiles(customer: TestClient, count: Int) -> Text {
  id = mdf_list(customer, 100, 100, 12)
  for number in 1..=count { reserve_as_offered(customer, id, number) }
  id
}

test "an eleventh offcut is refused until one of the ten is collected, and not just cut" {
  play(() => {
    (staff, ann) = (post_twelve_tiles(), joined("ann"))
    id = hold_tiles(ann, 10)
    tab = ann.open_tab("/lists/{id}/offcuts/11")
    tab.click("Reserve this offcut")
    expect tab.is_visible(at_the_limit)
    expect free_numbers(ann) == [12, 11] and still_needed(ann, id) == 2

    staff.send(marking_cut(staff, 1))
    expect reserve_as_offered(ann, id, 11) fails e and e.message == at_the_limit

    staff.send(collecting(staff, 1))
    reserve_as_offered(ann, id, 11)
    expect still_needed(ann, id) == 1
  })
}

test "the limit goes for staff too, counts all of a person's lists, and outlasts a restart" {
  play(() => {
    staff = post_twelve_tiles()
    holder = if each(true, false) { staff } else { joined("ann") }
    _ = hold_tiles(holder, 10)
    press = reserving_offcut(holder, mdf_list(holder, 100, 100, 1), 11)
    kill()
    start([])
    expect holder.send(press) fails e and e.message == at_the_limit

    holder.send(releasing_offcut(holder, 1))
    holder.send(press)
  })
}

test "of several reservations that arrive at once, just one gets the last place" {
  set_time_limit(2m)
  play(() => {
    (_, ann) = (post_twelve_tiles(), joined("ann"))
    (first, second) = (hold_tiles(ann, 9), mdf_list(ann, 100, 100, 12))
    presses = [reserving_offcut(ann, first, 10), reserving_offcut(ann, second, 11)]
    simulate(only: [], () => {
      replies = race(presses.map(press => (ann, press)))
      expect replies.count(reply => reply.status() == 200) == 1
      expect replies.count(reply => reply.contains(at_the_limit)) == 1
      expect ann.send(Server.reservations.mine()).size == 10
    })
  })
}

test "someone at the limit is told first that an offcut is gone, theirs or laid out otherwise" {
  play(() => {
    (staff, ann, bo) = (post_twelve_tiles(), joined("ann"), joined("bo"))
    id = hold_tiles(ann, 9)
    (tenth, eleventh) = (reserving_offcut(ann, id, 10), reserving_offcut(ann, id, 11))
    ann.send(tenth)
    twelfth = reserving_offcut(ann, id, 12)
    reserve_as_offered(bo, mdf_list(bo, 100, 100, 1), 12)
    expect ann.send(twelfth) fails e and e.message.starts_with("Sorry, offcut #12 is gone.")
    expect ann.send(tenth) fails e and e.message == "You've already reserved offcut #10."

    set_blade(staff, 4)
    expect ann.send(eleventh) fails e and e.message.starts_with("The layout has changed")
  })
}

test "the limit is told before a changed note, which still has to be looked at afterwards" {
  play(() => {
    (staff, ann) = (post_twelve_tiles(), joined("ann"))
    tab = ann.open_tab("/lists/{hold_tiles(ann, 10)}/offcuts/11")
    correct_offcut(staff, 11, note: "$5")
    wait(5s)
    tab.click("Reserve this offcut")
    expect tab.is_visible(at_the_limit)

    staff.send(collecting(staff, 1))
    wait(5s)
    tab.click("Reserve this offcut")
    expect tab.is_visible(note_changed)
  })
}
