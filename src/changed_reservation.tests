// A reservation's screen shows one reservation of an offcut, and then another.
import calls { Edit }
import test_tabs { BrowserTab, becomes_true, css, wait }
import server/scenarios { TestClient }
import ../share/cutting_list { LineDetails }
import ./account { joined }
import ./lists
import ./main { play }
import ./pieces
import ./release_notices
import ./reservations
import ./stock
import ./helpers/actions {
  correct_offcut, releasing_offcut, reserve_as_offered, reserving_offcut, set_blade,
}
import ./helpers/answers { free_numbers, still_needed }
import ./helpers/mdf_jobs { mdf_list, reserved_shelf_job, save_shelves, shelf_job }
import ./helpers/witness { Route, Witness }

with scenarios, test_tabs

table Button | label: Str           | answer: Str {
  cut        | "Mark as cut"        | "Yes, mark it as cut"
  collect    | "Mark as collected"  | "Yes, it's collected"
  release    | "Release"            | "Release it"
  remove     | "Release and remove" | "Release and remove it"
}

// A question may still be open after a refusal.
fn press(tab: BrowserTab, button: Button) {
  if tab.is_visible("Cancel") { tab.click("Cancel") }
  tab.click(button.label)
  tab.click(button.answer)
}

fn says_changed(tab: BrowserTab) -> Bool { tab.screen().contains("has changed since you") }

fn is_untouched(holder: TestClient) -> Bool {
  [held] = holder.send(Server.reservations.mine()) else return false
  held.stage is :reserved and holder.send(Server.release_notices.mine()).is_empty()
}

test "staff are told before they cut an offcut that's been reserved again for other sizes" {
  play(() => {
    (staff, ann, id) = reserved_shelf_job()
    counter = staff.open_tab("/counter/1")
    ann.send(releasing_offcut(ann, 1))
    wait(5s)
    was = ann.send(Server.lists.one(id)).lines[0].line.details()
    _ = ann.send(Server.pieces.change(id, 0, Edit.of(was, LineDetails { ..was, length: 380 })))
    reserve_as_offered(ann, id, 1)
    wait(5s)
    press(counter, :cut)
    expect says_changed(counter) and is_untouched(ann)

    counter.click("Mark as cut")
    counter.click("Yes, mark it as cut")
    held = ann.send(Server.reservations.one(1))
    expect held.stage is :cut
      and held.ticket.layout.pieces().map(piece => piece.length) == [380, 380]

    correct_offcut(staff, 1, note: "$30", rack: "B2")
    wait(5s)
    press(counter, :collect)
    expect counter.is_visible("Offcut #1 is collected.")
  })
}

test "each of the counter's buttons is refused once on the next customer's reservation" {
  play(() => {
    ((staff, ann, _), bo) = (reserved_shelf_job(), joined("bo"))
    (counter, button) = (staff.open_tab("/counter/1"), each(Button.all))
    ann.send(releasing_offcut(ann, 1))
    wait(1m)
    reserve_as_offered(bo, save_shelves(bo, 2), 1)
    wait(5s)
    press(counter, button)
    expect says_changed(counter) and is_untouched(bo)
    press(counter, button)
    expect not is_untouched(bo)
  })
}

test "a customer's Release is refused once on their own later reservation" {
  play(() => {
    (_, ann, _) = reserved_shelf_job()
    (tab, second_id) = (ann.open_tab("/reservations/1"), save_shelves(ann, 2))
    ann.send(releasing_offcut(ann, 1))
    wait(5s)
    reserve_as_offered(ann, second_id, 1)
    wait(5s)
    press(tab, :release)
    expect says_changed(tab) and still_needed(ann, second_id) == 0
    press(tab, :release)
    expect tab.address() == "/lists/{second_id}" and free_numbers(ann) == [1]
  })
}

test "if Back shows one customer's reservation and then another's, the mark is refused once" {
  play(() => {
    ((staff, ann, _), bo) = (reserved_shelf_job(), joined("bo"))
    counter = staff.open_tab("/counter/1")
    counter.click("Board")
    ann.send(releasing_offcut(ann, 1))
    reserve_as_offered(bo, save_shelves(bo, 2), 1)
    counter.set_network(:offline)
    counter.back()
    expect becomes_true(10s, () => counter.texts(css(".facts dd")).has("ann"))
    counter.set_network(:ok)
    expect becomes_true(30s, () => counter.texts(css(".facts dd")).has("bo"))
    wait(1s)
    press(counter, :cut)
    expect says_changed(counter) and is_untouched(bo)
    press(counter, :cut)
    expect bo.send(Server.reservations.one(1)).stage is :cut
  })
}

test "the second half of a double click isn't taken for trying again" {
  play(() => {
    ((staff, ann, _), bo) = (reserved_shelf_job(), joined("bo"))
    (counter, button) = (staff.open_tab("/counter/1"), each(Button.all))
    ann.send(releasing_offcut(ann, 1))
    wait(5s)
    reserve_as_offered(bo, save_shelves(bo, 2), 1)
    wait(5s)
    counter.click(button.label)
    counter.double_click(button.answer)
    expect says_changed(counter) and is_untouched(bo)
  })
}

test "a page that's left open doesn't cut or remove the next customer's reservation" {
  play(() => {
    ((staff, ann, id), bo) = (shelf_job(), joined("bo"))
    by_bo = reserving_offcut(bo, save_shelves(bo, 2), 1)
    reserve_as_offered(ann, id, 1)
    (button, answer) =
      each(("Mark as cut", "Yes, mark it as cut"), ("Release and remove", "Release and remove it"))
    (counter, was_asking) = (staff.open_tab("/counter/1"), each(true, false))
    if was_asking { counter.click(button) }

    // The page goes straight from one reservation to the next.
    counter.set_network(:offline)
    ann.send(releasing_offcut(ann, 1))
    bo.send(by_bo)
    counter.set_network(:ok)
    expect becomes_true(30s, () => counter.texts(css(".facts dd")).has("bo"))
    expect not counter.is_visible(answer)

    wait(1s)
    counter.click(button)
    counter.click(answer)
    expect counter.has_text(css("body"), "changed")
    bo.send(releasing_offcut(bo, 1))
  })
}

test "the staff's Release question stays open with its reason, and is refused once" {
  play(() => {
    ((staff, ann, _), bo) = (reserved_shelf_job(), joined("bo"))
    counter = staff.open_tab("/counter/1")
    counter.click("Release")
    counter.type("Reason to give them", "Split")
    counter.set_network(:offline)
    ann.send(releasing_offcut(ann, 1))
    reserve_as_offered(bo, save_shelves(bo, 2), 1)
    counter.set_network(:ok)
    expect becomes_true(30s, () => counter.is_visible("It goes back on the board, and bo is told."))
    expect counter.value("Reason to give them") == "Split"

    wait(1s)
    counter.click("Release it")
    expect says_changed(counter) and is_untouched(bo)
    wait(3s)
    counter.click("Release it")
    expect bo.send(Server.release_notices.mine()).map(notice => notice.reason) == ["Split"]
  })
}

test "a reservation that changes under a question, or while the answer is sent, is told of once" {
  play(() => {
    ((staff, ann, _), bo) = (reserved_shelf_job(), joined("bo"))
    by_bo = save_shelves(bo, 2)
    (counter, button) = (staff.open_tab("/counter/1"), each(Button.all))
    counter.click(button.label)
    is_on_its_way = each(true, false)
    if is_on_its_way {
      counter.set_network(:late_request(1500ms))
      counter.click(button.answer)
    } else {
      counter.set_network(:offline)
    }

    ann.send(releasing_offcut(ann, 1))
    reserve_as_offered(bo, by_bo, 1)
    counter.set_network(:ok)
    wait(5s)
    if not is_on_its_way {
      if counter.is_visible(button.answer) {
        counter.click(button.answer)
      } else {
        press(counter, button)
      }
    }

    expect says_changed(counter) and is_untouched(bo)
    press(counter, button)
    expect not is_untouched(bo)
  })
}

type Change = nothing | note_rack_and_blade | same_customer_again | other_customer
data Round { route: Route, change: Change, then_press: Button? }

// Each reservation is for pieces of a new size, so the witness can tell them apart.
test "a press is refused just when the screen has shown another reservation since the last refusal" (
  rounds: [Round; 3],
  last_button: Button,
) {
  set_time_limit(5m)
  play(() => {
    ((staff, ann, _), bo) = (reserved_shelf_job(), joined("bo"))
    counter = staff.open_tab("/counter/1")
    var witness = Witness(counter, "reservations/one", [".diagram .label"]), holder = copy ann
    for i, round in rounds {
      witness.leave(round.route)
      if round.change is :note_rack_and_blade {
        correct_offcut(staff, 1, note: "${i}", rack: "B{i}")
        set_blade(staff, staff.send(Server.stock.blade()) + 1)
      } else if round.change is not :nothing {
        holder.send(releasing_offcut(holder, 1))
        witness.watch(2)
        if round.change is :other_customer { holder = copy bo }
        reserve_as_offered(holder, mdf_list(holder, 390 - i * 10, 300, 1), 1)
      }

      witness.watch(2)
      witness.come_back(round.route)
      if round.then_press is some(button) and not witness.changed.is_empty() {
        press(counter, button)
        expect says_changed(counter) and is_untouched(holder)
        if counter.is_visible("Cancel") { counter.click("Cancel") }
        witness.changed = Set()
      }
    }

    press(counter, last_button)
    if not witness.changed.is_empty() {
      expect says_changed(counter) and is_untouched(holder)
      press(counter, last_button)
    }

    expect not is_untouched(holder)
  })
}
