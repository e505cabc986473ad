// An offer's note or layout changes while its screen is open, before Reserve is pressed or arrives.
import test_tabs { BrowserTab, becomes_true, css, wait }
import server/scenarios { TestClient }
import ./account { joined }
import ./main { play }
import ./pieces
import ./reservations
import ./state { Note }
import ./helpers/actions { correct_offcut, releasing_offcut, reserve_as_offered, set_blade }
import ./helpers/answers { free_numbers, held, still_needed }
import ./helpers/birch_jobs { birch_line, yard_with_bookcase }
import ./helpers/mdf_jobs { save_shelves, shelf_job }
import ./helpers/refusals { note_changed }
import ./helpers/screens { drawn_pieces }
import ./helpers/witness { Route, Witness }

with scenarios, test_tabs

const reserve = "Reserve this offcut"

const layout_changed =
  "That wasn't saved, because this has changed since you opened it. Please check it and try again."

// Staff change the note to "$240, cracked", or the blade to 4 mm, which leaves room for one shelf.
type Terms = same | new_note | new_blade

fn change_to(staff: TestClient, terms: Terms) {
  if terms is :new_note { correct_offcut(staff, 1, note: "$240, cracked") }
  if terms is :new_blade { set_blade(staff, 4) }
}

// Ann is refused once unless the terms are the same, and then gets the offcut on those terms.
fn reserve_when_told(tab: BrowserTab, ann: TestClient, list_id: Str, terms: Terms) {
  if terms is not :same {
    tab.click(reserve)
    expect tab.is_visible(if terms is :new_note { note_changed } else { layout_changed })
    expect free_numbers(ann) == [1] and still_needed(ann, list_id) == 2
  }

  tab.click(reserve)
  agreed = ann.send(Server.reservations.one(1)).note
  expect agreed == (if terms is :new_note { "$240, cracked" } else { "$24" })
  expect still_needed(ann, list_id) == (if terms is :new_blade { 1 } else { 0 })
}

test "a changed note stops Reserve until it's been looked at, and a changed rack doesn't" {
  play(() => {
    (staff, ann, id) = shelf_job(note: "$24")
    tab = ann.open_tab("/lists/{id}/offcuts/1")
    if each("on the screen first", "as the press is on its way") == "on the screen first" {
      correct_offcut(staff, 1, note: "$240, cracked")
      wait(5s)
      tab.click(reserve)
    } else {
      tab.set_network(:late_request(2s))
      tab.click(reserve)
      correct_offcut(staff, 1, note: "$240, cracked")
    }

    expect becomes_true(10s, () => tab.is_visible(note_changed))
    expect tab.texts(css(".note")) == ["$240, cracked"] and free_numbers(ann) == [1]

    correct_offcut(staff, 1, rack: "B2")
    wait(5s)
    tab.click(reserve)
    expect tab.address() == "/reservations/1"
  })
}

test "a layout that changes on the screen has to be looked at before it's reserved" {
  play(() => {
    (_, ann, id) = yard_with_bookcase()
    tab = ann.open_tab("/lists/{id}/offcuts/1")
    ann.send(Server.pieces.add(id, birch_line("Top", 1200, 300, 1)))
    wait(5s)
    tab.click(reserve)
    expect tab.has_text(css("body"), "changed") and ann.send(Server.reservations.mine()).is_empty()
    tab.click(reserve)
    expect tab.address() == "/reservations/1" and drawn_pieces(tab, ".diagram") == ["0,0 1200×300"]
  })
}

test "a note that's changed back as I press Reserve isn't taken for the one on my screen" {
  play(() => {
    (staff, ann, id) = shelf_job(note: "$24")
    tab = ann.open_tab("/lists/{id}/offcuts/1")
    correct_offcut(staff, 1, note: "Free")
    wait(5s)
    tab.set_network(:late_request(2s))
    tab.click(reserve)
    correct_offcut(staff, 1, note: "$24")
    expect becomes_true(10s, () => tab.is_visible(note_changed)) and free_numbers(ann) == [1]
  })
}

test "an offer that goes and comes back is refused once if its terms are new, and only then" {
  play(() => {
    ((staff, ann, id), bo) = (shelf_job(note: "$24"), joined("bo"))
    (tab, terms) = (ann.open_tab("/lists/{id}/offcuts/1"), each(Terms.all))
    reserve_as_offered(bo, save_shelves(bo, 2), 1)
    wait(5s)
    expect not tab.is_visible(reserve)
    change_to(staff, terms)
    releaser = if terms is :new_note { staff } else { bo }
    releaser.send(releasing_offcut(releaser, 1))
    wait(5s)
    reserve_when_told(tab, ann, id, terms)
  })
}

test "if Back shows an offer's old terms and then new ones, Reserve is refused once" {
  play(() => {
    (staff, ann, id) = shelf_job(note: "$24")
    (tab, terms) = (ann.open_tab("/lists/{id}/offcuts/1"), each(Terms.all))
    tab.click("Board")
    change_to(staff, terms)
    if each(true, false) {
      tab.set_network(:offline)
    } else {
      tab.set_network(:late_reply(2s), only: "matches/offer")
    }

    tab.back()
    expect tab.is_visible("$24") and tab.is_visible("2 of 2 pieces")
    wait(1s)
    tab.set_network(:ok)
    wait(5s)
    reserve_when_told(tab, ann, id, terms)
  })
}

test "a note that changes on the screen and then changes back still has to be told of" {
  play(() => {
    (staff, ann, id) = shelf_job(note: "$24")
    tab = ann.open_tab("/lists/{id}/offcuts/1")
    correct_offcut(staff, 1, note: "$2")
    expect becomes_true(5s, () => tab.is_visible("$2"))
    correct_offcut(staff, 1, note: "$24")
    wait(5s)
    tab.click(reserve)
    expect tab.is_visible(note_changed) and free_numbers(ann) == [1]
    reserve_when_told(tab, ann, id, :same)
  })
}

test "a new layout and a new note are told of in turn, and the third press reserves" {
  play(() => {
    (staff, ann, id) = shelf_job(note: "$24")
    tab = ann.open_tab("/lists/{id}/offcuts/1")
    correct_offcut(staff, 1, note: "$240")
    set_blade(staff, 4)
    expect becomes_true(5s, () => tab.is_visible("$240") and tab.is_visible("1 of 2 pieces"))
    for refusal in [layout_changed, note_changed] {
      tab.click(reserve)
      expect tab.is_visible(refusal) and free_numbers(ann) == [1]
      wait(3s)
    }

    tab.click(reserve)
    expect held(ann).map(offcut => offcut.note) == ["$240"] and still_needed(ann, id) == 1
  })
}

test "an offer that has only shown its new terms is reserved at the first press" {
  play(() => {
    (staff, ann, id) = shelf_job(note: "$24")
    tab = ann.open_tab("/lists/{id}/offcuts/1")
    is_reloading = each(true, false)
    if not is_reloading { tab.click("Shelves") }
    change_to(staff, :new_note)
    change_to(staff, :new_blade)
    wait(5s)
    if is_reloading { tab.reload() } else { tab.click("Offcut #1, 603 × 400 mm") }
    tab.click(reserve)
    expect ann.send(Server.reservations.one(1)).note == "$240, cracked"
  })
}

test "the second half of a double click isn't taken for a second look" {
  play(() => {
    (staff, ann, id) = shelf_job(note: "$24")
    tab = ann.open_tab("/lists/{id}/offcuts/1")
    change_to(staff, each(Terms.new_note, Terms.new_blade))
    wait(5s)
    tab.double_click(reserve)
    expect free_numbers(ann) == [1]
  })
}

test "terms that change while the press is on its way are told of once" {
  play(() => {
    (staff, ann, id) = shelf_job(note: "$24")
    tab = ann.open_tab("/lists/{id}/offcuts/1")
    tab.set_network(:late_request(1500ms))
    tab.click(reserve)
    change_to(staff, each(Terms.new_note, Terms.new_blade))
    wait(5s)
    expect tab.has_text(css("body"), "has changed since you saw it") and free_numbers(ann) == [1]
    tab.click(reserve)
    expect tab.address() == "/reservations/1"
  })
}

table Price | note: Note {
  usual     | "$24"
  higher    | "$240, cracked"
  unsaid    | ""
}

type Change = note(Price) | blade(is_wider: Bool) | rack
data Round { route: Route, is_taken_meanwhile: Bool, changes: [Change; 2], then_press: Bool }

// The heading is there so that having no note can be read too.
const note_part = "aside > :is(hgroup, .note)"
const layout_part = ".diagram .label"

// Presses Reserve if the witness has seen a change, which has to be told: the layout's first.
fn is_refused(tab: BrowserTab, edit witness: Witness) -> Bool {
  part = [layout_part, note_part].first_where(it => witness.changed.has(it)) else return false
  tab.click(reserve)
  expect tab.is_visible(if part == layout_part { layout_changed } else { note_changed })
  _ = witness.changed.swap_remove(part)
  true
}

test "Reserve is refused once for each of the note and layout that has changed on the screen" (
  rounds: [Round; 3],
) {
  set_time_limit(5m)
  play(() => {
    ((staff, ann, id), bo) = (shelf_job(note: "$24"), joined("bo"))
    (tab, bos_id) = (ann.open_tab("/lists/{id}/offcuts/1"), save_shelves(bo, 2))
    var witness = Witness(tab, "matches/offer", [note_part, layout_part])
    for i, round in rounds {
      witness.leave(round.route)
      if round.is_taken_meanwhile { reserve_as_offered(bo, bos_id, 1) }
      witness.watch(2)
      for change in round.changes {
        match change {
          :note(price) => correct_offcut(staff, 1, note: price.note)
          :blade(is_wider) => set_blade(staff, if is_wider { 4 } else { 3 })
          :rack => correct_offcut(staff, 1, rack: "B{i}")
        }

        witness.watch(2)
      }

      if round.is_taken_meanwhile { bo.send(releasing_offcut(bo, 1)) }
      witness.watch(2)
      witness.come_back(round.route)
      if round.then_press { _ = is_refused(tab, edit witness) }
    }

    while is_refused(tab, edit witness) { expect free_numbers(ann) == [1] }
    shown = tab.texts(css(".note, .diagram .label"))
    tab.click(reserve)
    expect tab.address() == "/reservations/1" and tab.texts(css(".note, .diagram .label")) == shown
  })
}
