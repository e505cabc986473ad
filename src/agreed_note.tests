// An offcut's note is part of the deal. changed_offer.tests changes one on an open screen.
import test_tabs { becomes_true, css, wait }
import server/scenarios { kill, start }
import ./account { joined }
import ./main { play }
import ./reservations
import ./state { Note }
import ./helpers/actions {
  collecting, correct_offcut, releasing_offcut, reserve_as_offered, reserving_offcut, set_blade,
}
import ./helpers/mdf_jobs { save_shelves, shelf_job }
import ./helpers/refusals { note_changed }

with scenarios, test_tabs

test "a note that's added, dropped or altered at all stops Reserve" {
  play(() => {
    (was, now): (Note, Note) = each(("", "$24"), ("$24", ""), ("$24", "$24 "))
    (staff, ann, id) = shelf_job(note: was)
    press = reserving_offcut(ann, id, 1)
    correct_offcut(staff, 1, note: now)
    expect ann.send(press) fails e and e.message == note_changed
    reserve_as_offered(ann, id, 1)
  })
}

test "a changed layout, or that it's gone, is told before a changed note" {
  play(() => {
    ((staff, ann, id), bo) = (shelf_job(note: "$24"), joined("bo"))
    press = reserving_offcut(ann, id, 1)
    correct_offcut(staff, 1, note: "$30")
    set_blade(staff, 2)
    expect ann.send(press) fails e and e.message.starts_with("The layout has changed")
    reserve_as_offered(bo, save_shelves(bo, 2), 1)
    expect ann.send(press) fails e and e.message.starts_with("Sorry, offcut #1 is gone.")
  })
}

test "a reservation shows both notes while they differ, and the agreed one alone once collected" {
  play(() => {
    (staff, ann, id) = shelf_job(note: "$240, cracked")
    reserve_as_offered(ann, id, 1)
    tab = if each(true, false) {
      ann.open_tab("/reservations/1")
    } else {
      staff.open_tab("/counter/1")
    }

    expect tab.texts(css(".note")) == ["$240, cracked"] and not tab.is_visible("Note now")

    changes: List<(Note, Text)> = [("$30", "$30"), ("", "No note")]
    for (note, shown) in changes {
      correct_offcut(staff, 1, note: note)
      wait(5s)
      expect tab.texts(css(".notes > *"))
        == ["Note when reserved", "$240, cracked", "Note now", shown]
    }

    correct_offcut(staff, 1, note: "$240, cracked")
    expect becomes_true(5s, () => not tab.is_visible("Note now"))

    correct_offcut(staff, 1, note: "$30")
    staff.send(collecting(staff, 1))
    kill()
    start([])
    tab.reload()
    expect tab.texts(css(".note")) == ["$240, cracked"] and tab.count(css(".notes")) == 0
  })
}

test "having no note is agreed too, and whoever reserves next gets the note of that day" {
  play(() => {
    (staff, ann, id) = shelf_job()
    reserve_as_offered(ann, id, 1)
    correct_offcut(staff, 1, note: "$30")
    tab = ann.open_tab("/reservations/1")
    expect tab.texts(css(".notes > *")) == ["Note when reserved", "No note", "Note now", "$30"]

    ann.send(releasing_offcut(ann, 1))
    reserve_as_offered(ann, id, 1)
    details = ann.send(Server.reservations.one(1))
    expect details.note == "$30" and details.note_now is none
  })
}
