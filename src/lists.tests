import test_tabs { BrowserTab, css, role }
import server/scenarios { TestClient, kill, start }
import server/two_worlds
import ../share/cutting_list { LineDetails }
import ../share/samples { mdf }
import ./account { joined, signed_in }
import ./main { play }
import ./pieces
import ./helpers/actions { new_list }
import ./helpers/birch_jobs { birch_line, post_birch, save_bookcase }
import ./helpers/prying { do_own_business, pry_into_list }

fn lines_of(customer: TestClient, id: Str) -> List<cutting_list.Line> {
  customer.send(Server.lists.one(id)).lines.map(own => own.line)
}

test "a list outlasts a restart, and a removed piece's letter isn't used again" with scenarios {
  play(() => {
    ann = joined("ann")
    id = save_bookcase(ann)
    ann.send(Server.pieces.remove(id, Seen.of(lines_of(ann, id)[1])))
    kill()
    start([])
    ann.send(Server.pieces.add(id, birch_line("Top", 900, 300, 1)))
    expect lines_of(ann, id).map(it => "{it.piece.letter()} {it.piece.name}") == ["A Side", "C Top"]
  })
}

test "a piece whose material has no grain is saved without one" with scenarios {
  play(() => {
    ann = joined("ann")
    id = new_list(ann, "Box", [LineDetails { ..birch_line("Lid", 300, 200, 1), stock: mdf }])
    expect lines_of(ann, id)[0].piece.grain is none
  })
}

test "a list may have 200 pieces, and a customer 30 lists" with scenarios {
  play(() => {
    ann = joined("ann")
    slats = birch_line("Slat", 600, 40, 199)
    id = new_list(ann, "Fence", [slats, birch_line("Rail", 900, 60, 1)])
    too_many = "A list can have 200 pieces, and that would make 201."
    expect ann.send(Server.pieces.add(id, birch_line("Cap", 90, 90, 1))) fails e
      and e.message == too_many
    one_more = Edit.of(slats, LineDetails { ..slats, quantity: 200 })
    expect ann.send(Server.pieces.change(id, 0, one_more)) fails e and e.message == too_many

    for _ in 2..=30 { _ = new_list(ann, "Box", []) }
    expect new_list(ann, "Box", []) fails e and e.message.starts_with("You can keep 30 lists.")
    _ = new_list(joined("bo"), "Box", [])
  })
}

test "a screen that's out of date can't overwrite or delete what has changed" with scenarios {
  play(() => {
    ann = joined("ann")
    id = save_bookcase(ann)
    seen = ann.send(Server.lists.one(id))
    sides = seen.lines[0].line
    _ = ann.send(
      Server.pieces.change(id, 0, Edit.of(sides.details(), birch_line("Side", 850, 300, 2)))
    )

    stale = Edit.of(sides.details(), birch_line("Side", 700, 300, 2))
    expect ann.send(Server.pieces.change(id, 0, stale)) fails e and e.code == "changed_elsewhere"
    expect ann.send(Server.pieces.remove(id, Seen.of(sides))) fails e
      and e.code == "changed_elsewhere"
    expect ann.send(Server.lists.delete(Seen.of(seen))) fails e and e.code == "changed_elsewhere"
    expect lines_of(ann, id).map(line => line.piece.length) == [850, 450]
  })
}

test "neither another customer nor the staff can open or change a list" with scenarios {
  play(() => {
    ann = joined("ann")
    id = save_bookcase(ann)
    seen = ann.send(Server.lists.one(id))
    for other in [joined("bo"), signed_in("admin")] {
      expect other.send(Server.lists.mine()).is_empty()
      expect other.send(Server.lists.one(id)) fails e and e.kind is :not_found
      expect other.send(Server.lists.delete(Seen.of(seen))) fails e and e.kind is :not_found
      expect other.send(Server.pieces.add(id, birch_line("Top", 900, 300, 1))) fails e
        and e.kind is :not_found
    }
  })
}

test "nothing that anyone else is sent depends on what's on a list" with scenarios {
  set_time_limit(5m)
  two_worlds.run(play, worlds => {
    (ann, bo, staff) = (joined("ann"), joined("bo"), signed_in("admin"))
    _ = post_birch(staff, 1000, 600)
    id = new_list(ann, "Bookcase", [])
    _ = worlds.secretly_either(
      owner: ann,
      outsiders: [bo, staff],
      () => ann.post_call(Server.pieces.add(id, birch_line("Side", 800, 300, 2))),
      () => ann.post_call(Server.pieces.add(id, birch_line("Door", 2000, 700, 1))),
    )

    for outsider in [bo, copy staff] {
      pry_into_list(outsider, id, 0, birch_line("Side", 800, 300, 2))
      do_own_business(outsider, staff)
    }
  })
}

// ## Through the page

fn add_piece(tab: BrowserTab, name: Str, length: Str, width: Str, quantity: Str) {
  tab.type("Piece name", name)
  tab.type(role(:field, "Length"), length)
  tab.type(role(:field, "Width"), width)
  tab.type("How many", quantity)
  tab.click("Add piece")
}

test "a customer starts a list, and chooses its material only once" with scenarios, test_tabs {
  play(() => {
    tab = joined("ann").open_tab("/lists")
    tab.type("Project name", "Bookcase")
    tab.click("Start a list")
    tab.type("Material", "Birch plywood")
    tab.type("Thickness", "18")
    tab.type("Grain", "Along the width")
    add_piece(tab, "Side", "800", "300", "2")
    add_piece(tab, "Shelf", "450", "5", "3")
    expect tab.is_visible("Enter whole millimeters, from 10 to 6,000.")
    add_piece(tab, "Shelf", "450", "250", "3")

    expect tab.texts(css("td .letter")) == ["A", "B"] and tab.texts(css(".needed")) == ["2", "3"]
    expect tab.texts(css("td .two-lines > *")) == [
      "Side", "18 mm Birch plywood", "800 × 300", "Grain along 300",
      "Shelf", "18 mm Birch plywood", "450 × 250", "May be turned",
    ]
    tab.visit("/lists")
    expect tab.has_text(css(".tile"), "5 pieces")
  })
}

test "a customer changes and removes pieces, and renames and deletes a list"
    with scenarios, test_tabs {
  play(() => {
    ann = joined("ann")
    tab = ann.open_tab("/lists/{save_bookcase(ann)}")
    tab.click("Change Shelf")
    tab.type(css("dialog [aria-label=Width]"), "280")
    tab.click("Save")
    tab.click("Remove Side")
    tab.click("Remove it")
    expect tab.texts(css(".piece-size")) == ["450 × 280"]

    tab.click("List options")
    tab.click("Rename")
    tab.type("Project name", "Shelves")
    tab.click("Save")
    expect tab.texts(css("h1")) == ["Shelves"]
    tab.click("List options")
    tab.click("Delete")
    tab.click("Delete it")
    expect tab.address() == "/lists" and tab.count(css(".tile")) == 0
  })
}
