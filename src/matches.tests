import test_tabs { becomes_true, css }
import server/scenarios
import ../share/cutting_list { LineDetails }
import ../share/material { Stock }
import ../share/samples { birch, birch_sheet, mdf }
import ../share/sheet { Sheet }
import ./account { joined, signed_in }
import ./main { play }
import ./stock { OffcutDetails }
import ./helpers/actions { new_list, set_blade }
import ./helpers/birch_jobs { birch_line, post_birch, save_bookcase }
import ./helpers/screens { drawn_pieces }

// The shares are out of the bookcase's 817,500 mm².
test "offcuts are ranked by the area that they cover, and then by their own"
    with scenarios, test_tabs {
  play(() => {
    (staff, ann) = (signed_in("admin"), joined("ann"))
    _ = post_birch(staff, 1400, 250)  // Three shelves are 337,500.
    _ = post_birch(staff, 2440, 1220)
    _ = post_birch(staff, 1603, 300)  // Two sides are 480,000, though they're fewer pieces.
    _ = post_birch(staff, 1603, 553)  // This holds it all too, and is smaller.
    _ = post_birch(staff, 1602, 300)  // A side and a shelf are 352,500.
    _ = post_birch(staff, 1400, 250)

    tab = ann.open_tab("/lists/{save_bookcase(ann)}")
    expect tab.texts(css(".matches .tag")) == ["#4", "#2", "#3", "#5", "#1", "#6"]
    expect tab.texts(css(".coverage strong")) == ["100%", "100%", "58%", "43%", "41%", "41%"]
    expect tab.texts(css(".coverage .muted"))[1..5]
      == ["5 of 5 pieces", "2 of 5 pieces", "2 of 5 pieces", "3 of 5 pieces"]
    expect tab.has_text(css(".matches li:first-child"), "Best fit")
      and tab.count(css(".matches .badge")) == 1
    expect drawn_pieces(tab, ".matches li:first-child")
      == ["0,0 800×300", "803,0 800×300", "0,303 450×250", "453,303 450×250", "906,303 450×250"]
  })
}

test "an offcut of the wrong thickness, size or grain isn't offered" with scenarios, test_tabs {
  play(() => {
    (staff, ann) = (signed_in("admin"), joined("ann"))
    thin = Sheet { ..birch_sheet(2440, 1220), stock: Stock { ..birch, thickness: 12 } }
    for sheet in [thin, birch_sheet(449, 1220), birch_sheet(2440, 449, grain: :along_width)] {
      _ = staff.send(Server.stock.post(OffcutDetails { sheet }))
    }

    tab = ann.open_tab("/lists/{save_bookcase(ann)}")
    expect tab.has_text(css(".workbench .empty"), "No free offcut fits yet.")

    sheet = birch_sheet(250, 450, grain: :along_width)
    _ = staff.send(Server.stock.post(OffcutDetails { sheet }))
    expect becomes_true(5s, () => drawn_pieces(tab, ".matches") == ["0,0 250×450"])
  })
}

test "a wider blade changes what fits" with scenarios {
  play(() => {
    (staff, ann) = (signed_in("admin"), joined("ann"))
    _ = post_birch(staff, 1603, 300)
    id = save_bookcase(ann)
    set_blade(staff, 4)
    layout = copy ann.send(Server.matches.ranked(id, 1)).items[0].layout
    expect layout.placements.map(it => (it.piece.name, it.x)) == [("Side", 0), ("Shelf", 804)]
  })
}

test "a share is never rounded up to 100%, or down to nothing" with scenarios, test_tabs {
  play(() => {
    (staff, ann) = (signed_in("admin"), joined("ann"))
    _ = (post_birch(staff, 2000, 1000), post_birch(staff, 50, 50))
    id = new_list(ann, "Table", [birch_line("Top", 2000, 1000, 1), birch_line("Pad", 50, 50, 1)])
    expect ann.open_tab("/lists/{id}").texts(css(".coverage strong")) == ["99%", "<1%"]
  })
}

test "a small piece doesn't use 0% of a large offcut" with scenarios, test_tabs {
  play(() => {
    (staff, ann) = (signed_in("admin"), joined("ann"))
    _ = post_birch(staff, 2440, 1220)
    id = new_list(ann, "Table", [birch_line("Pad", 100, 100, 1)])
    expect ann.open_tab("/lists/{id}/offcuts/1").is_visible("Your pieces use <1% of the offcut.")
  })
}

// The list has the offcut's area, and only the slat fits, so its share of each is the same.
test "every share on every screen is rounded down, and is <1% below that"
    with scenarios, test_tabs {
  play(() => {
    (staff, ann) = (signed_in("admin"), joined("ann"))
    _ = post_birch(staff, 2000, 1000)
    (length, share) = each((10, "<1%"), (199, "<1%"), (200, "1%"), (399, "1%"), (1990, "9%"))
    id = new_list(ann, "Table", [
      birch_line("Slat", length, 100, 1),
      LineDetails { ..birch_line("Top", 2000, 900, 1), stock: mdf },
      LineDetails { ..birch_line("Rail", 2000 - length, 100, 1), stock: mdf },
    ])

    for (address, count) in [("/", 1), ("/lists/{id}", 1), ("/lists/{id}/offcuts/1", 2)] {
      words = ann.open_tab(address).screen().words().list()
      expect words.filter(word => word.ends_with("%")) == List.filled(count, share)
    }
  })
}

test "the ranking goes on over a second page" with scenarios, test_tabs {
  play(() => {
    (staff, ann) = (signed_in("admin"), joined("ann"))
    for number in 1..=13 { _ = post_birch(staff, 1000 - number, 300) }
    tab = ann.open_tab("/lists/{save_bookcase(ann)}")
    tab.click("Next")
    expect tab.texts(css(".matches .tag")) == ["#1"] and not tab.is_visible("Best fit")
  })
}

test "the diagram and its steps show where each piece is cut" with scenarios, test_tabs {
  play(() => {
    (staff, ann) = (signed_in("admin"), joined("ann"))
    _ = post_birch(staff, 1300, 600)
    tab = ann.open_tab("/lists/{save_bookcase(ann)}")
    tab.click("Offcut #1, 1300 × 600 mm")

    // A second side would need 603 mm. The rest is 577,500 mm², and the offcut is 780,000.
    expect drawn_pieces(tab, ".diagram")
      == ["0,0 800×300", "803,0 450×250", "0,303 450×250", "453,303 450×250"]
    expect tab.texts(css(".label text"))[..4] == ["A · Side", "800 × 300", "B · Shelf", "450 × 250"]
    expect tab.attribute(css(".label:nth-of-type(2)"), "transform")
      == "translate(1028 125) rotate(0)"
    expect tab.texts(css(".dimensions text")) == ["1300 mm", "600 mm"]
    expect tab.attribute(css(".strip-cuts"), "d") == "M0,301L1328,301M0,554L1328,554"
    expect tab.texts(css(".coverage p")) == ["70% of what you need", "4 of 5 pieces"]
    expect tab.is_visible("Your pieces use 74% of the offcut.")
    expect tab.texts(css(".steps h3, .steps .two-lines > *")) == [
      "Strip 1: 300 mm wide",
      "1 × Side",
      "Cut to 800 mm",
      "1 × Shelf",
      "Cut to 450 mm, then trim to 250 mm",
      "Strip 2: 250 mm wide",
      "2 × Shelf",
      "Cut to 450 mm",
    ]
  })
}

test "on an offcut whose grain runs across, pieces and cuts are turned" with scenarios, test_tabs {
  play(() => {
    (staff, ann) = (signed_in("admin"), joined("ann"))
    _ = staff.send(Server.stock.post(OffcutDetails {
      sheet: birch_sheet(600, 1300, grain: :along_width),
    }))

    tab = ann.open_tab("/lists/{save_bookcase(ann)}/offcuts/1")
    expect drawn_pieces(tab, ".diagram")
      == ["0,0 300×800", "0,803 250×450", "303,0 250×450", "303,453 250×450"]
    expect tab.attribute(css(".strip-cuts"), "d") == "M301,0L301,1343M554,0L554,1343"
    expect tab.has_text(css("main"), "Cut the strips along the width first")
    expect tab.texts(css(".steps small"))[0] == "Cut to 800 mm"

    // The grain's first line starts at the top edge, and ends at the bottom one.
    first_line = copy (tab.attribute(css(".grain"), "d") else "").split('M').list()[1]
    expect first_line.contains(",0C") and first_line.ends_with(",1300")
  })
}

test "the steps allow for the saw's blade, and say how wide it is" with scenarios, test_tabs {
  play(() => {
    (staff, ann) = (signed_in("admin"), joined("ann"))
    set_blade(staff, 4)
    sheet = birch_sheet(404, 300, grain: :along_width)
    _ = staff.send(Server.stock.post(OffcutDetails { sheet }))
    id = new_list(ann, "Box", [LineDetails { ..birch_line("End", 300, 200, 2), grain: none }])
    tab = ann.open_tab("/lists/{id}/offcuts/1")
    expect tab.has_text(css("main"), "4 mm is left for the blade")
    expect tab.texts(css(".steps h3, .steps .two-lines > *")) == [
      "Strip 1: 200 mm wide",
      "1 × End",
      "Cut to 300 mm",
      "Strip 2: 200 mm wide",
      "1 × End",
      "Cut to 300 mm",
    ]
    expect drawn_pieces(tab, ".diagram") == ["0,0 200×300", "204,0 200×300"]
  })
}

test "a link to an offcut that's gone, or doesn't fit, says so" with scenarios, test_tabs {
  play(() => {
    (staff, ann) = (signed_in("admin"), joined("ann"))
    _ = post_birch(staff, 100, 100)
    id = save_bookcase(ann)
    tab = ann.open_tab("/lists/{id}/offcuts/1")
    expect tab.is_visible("None of the pieces that you need fit on this offcut.")
    tab.visit("/lists/{id}/offcuts/2")
    expect tab.is_visible("Sorry, offcut #2 is gone.")
  })
}
