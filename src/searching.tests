// The search above the staff's two tables.
import test_tabs { css, wait }
import server/scenarios
import ./account { joined, signed_in }
import ./main { play }
import ./helpers/actions { marking_cut, reserve_as_offered, set_blade }
import ./helpers/birch_jobs { yard_with_bookcase }
import ./helpers/busy_yard { fill_the_racks, save_cabinet }

with scenarios, test_tabs

test "staff find the offcut that a customer asks for, by searching for #2" {
  play(() => {
    (staff, ann, id) = yard_with_bookcase()
    for number in 1..=2 { reserve_as_offered(ann, id, number) }
    tab = staff.open_tab("/counter")
    tab.type("Search", "#2")
    wait(1s)
    expect tab.texts(css("tbody .tag")) == ["#2"]
  })
}

test "a row is found by whatever its cells say, apart from a time" {
  set_time_limit(2m)
  play(() => {
    (staff, ann) = (signed_in("admin"), joined("ann"))
    fill_the_racks(staff)
    id = save_cabinet(ann)
    for number in [4, 5, 11] { reserve_as_offered(ann, id, number) }
    staff.send(marking_cut(staff, 5))
    set_blade(staff, 4)

    tab = staff.open_tab(each("/counter", "/stock"))
    rows = List.filled_by(tab.count(css("tbody tr")), i => {
      row = "tbody tr:nth-child({i + 1})"
      (copy tab.texts(css("{row} .tag"))[0], tab.texts(css("{row} td:not(:has(time, button))")))
    })

    expect rows.size >= 3
    for (tag, cells) in rows {
      for text in cells {
        tab.type("Search", text)
        wait(1s)
        expect tab.texts(css("tbody .tag")).has(tag)
      }
    }
  })
}
