// The search above the staff's two tables.
import test_tabs { css, wait }
import server/scenarios
import ./main { play }
import ./reservations { reserve_as_offered, yard_with_bookcase }

with scenarios, test_tabs

test "staff find the offcut that a customer asks for, by searching for #2" {
  play(() => {
    (staff, ann, id) = yard_with_bookcase()
    for number in 1..=2 { reserve_as_offered(ann, id, number) }
    tab = staff.open_tab("/counter")
    tab.type("Search", "#2")
    wait(1s)
    expect tab.texts(css("tbody .tag")) == ["#2"]
  })
}
