// Staff tell customers apart by their email addresses, which no other customer sees.
import test_tabs { becomes_true, css, wait }
import server/scenarios { TestClient, anonymous, checkpoint }
import server/two_worlds
import ./account { mailed_code, signed_in }
import ./counter
import ./main { play }
import ./people
import ./reservations
import ./reset
import ./helpers/actions { releasing_offcut, reserve_as_offered, reserving_offcut }
import ./helpers/mdf_jobs { post_mdf, save_shelves }
import ./helpers/prying { do_own_business }
import ./helpers/screens { follow_links }

with scenarios, test_tabs

// Someone called Pat joins, with the address `mailbox`@example.com.
fn pat_at(mailbox: Str) -> TestClient {
  (address, since) = ("{mailbox}@example.com", checkpoint())
  anonymous().send(Server.account.join("Pat", address, "a-password", none))
  anonymous().send(Server.account.join("Pat", address, "a-password", mailed_code(mailbox, since)))
  signed_in(mailbox)
}

// Returns the staff and two Pats, in a yard with two offcuts.
fn two_pats() -> (TestClient, TestClient, TestClient) {
  staff = signed_in("admin")
  for _ in 1..=2 { _ = post_mdf(staff, 603, 400) }
  (staff, pat_at("a"), pat_at("b"))
}

test "the counter shows each address on its own row and reservation, and its search finds one" {
  play(() => {
    (staff, a, b) = two_pats()
    reserve_as_offered(a, save_shelves(a, 2), 2)
    counter = staff.open_tab("/counter")
    reserve_as_offered(b, save_shelves(b, 2), 1)
    expect becomes_true(500ms, () => counter.is_visible("b@example.com"))
    expect counter.texts(css("tbody td:nth-child(-n+2)"))
      == ["Pat a@example.com", "#2", "Pat b@example.com", "#1"]

    counter.type("Search", "b@example")
    wait(1s)
    expect counter.texts(css("tbody .tag")) == ["#1"]
    counter.click("#1 for Pat")
    expect counter.texts(css(".facts dd"))[..2] == ["Pat", "b@example.com"]
  })
}

test "an open reservation's address changes when a namesake takes its place" {
  play(() => {
    (staff, a, b) = two_pats()
    by_b = reserving_offcut(b, save_shelves(b, 2), 1)
    reserve_as_offered(a, save_shelves(a, 2), 1)
    counter = staff.open_tab("/counter/1")
    expect counter.is_visible("a@example.com")

    counter.set_network(:offline)
    a.send(releasing_offcut(a, 1))
    b.send(by_b)
    counter.set_network(:ok)
    expect becomes_true(30s, () => counter.is_visible("b@example.com"))
    expect not counter.is_visible("a@example.com")
  })
}

test "a customer isn't shown another's address on any screen, or given it if they ask" {
  play(() => {
    (staff, a, b) = two_pats()
    reserve_as_offered(a, save_shelves(a, 2), 1)
    reserve_as_offered(b, save_shelves(b, 2), 2)
    b_id = copy staff.send(Server.reservations.one(2)).customer_id
    expect a.send(Server.counter.address_of(b_id)) fails e and e.kind is :forbidden
    expect a.send(Server.counter.addresses()) fails e and e.kind is :forbidden

    tab = a.open_tab("/")
    for screen in follow_links(tab) + ["/counter", "/counter/1", "/counter/2", "/reservations/2"] {
      tab.visit(screen)
      expect not tab.screen().contains("b@example")
    }
  })
}

// The outsider would repeat the other's sign-in, password and all, so that route is left to the
// test of addresses in access.tests.
test "nothing that a customer is sent depends on the address of another who has reserved" {
  set_time_limit(5m)
  two_worlds.run(play, except: ["POST /_calls/account/sign_in"], worlds => {
    (staff, a, since) = (signed_in("admin"), pat_at("a"), checkpoint())
    _ = worlds.secretly_either(
      owner: staff,
      outsiders: [a],
      () => staff.post_call(Server.people.invite("Pat", "b@example.com", :customer)),
      () => staff.post_call(Server.people.invite("Pat", "c@example.com", :customer)),
    )

    is_b = staff.send(Server.people.list()).any(person => person.email == "b@example.com")
    mailbox = if is_b { "b" } else { "c" }
    anonymous().send(Server.reset.set_password(mailed_code(mailbox, since), "a-password"))
    for pat in [copy a, signed_in(mailbox)] {
      reserve_as_offered(pat, save_shelves(pat, 2), post_mdf(staff, 603, 400))
    }

    do_own_business(a, staff)
  })
}
