import calls { Edit, Seen }
import server/access_test { Customer }
import server/scenarios { TestClient, anonymous }
import server/two_worlds
import ../share/cutting_list { Line, LineDetails }
import ../share/material { Stock }
import ../share/samples { birch, birch_sheet }
import ../share/sheet { Sheet }
import ./account { joined, signed_in }
import ./main { play }
import ./people { invited }
import ./pieces
import ./stock { OffcutDetails }
import ./helpers/actions {
  new_list, releasing_list, releasing_offcut, reserve_as_offered, reserving_plan,
}
import ./helpers/birch_jobs { birch_line }
import ./helpers/prying { do_own_business }

// This fails if a user can see or change what's another's, or use what's only for staff. It finds
// each export by itself. What the app is meant to share is listed here.
test "each route keeps users apart" with scenarios {
  set_time_limit(5m)
  access_test.run(play, set_up_users, [
    :shared("/_calls/account/join"),
    :shared("/_calls/reset/*"),
    :shared_reply("/_calls/board/*"),
  ])
}

// The test above lets a `:shared` route send anything. This one plays a scene twice, changing only
// a secret, and fails if any route then sends an outsider something different. Copy it for each
// thing that your app hides, such as a private title or a bid.
test "only staff can tell what a member's email address is" with scenarios {
  set_time_limit(5m)
  two_worlds.run(play, worlds => {
    (admin, (bo, _)) = (signed_in("admin"), invited("bo"))
    _ = worlds.secretly_either(
      owner: admin,
      outsiders: [bo, anonymous()],
      () => admin.post_call(Server.people.invite("Ann", "ann@example.com", :customer)),
      () => admin.post_call(Server.people.invite("Ann", "amy@example.com", :customer)),
    )

    do_own_business(bo, admin)
  })
}

// List what a lower role may use after `except`, so that a route that's added later is refused too.
const only_for_admins = """
  /_calls/people/* except /_calls/people/list /_calls/people/invite /_calls/people/withdraw
  /_calls/people/set_disabled
  """

// This is called for each of two users, on one server. If the test can't make an export work, it
// prints a line to add here, and a release waits for that.
fn set_up_users(name: Str) -> Customer {
  (user, signed_out, admin) = (joined(name), joined("old-{name}"), signed_in("admin"))
  expect signed_out.post("/_calls/sign_out", "").status() == 204
  ((clerk, _), (leaver, leaver_id)) =
    (invited("clerk-{name}", :staff), invited("left-{name}", :staff))
  use_the_yard(name, user, clerk)
  Customer {
    people: [user],
    staff: [copy admin, copy clerk],  // They may see every user's data.
    staff_only: ["/_calls/people/*", "/_calls/stock/*", "/_calls/counter/*"],
    refused: [(signed_out, "/_calls/account/my_name"), (clerk, only_for_admins)],
    leavers: [(leaver, admin.new_call(Server.people.set_disabled(leaver_id, true)))],
  }
}

// These are the calls that the test can't make up by itself, since their arguments have to agree.
// Every customer is offered the same offcuts, which the test would take for a leak. So each of the
// two works in a thickness of their own, and their matches can still be checked.
fn use_the_yard(name: Str, customer: TestClient, clerk: TestClient) {
  own_stock = Stock { ..birch, thickness: if name == access_test.names[0] { 12 } else { 15 } }
  sheet = Sheet { ..birch_sheet(1000, 600), stock: own_stock }
  number = clerk.send(Server.stock.post(OffcutDetails { sheet }))

  one = LineDetails { ..birch_line("{name} side", 800, 300, 1), stock: own_stock }
  id = new_list(customer, "{name} desk", [one, one])
  customer.send(Server.pieces.remove(id, Seen.of(Line(1, one))))
  _ = customer.send(Server.pieces.change(id, 0, Edit.of(one, LineDetails { ..one, quantity: 4 })))
  reserve_as_offered(customer, id, number)
  clerk.send(releasing_offcut(clerk, number))
  customer.send(reserving_plan(customer, id))
  customer.send(releasing_list(customer, id))
  reserve_as_offered(customer, id, number)
  customer.send(releasing_offcut(customer, number))
  reserve_as_offered(customer, id, number)
}
