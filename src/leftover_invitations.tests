// Disabling or demoting an admin withdraws the invitations that could let them back in.
import test_tabs { BrowserTab, css, wait }
import server/scenarios { TestClient, anonymous, checkpoint, kill, start }
import ./account { mailed_code, signed_in }
import ./main { play }
import ./people { id_of, invited }
import ./reset
import ./roles { Role }

with scenarios, test_tabs

// Returns the code in their link.
fn invite(sender: TestClient, name: Str, role: Role) -> Text {
  since = checkpoint()
  sender.send(Server.people.invite(name, "{name}@example.com", role))
  mailed_code(name, since)
}

fn link_works(code: Str) -> Bool {
  anonymous().post_call(Server.reset.set_password(code, "a-password")).status() == 200
}

fn listed(admin: TestClient) -> Text {
  admin.send(Server.people.list()).map(person => Text(person.email.cut('@').0)).sorted().join(" ")
}

// Two admins have each sent two invitations. Returns the first admin, and each code by its name.
fn four_invitations() -> (TestClient, Map<Text, Text>) {
  (c, (d, _)) = (signed_in("admin"), invited("d", :admin))
  var codes = Map<Text, Text>()
  codes["d2"] = invite(d, "d2", :admin)
  codes["d3"] = invite(d, "d3", :customer)
  d.open_tab("/people").click("Make d3@example.com admin")
  codes["s"] = invite(c, "s", :staff)
  codes["k"] = invite(c, "k", :customer)
  (c, codes)
}

fn tells_of_withdrawal(office: BrowserTab) -> Bool { office.screen().contains("withdrawn") }

test "disabling or demoting an admin withdraws each staff or admin invitation, for good" {
  set_time_limit(2m)
  play(() => {
    (c, codes) = four_invitations()
    office = c.open_tab("/people")
    button =
      each("Disable d@example.com", "Make d@example.com staff", "Make d@example.com customer")
    office.click(button)
    expect listed(c) == "admin d k" and office.count(css("main li")) == 3
    wait(1m)
    expect office.is_visible(
      "The invitations for d2@example.com, d3@example.com and s@example.com were withdrawn."
    )

    if each(false, true) {
      kill()
      start([])
      expect c.post_call(Server.people.set_disabled(id_of(c, "d"), false)).status() == 200
    }

    wait(11m)
    since = checkpoint()
    for name in ["d2", "d3", "s"] {
      expect not link_works(codes[name])
      anonymous().send(Server.reset.send_link("{name}@example.com"))
    }

    wait(1m)
    expect since.outgoing_calls("MAIL").is_empty() and listed(c) == "admin d k"
    expect link_works(codes["k"]) and link_works(invite(c, "s", :staff))
  })
}

test "disabling staff or an invited admin withdraws nothing, and an accepted account stays" {
  play(() => {
    ((c, codes), _) = (four_invitations(), invited("e", :staff))
    office = c.open_tab("/people")
    for name in ["e", "d3"] { office.click("Disable {name}@example.com") }
    expect listed(c) == "admin d d2 d3 e k s" and not tells_of_withdrawal(office)

    expect link_works(codes["s"])
    office.click("Disable d@example.com")
    expect listed(c) == "admin d e k s" and tells_of_withdrawal(office)
    expect office.is_visible(
      "The invitations for d2@example.com and d3@example.com were withdrawn."
    )
    expect signed_in("s").send(Server.account.is_staff())
  })
}
