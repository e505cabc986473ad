// Disabling or demoting an admin withdraws the invitations that could let them back in.
import tasks
import test_tabs { BrowserTab, css, wait }
import server/scenarios { TestClient, anonymous, checkpoint, kill, start }
import ./account { mailed_code, signed_in }
import ./main { play }
import ./people { id_of, invited }
import ./reset
import ./roles { Role }

with scenarios, test_tabs

// Returns the code in their link.
fn invite(sender: TestClient, name: Str, role: Role) -> Text {
  since = checkpoint()
  sender.send(Server.people.invite(name, "{name}@example.com", role))
  mailed_code(name, since)
}

fn link_works(code: Str) -> Bool {
  anonymous().post_call(Server.reset.set_password(code, "a-password")).status() == 200
}

fn listed(admin: TestClient) -> Text {
  admin.send(Server.people.list()).map(person => Text(person.email.cut('@').0)).sorted().join(" ")
}

// Two admins have each sent two invitations. Returns the first admin, and each code by its name.
fn four_invitations() -> (TestClient, Map<Text, Text>) {
  (c, (d, _)) = (signed_in("admin"), invited("d", :admin))
  var codes = Map<Text, Text>()
  codes["d2"] = invite(d, "d2", :admin)
  codes["d3"] = invite(d, "d3", :customer)
  d.open_tab("/people").click("Make d3@example.com admin")
  codes["s"] = invite(c, "s", :staff)
  codes["k"] = invite(c, "k", :customer)
  (c, codes)
}

fn tells_of_withdrawal(office: BrowserTab) -> Bool { office.screen().contains("withdrawn") }

test "disabling or demoting an admin withdraws each staff or admin invitation, for good" {
  set_time_limit(2m)
  play(() => {
    (c, codes) = four_invitations()
    office = c.open_tab("/people")
    button =
      each("Disable d@example.com", "Make d@example.com staff", "Make d@example.com customer")
    office.click(button)
    expect listed(c) == "admin d k" and office.count(css("main li")) == 3
    wait(1m)
    expect office.is_visible(
      "The invitations for d2@example.com, d3@example.com and s@example.com were withdrawn."
    )

    office.close()
    if each(false, true) {
      kill()
      start([])
      expect c.post_call(Server.people.set_disabled(id_of(c, "d"), false)).status() == 200
    }

    wait(11m)  // No second link is mailed within ten minutes anyway.
    since = checkpoint()
    for name in ["d2", "d3", "s"] {
      expect not link_works(codes[name])
      anonymous().send(Server.reset.send_link("{name}@example.com"))
    }

    wait(1m)
    expect since.outgoing_calls("MAIL").is_empty() and listed(c) == "admin d k"
    expect link_works(codes["k"]) and link_works(invite(c, "s", :staff))
  })
}

test "disabling staff or an invited admin withdraws nothing, and an accepted account stays" {
  play(() => {
    ((c, codes), _) = (four_invitations(), invited("e", :staff))
    office = c.open_tab("/people")
    for name in ["e", "d3"] { office.click("Disable {name}@example.com") }
    expect listed(c) == "admin d d2 d3 e k s" and not tells_of_withdrawal(office)

    expect link_works(codes["s"])
    office.click("Disable d@example.com")
    expect listed(c) == "admin d e k s" and tells_of_withdrawal(office)
    expect office.is_visible(
      "The invitations for d2@example.com and d3@example.com were withdrawn."
    )
    expect signed_in("s").send(Server.account.is_staff())
  })
}

test "whoever disabled the admin is told what was withdrawn, even if the first reply is lost" {
  play(() => {
    (c, _) = (signed_in("admin"), invited("d", :admin))
    _ = invite(c, "s", :staff)
    office = c.open_tab("/people")
    office.set_network(:lost_reply(1))
    office.click("Disable d@example.com")
    wait(30s)
    expect office.is_visible("The invitation for s@example.com was withdrawn.")
  })
}

test "an invitation that an admin sends as they're being removed doesn't outlast them" {
  play(() => {
    (c, (d, d_id)) = (signed_in("admin"), invited("d", :admin))
    removal = each(Server.people.set_disabled(d_id, true), Server.people.set_role(d_id, :staff))
    simulate(only: [], () => {
      statuses = tasks.map_index(2, i => if i == 0 {
        c.post_call(removal).status()
      } else {
        d.post_call(Server.people.invite("d2", "d2@example.com", :admin)).status()
      })

      expect statuses[0] == 200 and listed(c) == "admin d"
    })
  })
}

data Account { role: Role, is_invited: Bool, is_disabled: Bool = false }

type Name = ada | abe | sam | cy | new_admin | new_staff | new_customer
type Action = give(Role) | disable | enable | invite(Role)
data Step { name: Name, action: Action }

table Name.first_account(self) -> Account {
  :ada or :abe  => Account { role: :admin, is_invited: false }
  :sam          => Account { role: :staff, is_invited: false }
  :cy           => Account { role: :customer, is_invited: false }
  :new_admin    => Account { role: :admin, is_invited: true }
  :new_staff    => Account { role: :staff, is_invited: true }
  :new_customer => Account { role: :customer, is_invited: true }
}

// Takes the step in a plain model of People, and returns whose invitations it withdraws.
fn take_step(edit accounts: Map<Name, Account>, step: Step) -> List<Name> {
  was = copy accounts.get(step.name)
  match step.action {
    :give(role) => accounts[step.name].role = role
    :disable => accounts[step.name].is_disabled = true
    :enable => accounts[step.name].is_disabled = false
    :invite(role) => accounts[step.name] = Account { role, is_invited: true }
  }

  before = was else return []
  now = copy accounts[step.name]
  is_lessened = now.role is not :admin or (now.is_disabled and not before.is_disabled)
  if before.role is not :admin or before.is_invited or not is_lessened { return [] }

  ended = Name.all.filter(name => {
    accounts.get(name) is some(it) and it.is_invited and it.role is not :customer
  })

  accounts.retain((name, _) => not ended.has(name))
  ended
}

test "whatever an admin does under People, invitations go just when a plain model says so" (
  steps: [Step; 8],
) {
  set_time_limit(5m)
  play(() => {
    admin = signed_in("admin")
    var accounts = Map.of(Name.all, name => (name, name.first_account()))
    for name, account in accounts {
      code = invite(admin, name.name, account.role)
      if not account.is_invited { expect link_works(code) }
    }

    for step in steps {
      (name, account) = (step.name.name, copy accounts.get(step.name))
      is_possible = if step.action is :invite(_) {
        account is none or (account?.is_invited == true and account?.is_disabled == false)
      } else {
        account is not none
      }

      if not is_possible { continue }
      reply = match step.action {
        :give(role) => admin.post_call(Server.people.set_role(id_of(admin, name), role))
        :disable => admin.post_call(Server.people.set_disabled(id_of(admin, name), true))
        :enable => admin.post_call(Server.people.set_disabled(id_of(admin, name), false))
        :invite(role) => admin.post_call(Server.people.invite(name, "{name}@example.com", role))
      }

      ended = take_step(edit accounts, step)
      everyone = admin.send(Server.people.list())
      expect reply.status() == 200
      for other in Name.all {
        address = "{other.name}@example.com"
        expect everyone.first_where(it => it.email == address).map(it => Account {
          role: it.role,
          is_invited: it.is_invited,
          is_disabled: it.is_disabled,
        }) == accounts.get(other)

        expect reply.contains(address) == ended.has(other)
      }
    }
  })
}
