# Offcuts That Fit Your Project

A lumberyard's board of leftover sheets. Staff post each offcut's material, size and grain. Customers
keep cutting lists, see the offcuts ranked by how much of a list they cover, look at the cutting diagram
and reserve one. Staff print the diagram at the counter, and hand the offcut over or release it.
NOTES.md has the rules, and the questions that the spec left open.

## Starting it

It's a web page and its server, written in Stet, and its tests and `stet run --watch` need Node 22.15
or later.

    ADMIN_EMAIL=you@example.com ADMIN_PASSWORD=a-long-password stet run --watch

Open http://127.0.0.1:8081, sign in as that admin, and post an offcut under Stock. Anyone can join as a
customer, with a code that's mailed to them, and `stet run` prints that mail. Admins make people staff
under People, and can demote or disable each other. Staff can invite customers and disable them. With no
settings it starts too, but has no staff to post anything.

    stet test --scripts   # the tests, and the built server with 1,000 offcuts (that needs Python 3)
    stet prove            # the proofs
    stet accept           # records the stored types, after they change
    stet release          # writes a release of the server, with the page in it, to out/

## How sure each rule is

**Proved** of the layout that's made for any offcut, blade and list (share/guarantees.stet and
share/packing.stet):
- Every piece lies inside the offcut, is of its material and thickness, and has its grain the right way.
- No two pieces overlap or come within the blade's width of each other.
- The pieces lie in straight strips, with room for the blade to run the whole way between those.
- It has no piece more often than it was asked for, and is empty only if no piece would fit by itself.

**Proved** of every mutation, including any that's added later (src/state.stet):
- No change hands a reserved offcut to another customer, and nobody reserves in someone else's name.
- Only its customer or the staff can end a reservation, and only its customer can change a list.
- Only staff can post, change or remove an offcut, or set the blade. No offcut's number is used twice.

**Proved** of one function each:
- Reserve refuses an offcut that's already reserved. The words that it uses are only tested.
- What a list still needs is its pieces less the ones that are taken. Finding those is only tested.
- The ranking is in order of the area that's covered. Its ties and percentages are only tested.
- A list can be read only as its customer, and a reservation only as its customer or the staff. The
  compiler checks that nothing but the store's rules has another way in. That no reply gives away a
  copy is only tested.

**Checked on every change,** which is refused if it would break one, and tested:
- A reservation's layout is sound, is for that offcut and the saw's blade, and never changes.
- No piece is reserved twice, and a reserved piece stays on its list.
- A reserved offcut stays in the yard until it's collected, and a collection is final.

**Only tested:** that pieces go in largest first, which is also compared with a plain model; that you
get the layout that you saw; what happens when people act at once, a reply
is lost or the server crashes; and everything that the page shows, including the diagram.

The proofs take Stet's store on trust. Nothing claims that a layout is the best one possible.

## Finding your way

- share/ has the woodwork, which both sides use. layout.stet says what's safe to cut, and packing.stet
  and strips.stet make the layouts.
- src/ is the server. state.stet and rules.stet have the saved data and its rules, and access.stet
  says who may see what.
- site/ is the page, which starts in site/src/app.stet.
- The .tests files are the tests, and package.stet limits what the program can access.

The page uses Stet's look, data tables, zoomable, dialogs, menus, toasts, tooltips and icons. It leaves out the
combobox, since a plain select suits eleven materials, and tabs, since a list and its offcuts are meant
to be seen together. The board and the ranking are cards, and not data tables, since each is mostly a
drawing. People is still the starter's list.

## Putting it online
Stet's pages are experimental, and `stet doc KNOWN.pages` lists their known bugs.

For a hosting service, run `stet release --verify --target x86_64-linux-gnu` and then `stet deploy docker`, which adds a Dockerfile and out/backup. Ship everything in out/, and give it these settings. `stet doc DEPLOY BACKUPS` has the rest.
- HOST=0.0.0.0 serves other machines, and PORT is 8080 by default. HOSTS lists the names that people call it by, separated by commas, such as notes.example.com or a router's nas.lan or nas.fritz.box. The server refuses any other, apart from an address or a local name such as localhost.
- STET_BEHIND_PROXY=https says that a proxy in front of it handles TLS. With no proxy, as on a local network, set it to `none`. Passwords and cookies then travel unencrypted.
- DATA is the folder that it saves in, which has to be on a disk that lasts. After the first start, set DATA_THERE=1, so that it won't start empty if that disk is missing. Back it up with `out/backup --from FOLDER --to NEW_FOLDER`, and never with cp.
- ADMIN_EMAIL and ADMIN_PASSWORD add an admin. Use an address that's yours, since its mail can reset the password. If no admin can sign in, a new address adds another.
- SMTP is the mail relay's HOST:PORT, and SMTP_LOGIN is user:password@HOST if it needs a login. MAIL_FROM is the sender's address, and SITE_URL is where a mail's links lead.
