# Offcuts That Fit Your Project

This is a web app that helps a lumberyard find customers for its leftover sheets. Staff post each offcut's
material, size and grain. Customers keep lists of the pieces that their projects need, and the app ranks the
offcuts by how much of a list each one covers. A customer looks at the cutting diagram and reserves the
offcut, and staff then cut it and hand it over. Until it's cut, either of them can release it.

A customer can also plan a whole list, and reserve all of the plan's offcuts in one go. The plan takes the
offcut that ranks first, then the first of the others for the pieces that remain, and so on. "Release all"
gives a list's offcuts back in one go.

SPEC.md is the owner's brief, and NOTES.md has the detailed rules.

## From an offcut to its collection

You need Stet, the language that the app is written in. Start the server from this folder:

    ADMIN_EMAIL=you@example.com ADMIN_PASSWORD=a-long-password stet run

It saves in the folder data, and this example takes it that there's nothing there yet.

1. **Post an offcut.** Open http://127.0.0.1:8080, and sign in with that address and password. Under
   Stock, choose MDF, and enter a thickness of 18, a length of 603, a width of 400 and the note "$24". Press
   "Post offcut". The page says "Posted. Write #1 on the sheet."
2. **Join as a customer.** Open the same address in a private window, and press "Create an account". Enter
   ann@example.com, the name Ann and a long password, and press "Join". The server prints the mail that it
   would have sent, headed "Your code to join". Enter that code, and press "Join" again.
3. **Make a list.** Under My lists, enter the project name Shelves, and press "Start a list". Describe a
   piece called Shelf, of which you need 2, in MDF with a thickness of 18, a length of 400 and a width of
   300. Press "Add piece". The offcut appears as the best fit, with "100% of what you need".
4. **See the diagram.** Press the offcut. The two shelves lie side by side, with 3 mm between them for the
   blade. The steps under it say "Strip 1: 400 mm wide", "2 × Shelf" and "Cut to 300 mm".
5. **Reserve it.** Press "Reserve this offcut". The page says "It's held for you. Ask for #1 at the cutting
   counter."
6. **Cut it and hand it over.** Back in the first window, open Counter and press Ann's name, which shows the
   diagram to print. Press "Mark as cut" before sawing and "Mark as collected" when Ann comes, and confirm
   each. Ann's window then says "This offcut has been collected."

Anyone can join as a customer. Under People, admins make people staff, and can demote or disable each
other. Staff can invite customers there, and disable them.

## Known limits

- A better layout or plan may exist. The app cuts in straight strips and never goes back on a choice, so a
  person might fit more pieces or use fewer offcuts.
- A plan that's worked out afresh doesn't point out a changed note, so read the notes again before you press
  "Reserve all".
- The pieces' colors repeat every ten letters, so A and K match.
- A right-to-left override in a customer's name can reverse the words that staff read after it, such as an
  offcut's number or an email address.

## What is proved

Stet proves these for every input. Apart from the sums in the cutting steps, they're all about the server.

- **Layouts are safe to cut.** Every piece lies inside the offcut, is of its material and thickness, and has
  its grain the right way. The pieces lie in straight strips, at least the blade's width apart. They go in
  largest first, and a layout is empty only if no piece would fit by itself. The cutting steps make each of
  its pieces at the right size.
- **The ranking is complete and in order.** It has each free offcut that could hold a needed piece, once,
  and the one that covers the most area is first. An offer has the same layout as the ranking.
- **A plan accounts for the whole list.** It uses only free offcuts, each once, and each piece that you need
  is either in it or listed as missing, with the right reason.
- **You get what you agreed to.** Reserve and "Reserve all" are accepted just when the list is yours, the
  offcuts are free, the layouts and notes that your page sent are still on offer, and you'd hold at most 10
  offcuts. Just those pieces come off your list. "Reserve all" needs one or more different offcuts, and takes
  all of them or none.
- **The other buttons act on the right reservation.** Releasing, marking as cut and collecting apply only to
  the reservation that the page sent, and are accepted just when the person may do that at its stage.
  Releasing puts just its pieces back. "Release all" frees just the list's offcuts that are neither cut nor
  collected, or none if they've changed since the page saw them.
- **No change can spoil the saved data,** even one that's added later. An offcut never passes from one
  customer to another while it's reserved, and no piece is reserved more often than its list has it. A
  reservation keeps its layout and its agreed note. An offcut that's been marked as cut or has left the yard
  is never free again. Only staff change the stock or the blade, or mark an offcut as cut or collected. The
  server also checks these rules as it makes each change, and won't start on data that's inconsistent.
- **Lists and reservations are private.** Only its customer can read a list, and only its customer or the
  staff can read a reservation. The board, your list and its offcuts, a ranking, an offer, a plan, your
  reservations and the counter give away nothing of someone else's list, apart from the reserved pieces that
  staff see. The board doesn't tell a customer who has reserved an offcut.

The proofs take Stet's store and sign-in on trust. They cover only calls that return, and say nothing about
how long a reply takes.

## What is only tested

- **The page is only tested.** That includes the diagram, the order and words of the cutting steps, printing
  and phones. It also includes that the page sends the layout, note, reservation and grain that you were
  looking at, and stops your press if an offer or a reservation has changed on the screen.
- Plain models check which way the strips run, that "Reserve all" agrees with reserving one offcut at a
  time, and that the other changes accept and save what they should.
- Examples check accounts, roles, the limits on lists, the hints on the board, the warning about a wider
  blade, and the words and order of refusals. A model checks which invitations are withdrawn.
- Scenes are played twice with different secrets, to check that nothing else gives away a list, a rack, an
  email address or who holds an offcut.
- Simulations try people acting at once, in a dozen or so orders each, as well as lost replies and crashes.
- The scripts in test/ run the built server on data from earlier releases, and with 1,000 offcuts. The
  slowest plan there takes a few seconds, and doesn't hold up other people.

## Working on it

The tests and `stet run --watch` need Node 22.15 or later, and the tests also need Chromium and Python 3.

    stet run --watch      # serves on port 8081, and takes each edit
    stet test --scripts   # runs the tests, and the scripts in test/
    stet prove            # checks the proofs
    stet accept           # records the saved types, after they change

share/ has the woodwork, which both sides use, src/ is the server, and site/ is the page. AGENTS.md says
where to start reading.

The page uses Stet's look, data tables, zoomable, dialogs, menus, toasts, tooltips, drafts and icons. It
leaves out the combobox, since a plain select suits eleven materials, and tabs, since a list and its
offcuts are meant to be seen together. The board, the ranking and a plan's offcuts are cards, and not data
tables, since each is mostly a drawing. The offcuts that a plan leaves out are a plain list, with nothing
to sort by. People is still the starter's list.

## Putting it online

Stet's pages are experimental, and `stet doc KNOWN.pages` lists their known bugs.

For a hosting service, run `stet release --verify --target x86_64-linux-gnu` and then `stet deploy docker`, which adds a Dockerfile and out/backup. Ship everything in out/, and give it these settings. `stet doc DEPLOY BACKUPS` has the rest.
- HOST=0.0.0.0 serves other machines, and PORT is 8080 by default. HOSTS lists the names that people call it by, separated by commas, such as notes.example.com or a router's nas.lan or nas.fritz.box. The server refuses any other, apart from an address or a local name such as localhost.
- STET_BEHIND_PROXY=https says that a proxy in front of it handles TLS. With no proxy, as on a local network, set it to `none`. Passwords and cookies then travel unencrypted.
- DATA is the folder that it saves in, which has to be on a disk that lasts. After the first start, set DATA_THERE=1, so that it won't start empty if that disk is missing. Back it up with `out/backup --from FOLDER --to NEW_FOLDER`, and never with cp.
- ADMIN_EMAIL and ADMIN_PASSWORD add an admin. Use an address that's yours, since its mail can reset the password. If no admin can sign in, a new address adds another.
- SMTP is the mail relay's HOST:PORT, and SMTP_LOGIN is user:password@HOST if it needs a login. MAIL_FROM is the sender's address, and SITE_URL is where a mail's links lead.
