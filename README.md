# Offcuts That Fit Your Project

A lumberyard's board of leftover sheets. Staff post each offcut's material, size and grain. Customers
keep cutting lists, see the offcuts ranked by how much of a list they cover, look at the cutting diagram
and reserve one. Staff print the diagram at the counter, mark the offcut as cut, and hand it over. They
can also release it, to the board or out of the yard. NOTES.md has the rules, and any open question.

A customer can also plan a whole list, see what the yard can't supply, and reserve all of the plan's
offcuts in one go. A plan takes the offcut that ranks first, again and again, and never goes back on a
choice. So **a better plan may exist,** which covers more of the list or uses fewer offcuts.
"Release all" gives a list's offcuts back in one go, apart from any that are cut or collected.

## Starting it

It's a web page and its server, written in Stet, and its tests and `stet run --watch` need Node 22.15
or later. The tests also need Chromium.

    ADMIN_EMAIL=you@example.com ADMIN_PASSWORD=a-long-password stet run --watch

Open http://127.0.0.1:8081, sign in as that admin, and post an offcut under Stock. Anyone can join as a
customer, with a code that's mailed to them, and `stet run` prints that mail. Admins make people staff
under People, and can demote or disable each other. Doing that withdraws every staff or admin
invitation that's still waiting. Staff can invite customers and disable them. With no settings it starts
too, but has no staff to post anything.

    stet test --scripts   # the tests, and the built server with 1,000 offcuts and on old data (Python 3)
    stet prove            # the proofs
    stet accept           # records the stored types, after they change
    stet release          # writes a release of the server, with the page in it, to out/

## How sure each rule is

What's proved is the server's side, and the arithmetic of the cutting steps. Where a rule says "that you
saw", the proof is about the layout, note, plan or reservation that your page sends. **That the page sends
what you read, and warns you if that changes on the screen, is only tested.**

**Proved** of the layout that's made for any offcut, blade and list (share/guarantees.stet and
share/packing.stet):
- Every piece lies inside the offcut, is of its material and thickness, and has its grain the right way.
- No two pieces overlap or come within the blade's width of each other.
- The pieces lie in straight strips, with room for the blade to run the whole way between those.
- It has no piece more often than it was asked for, and is empty only if no piece would fit by itself.
- Pieces go in largest first. One is left out only if the pieces that are at least as large leave no
  room for it, at the end of a strip or in a new one.
- Its cutting steps make each piece as often as the layout has it, at its own size and the way round that
  it lies, from a strip that's wide enough (site/src/steps.stet). Which strip that is, their order, their
  words and the diagram are only tested.

**Proved** of every change to the saved data, even by code that's added later (src/state.stet and
src/tallies.stet):
- No change hands a reserved offcut to another customer, and nobody reserves in someone else's name.
- No piece is reserved more often than its list has it, so a reserved piece stays on its list.
- A reservation is laid out for the blade that's set when it's made. It keeps that layout and its list,
  even if the blade changes. The warning about a wider blade is only tested.
- A reserved offcut stays in the yard, with the same material, size and grain, until it's released or
  collected.
- No new reservation leaves its account holding more than 10 uncollected offcuts.
- A reservation's agreed note is the one that its offcut had, and never changes. That includes a
  reservation from before notes were kept.
- Only staff can mark an offcut as cut. One that's been marked, or has left the yard, is never free again.
- Only staff can mark an offcut as collected. That's final, and is forgotten only when the list is deleted.
- Only its customer or the staff can end a reservation, and only its customer can change a list.
- Each list counts the offcuts released from it, so that "Release all" can tell that one has come and
  gone. That count only rises, and only its customer or the staff add to it.
- Only staff can post, change or remove an offcut, set the blade, write a notice or set someone else's
  name. No offcut's number is used twice.

Those proofs take it that the saved data was consistent to begin with. The server checks that as it
starts, and doesn't start otherwise.

**Proved** of reserving and releasing, as they're written today:
- Reserve is accepted just when the list is yours, the offcut is free, you hold fewer than 10, and the
  note and layout that you saw are still the ones on offer. It saves those in your name. Your list still
  needed the layout's pieces, and just those come off it.
- "Reserve all" is accepted just when the list is yours, the plan has one or more different offcuts, and
  they're all free and leave you holding at most 10. Each must still have the note and layout that you
  saw, when it's laid out for the pieces that those before it leave. Just those are saved in your name,
  and just their pieces come off the list, which still needed them. If it's refused, nothing changes.
- Release is accepted, from its customer or the staff, just when the reservation that they saw is still
  there and is neither cut nor collected. It frees the offcut and puts just its pieces back, and the
  customer gets a notice if someone else did it.
- "Mark as cut" is accepted likewise, from staff alone, and changes nothing but that mark.
- "Mark as collected" and "Release and remove" are accepted, from staff alone, just when the reservation
  that they saw is still there and isn't collected. Both take the offcut out of the yard. Collecting
  leaves its pieces off the list. Removing puts them back and gives the notice, in the same change.
- "Release all" is accepted just when the list is yours, it has an offcut that's neither cut nor
  collected, and its reservations are as you saw them, with none released since. It frees just the ones
  that are neither cut nor collected, and puts just their pieces back. They stop counting toward the
  limit, and nobody gets a notice. It never touches another list's offcuts, and a refusal changes nothing.

**Proved** of what the server answers today:
- What a list still needs is its pieces, less those on all of its reserved and collected offcuts, and
  those are the numbers that you're sent when you open it.
- You get a list, its ranking, its plan or an offer for it just when the list is yours.
- The ranking has each free offcut that could hold a needed piece, once, and no other. The one whose
  layout covers the most area is first. In a tie it's the smaller, and then the older. Each percentage is
  that area's share of what's needed, rounded down.
- An offer has the same layout and share as the ranking, and the offcut's note. It says that an offcut is
  gone just when it's neither free nor yours, and that it doesn't fit just when it's free and could hold
  no needed piece.
- A plan uses only free offcuts that you haven't left out, each once, and no more than the limit leaves
  room for. Each has its note and its usual layout, and ranks first for the pieces that those before it
  leave. The plan stops short of the limit only if nothing more fits.
- Each piece that you still need is either in the plan or listed as missing, with the first reason that
  applies. The plan has no other pieces, and its total is its share of the needed area, rounded down once.
- Whoever opens a reservation is sent its agreed note, and the offcut's too just when that's different.
  They're told whether it's cut, and get no warning about the blade if it is.

**Proved** of who can see what (src/access.stet and src/privacy.stet):
- Only its customer can read a list, and only its customer or the staff can read a reservation. The
  compiler checks that there's no other way in, apart from the checks on saved data.
- A reservation doesn't tell a customer its rack.
- The board, your list and its offcuts, a ranking, an offer, a plan, your reservations and the counter
  give away nothing of someone else's list, even to staff. Staff do see the pieces that are reserved.
- A customer can't tell who else has reserved an offcut, or for what, from the board or by trying to open
  that reservation. For an offer, a ranking, a plan and a refused Reserve, that's only tested.

None of that says anything about how long a reply takes.

**Checked as the server runs:** the rules in src/state.stet, again, on every change, and that any
layout that's saved is safe to cut. A change that fails one isn't saved.

**Only tested:**
- That the best of the four ways to run the strips is kept, and which way wins a tie. A plain model
  has to put each piece in the same place.
- The diagram and the steps as the page shows them. src/cutting.tests follows them on generated jobs,
  and has to end up with the layout's pieces.
- That a press is refused once if the reservation, note or layout has changed on the screen, and goes
  through if the screen has shown only what's current. src/helpers/witness.tests reads the screen on generated
  visits, by Back, links and reloads too.
- That a piece is saved with the grain that was chosen in its form, which the proofs begin from, even if
  the form was left and came back.
- That disabling or demoting an admin withdraws just the staff and admin invitations.
  src/leftover_invitations.tests has a plain model, and test/many_invitations.py withdraws 5,000.
- That every link leads to a screen, the screens fit a phone, the zoom buttons are clear of the sheet
  there, the pieces' colors differ, and a diagram prints whole. The rest of the page is tested by
  examples.
- That the other mutations accept what they should, and save what was asked for. src/yard_model.tests
  compares the server with a plain model, on generated days.
- That "Reserve all" agrees with pressing Reserve on each offcut in turn. The proofs give both the same
  pieces to lay out, but don't say that those are in the same order, which decides a tie. The model plans
  and reserves one offcut at a time, and an example has such ties.
- That an open plan stays as it is, and that the page keeps a refusal and what was left out.
- That the question for "Release all" names the offcuts that its request releases, and stays as it is
  while it's open.
- That a plan doesn't hold up other people. test/large_plan.py has a list of 200 pieces and 1,000 offcuts
  that are chosen to be slow. Its plan took 4 s when this was written, and with four of those under way,
  other calls were answered within 25 ms.
- That the other queries and all the mutations give away nothing of a list or a reservation, and that
  nothing else tells a customer an offcut's rack, by playing scenes with different secrets.
- That staff see the right email address at the counter, and that no customer is sent another's.
- That data from before the limit, the cut mark and the agreed note still opens (test/old_yard.py),
  and so does data from before releases were counted (test/uncounted_yard.py).
- The hints on the board and on the lists, when a wider blade is warned of, the limits on lists, the
  words of each refusal and which comes first, and accounts and roles.
- What happens when people act at once, a reply is lost or the server crashes. Each race is tried in
  only a dozen or so orders.

The proofs take Stet's store and its sign-in on trust, including that changes happen one at a time. They
cover only calls that return. Nothing claims that a layout or a plan is the best one possible.

## Finding your way

- share/ has the woodwork, which both sides use. layout.stet says what's safe to cut, precedence.stet
  says what "largest first" means, and packing.stet and strips.stet make the layouts.
- src/ is the server. state.stet and rules.stet have the saved data and its rules, tallies.stet
  has the words that claims use for it, and access.stet says who may see what. planner.stet chooses a
  plan's offcuts, plans.stet serves the plan, and reserving_all.stet reserves it. releasing_all.stet
  gives a list's offcuts back.
- site/ is the page, which starts in site/src/app.stet. watching.stet remembers what an offer's or a
  reservation's screen has shown, and any button that agrees to one of those has to go through it.
- The .tests files are the tests, and package.stet limits what the program can access.

The page uses Stet's look, data tables, zoomable, dialogs, menus, toasts, tooltips, drafts and icons. It
leaves out the combobox, since a plain select suits eleven materials, and tabs, since a list and its
offcuts are meant to be seen together. The board, the ranking and a plan's offcuts are cards, and not data
tables, since each is mostly a drawing. The offcuts that a plan leaves out are a plain list, with nothing
to sort by. People is still the starter's list.

## Putting it online
Stet's pages are experimental, and `stet doc KNOWN.pages` lists their known bugs.

For a hosting service, run `stet release --verify --target x86_64-linux-gnu` and then `stet deploy docker`, which adds a Dockerfile and out/backup. Ship everything in out/, and give it these settings. `stet doc DEPLOY BACKUPS` has the rest.
- HOST=0.0.0.0 serves other machines, and PORT is 8080 by default. HOSTS lists the names that people call it by, separated by commas, such as notes.example.com or a router's nas.lan or nas.fritz.box. The server refuses any other, apart from an address or a local name such as localhost.
- STET_BEHIND_PROXY=https says that a proxy in front of it handles TLS. With no proxy, as on a local network, set it to `none`. Passwords and cookies then travel unencrypted.
- DATA is the folder that it saves in, which has to be on a disk that lasts. After the first start, set DATA_THERE=1, so that it won't start empty if that disk is missing. Back it up with `out/backup --from FOLDER --to NEW_FOLDER`, and never with cp.
- ADMIN_EMAIL and ADMIN_PASSWORD add an admin. Use an address that's yours, since its mail can reset the password. If no admin can sign in, a new address adds another.
- SMTP is the mail relay's HOST:PORT, and SMTP_LOGIN is user:password@HOST if it needs a login. MAIL_FROM is the sender's address, and SITE_URL is where a mail's links lead.
