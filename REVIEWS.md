# Reviews

Each describes the commit that it names. Of their bugs, only 3 and 4 of the second review are still there.
The owner has settled their questions, and NOTES.md has the rules.

## 2027-01-09, of commit 3cd4957

Three bugs were found. In each, a screen that's left open takes a change without the warning that the
rules promise. None was found in the layouts, the server's checks, the saved data or "Release all".

### What was tried

- **The page, in scenes:** a reservation, note or blade that changes under an open screen or question;
  "Release all" and "Reserve all" with lost, late and repeated calls; a restart and a double click
  during "Release all"; numbers such as "60,5" and "1,200"; odd addresses; two staff correcting one
  offcut; long tables; and pictures of a list, a plan, a phone and a printed diagram.
- **The built server:** eight callers at once, reserving, releasing, cutting and collecting, while it
  was killed twelve times. No offcut had two holders, no cut one came back, and every list added up.
  A separate check of some 21,000 layouts, for edges, blade and grain, found no fault. A visitor,
  another customer and the staff were each refused someone else's list, plan and "Release all".
- **Size:** 200 pieces with the longest names, from reserving to deleting the list. With 3,000 offcuts
  and 30 full lists, a ranking took 0.08 s and a plan 0.6 s.

### Bugs, worst first

Each starts with #1, a 603 × 400 offcut of 18 mm MDF whose note is "$24", and a 3 mm blade. Customers
A and B each have a list of two 400 × 300 pieces. In all three, the screen has redrawn itself before the
press, so the harm is to someone who read it earlier and gets no word that it has changed.

**1. A reservation that's left open at the counter turns into a later one, and staff act on that.**
- *Input:* A reserves #1. Staff open /counter/1, which says "Strip 1: 400 mm wide", and leave it open,
  as they would after printing it. A releases #1. Five seconds later, A changes the pieces' length to
  380 and reserves #1 again. Staff press "Mark as cut", and confirm.
- *Right answer:* it's refused, and staff are told that the reservation has changed. NOTES.md says that
  these actions "apply only to the reservation that the person was looking at, and never to a later one
  of that offcut". The program does refuse if the new reservation comes in the same instant as the
  release, but not after a gap of a second or more.
- *What it did:* it said "Offcut #1 is marked as cut.", and the final mark is on the 380 mm reservation,
  while the printout is for 400 mm. The question named only #1 and A, which are the same for both.
- *Also:* if it's B who reserves next, "Mark as cut", "Mark as collected", "Release" and "Release and
  remove" are each accepted on B's reservation at the first try. The name in the question is then B's.

**2. An open offer that goes and comes back is reserved on a new note or layout, with no warning.**
- *Input:* A opens the offer for #1, reads "$24", and leaves it open. B reserves #1. Five seconds later,
  staff change the note to "$240, cracked" and release #1. The offer is back on A's screen, and A presses
  "Reserve this offcut".
- *Right answer:* "The note has changed since you saw it. Please look again." NOTES.md says that Reserve
  is refused until I've been told so once. That's what A gets if B never reserves it, or if A's tab is
  hidden meanwhile.
- *What it did:* it reserved #1 at the first press, with "$240, cracked" as the agreed note.
- *Also:* leave the note alone, set the blade to 4 mm while B holds #1, and have B release it. A's first
  press then reserves one piece, where A had been shown two. NOTES.md says of the layout, "If it has
  changed, nothing is reserved, and I'm told."

**3. A note that changes on an open offer, and then changes back, stops nothing.** This one is minor.
- *Input:* A opens the offer for #1. Staff change the note to "$2", which A's screen shows for 20 seconds.
  Staff put it back to "$24", and A presses Reserve a tenth of a second later.
- *Right answer:* it's refused once. NOTES.md says, "If the note changes while the offer is on my screen,
  Reserve is refused until I've been told so once."
- *What it did:* it reserved #1, with "$24" as the agreed note, for a customer who had just read "$2".

### For the owner to decide

These follow the rules as they're written, and earlier tickets chose all but the first. Each was tried,
and could hurt someone.

- **"Release all" leaves out cut offcuts,** though its ticket covers all that aren't collected. A list
  with only a cut one has no button. This is the open question in NOTES.md.
- **One mailbox can empty the board.** ann+1@example.com and ann+2@example.com count as two people, and
  together held twenty full sheets, each for one 10 × 10 piece. Reservations don't run out, and disabling
  an account frees none, so staff would have to release each by hand.
- **A customer can erase the yard's record of a sale.** Once #1 is collected, A deletes the list, and is
  asked only "Delete Job?". The agreed note goes with it, and staff who look up #1 are told "That
  reservation isn't there. It may have been released."
- **The blade's warning goes before the sawing starts.** Reserve at 3 mm, set the blade to 10 mm, and
  mark the offcut as cut. The question warns, but the diagram then doesn't, so whoever opens or prints it
  next can cut the pieces too small.
- **A plan can call a piece missing when the yard could supply the whole list.** With MDF offcuts of
  1200 × 400 and 800 × 700, and pieces of 600 × 400 and 1100 × 100, the plan is 68%, and says "No other
  offcut fits". Reserving the second offcut and then the first covers both. README.md says that a better
  plan may exist, but the plan's screen doesn't.

## 2027-01-09, a second review, of commit 41ff789

The code is the same as above, so those three bugs are still there. This looked where that review didn't,
and found four more, all in the page. The last two are minor.

### What was tried

- **Leaving and coming back:** half-filled forms after a reload, Back or a link; Back to an offer or a
  reservation that had changed; and an open plan or offer through an outage and an ended session.
- **Accounts:** inviting or joining with an address that's taken or invited, staff acting on an admin's
  invitation, a demotion while Stock is open, and a mail relay that's down. Two admins demoted each other
  at once 150 times, and one was always left.
- **The data folder:** a log that was cut short, damaged or missing, a link, and a second server. It
  either opened everything or refused to start, and said why.
- **In Chromium, on the built server:** a diagram printed in dark mode, and names and notes with HTML,
  emoji, Hebrew and control characters. Bugs 1 to 3 were seen there too.
- **Gaps that README.md names:** an offer and a refused Reserve read the same whether the offcut is
  someone else's, was removed or never existed. The slow plan in test/large_plan.py took 11 s with 3,000
  offcuts, and was still answered.

### Bugs, worst first

**1. After Back or a reload, a new piece's form comes back with everything but its grain.**
- *Input:* staff post #1, an 800 × 400 offcut of 18 mm oak veneer, with the grain along its length. On a
  list whose last piece is 18 mm pine board, a customer fills in a new piece: Door, 700 × 300, grain "Along
  the width". They then change its material to "Oak veneer" by way of one that has no grain, which typing
  "oa" does, since "o" picks OSB. The form still says "Along the width". They press Board and then Back,
  or reload, and press "Add piece".
- *Right answer:* Door has "Grain along 300", so #1 doesn't fit. That's what happens if they don't leave,
  or if the material goes straight to oak. NOTES.md says that the form keeps the chosen grain, and that
  "It's dropped only if the piece is saved in a material that has none."
- *What it did:* it put back the name, material and sizes, but set the grain to "Either way", with no
  notice. Door was saved as "May be turned". #1 was then "Best fit", and was reserved with the grain
  along the 700 mm side, which is the wrong way.
- *Also:* it's the same from birch plywood, by picking MDF and then oak.

**2. After Back, an offer or a reservation can change on the screen, and the next press is accepted.**
This has the same harm as bugs 1 and 2 of the first review, but the offer never goes, and no screen is
left open, so a fix for those may miss it.
- *Input:* #1 is 603 × 400 MDF with the note "$24", and A's list has two 400 × 300 pieces. A opens the
  offer, and presses Board. Staff change the note to "$240, cracked". On a connection where replies take
  2 s, A presses Back. The offer says "$24" for those 2 s, and then "$240, cracked". A presses Reserve.
- *Right answer:* it's refused once. NOTES.md says, "If the note changes while the offer is on my screen,
  Reserve is refused until I've been told so once." A press during the first 2 s is refused.
- *What it did:* it reserved #1 at the first press, with "$240, cracked" as the agreed note. If A is
  offline at Back, "$24" stays until the connection returns, and the result is the same.
- *Also:* set the blade to 4 mm instead. Back shows "2 of 2 pieces", and the first press after the redraw
  reserves one. And if staff leave /counter/1, and it passes from A to B, Back shows A's reservation and
  then B's, which "Mark as cut" accepts at the first try.

**3. A customer's name can reverse the words that staff read after it.**
- *Input:* a customer's name is "Ann" followed by U+202E, the invisible right-to-left override, which
  joining accepts. They reserve #12. Staff press "Mark as collected", and an admin opens People.
- *Right answer:* "Has Ann collected offcut #12?" and "Ann (ann@example.com)", or else the name is
  refused. A stranger shouldn't be able to change how the offcut's number or their address reads.
- *What it did:* the question read "Has Ann?21# tucffo detcelloc". People, where an admin picks whom to
  make staff or disable, read "Ann(moc.elpmaxe@nna)". Nobody can correct a name once they've joined.

**4. Two pieces that are next to each other on a list can have the same color.**
- *Input:* add eleven pieces, A to K, and remove B to J.
- *Right answer:* A and K differ. NOTES.md says that pieces that are near each other on a list "have
  clearly different colors".
- *What it did:* the list's only two pieces were both the same green. Their letters still differ.

### For the owner to decide

- **A disabled admin's invitations still work.** An admin invites a second address of their own as an
  admin, and is then disabled. They open the link, and are an admin again, who can disable the rest.
  People does list the invitation, but doesn't say who sent it.
- **A release notice stays after it has stopped being true.** Staff release #1, and the customer reserves
  it again without dismissing the notice. "The yard has released offcut #1, so its pieces are back on your
  list." then sits above "It's been cut for you", on the same screen.
