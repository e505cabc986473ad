# Reviews

## 2027-01-09, of commit 3cd4957

Three bugs were found. In each, a screen that's left open takes a change without the warning that the
rules promise. None was found in the layouts, the server's checks, the saved data or "Release all".

### What was tried

- **The page, in scenes:** a reservation, note or blade that changes under an open screen or question;
  "Release all" and "Reserve all" with lost, late and repeated calls; a restart and a double click
  during "Release all"; numbers such as "60,5" and "1,200"; odd addresses; two staff correcting one
  offcut; long tables; and pictures of a list, a plan, a phone and a printed diagram.
- **The built server:** eight callers at once, reserving, releasing, cutting and collecting, while it
  was killed twelve times. No offcut had two holders, no cut one came back, and every list added up.
  A separate check of some 21,000 layouts, for edges, blade and grain, found no fault. A visitor,
  another customer and the staff were each refused someone else's list, plan and "Release all".
- **Size:** 200 pieces with the longest names, from reserving to deleting the list. With 3,000 offcuts
  and 30 full lists, a ranking took 0.08 s and a plan 0.6 s.

### Bugs, worst first

Each starts with #1, a 603 × 400 offcut of 18 mm MDF whose note is "$24", and a 3 mm blade. Customers
A and B each have a list of two 400 × 300 pieces. In all three, the screen has redrawn itself before the
press, so the harm is to someone who read it earlier and gets no word that it has changed.

**1. A reservation that's left open at the counter turns into a later one, and staff act on that.**
- *Input:* A reserves #1. Staff open /counter/1, which says "Strip 1: 400 mm wide", and leave it open,
  as they would after printing it. A releases #1. Five seconds later, A changes the pieces' length to
  380 and reserves #1 again. Staff press "Mark as cut", and confirm.
- *Right answer:* it's refused, and staff are told that the reservation has changed. NOTES.md says that
  these actions "apply only to the reservation that the person was looking at, and never to a later one
  of that offcut". The program does refuse if the new reservation comes in the same instant as the
  release, but not after a gap of a second or more.
- *What it did:* it said "Offcut #1 is marked as cut.", and the final mark is on the 380 mm reservation,
  while the printout is for 400 mm. The question named only #1 and A, which are the same for both.
- *Also:* if it's B who reserves next, "Mark as cut", "Mark as collected", "Release" and "Release and
  remove" are each accepted on B's reservation at the first try. The name in the question is then B's.

**2. An open offer that goes and comes back is reserved on a new note or layout, with no warning.**
- *Input:* A opens the offer for #1, reads "$24", and leaves it open. B reserves #1. Five seconds later,
  staff change the note to "$240, cracked" and release #1. The offer is back on A's screen, and A presses
  "Reserve this offcut".
- *Right answer:* "The note has changed since you saw it. Please look again." NOTES.md says that Reserve
  is refused until I've been told so once. That's what A gets if B never reserves it, or if A's tab is
  hidden meanwhile.
- *What it did:* it reserved #1 at the first press, with "$240, cracked" as the agreed note.
- *Also:* leave the note alone, set the blade to 4 mm while B holds #1, and have B release it. A's first
  press then reserves one piece, where A had been shown two. NOTES.md says of the layout, "If it has
  changed, nothing is reserved, and I'm told."

**3. A note that changes on an open offer, and then changes back, stops nothing.** This one is minor.
- *Input:* A opens the offer for #1. Staff change the note to "$2", which A's screen shows for 20 seconds.
  Staff put it back to "$24", and A presses Reserve a tenth of a second later.
- *Right answer:* it's refused once. NOTES.md says, "If the note changes while the offer is on my screen,
  Reserve is refused until I've been told so once."
- *What it did:* it reserved #1, with "$24" as the agreed note, for a customer who had just read "$2".

### For the owner to decide

These follow the rules as they're written, and earlier tickets chose all but the first. Each was tried,
and could hurt someone.

- **"Release all" leaves out cut offcuts,** though its ticket covers all that aren't collected. A list
  with only a cut one has no button. This is the open question in NOTES.md.
- **One mailbox can empty the board.** ann+1@example.com and ann+2@example.com count as two people, and
  together held twenty full sheets, each for one 10 × 10 piece. Reservations don't run out, and disabling
  an account frees none, so staff would have to release each by hand.
- **A customer can erase the yard's record of a sale.** Once #1 is collected, A deletes the list, and is
  asked only "Delete Job?". The agreed note goes with it, and staff who look up #1 are told "That
  reservation isn't there. It may have been released."
- **The blade's warning goes before the sawing starts.** Reserve at 3 mm, set the blade to 10 mm, and
  mark the offcut as cut. The question warns, but the diagram then doesn't, so whoever opens or prints it
  next can cut the pieces too small.
- **A plan can call a piece missing when the yard could supply the whole list.** With MDF offcuts of
  1200 × 400 and 800 × 700, and pieces of 600 × 400 and 1100 × 100, the plan is 68%, and says "No other
  offcut fits". Reserving the second offcut and then the first covers both. README.md says that a better
  plan may exist, but the plan's screen doesn't.
