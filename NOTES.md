# Notes

## Open questions about the spec

- **Should a plan warn of a note that changes at "Leave out" or "Put back"?** Those work the plan out
  afresh, so an offcut that stays in it may have a new note or layout. For now that counts as a new plan
  that the customer asked for, and not as a change on their screen, so "Reserve all" accepts it at once.

## Rules that always hold

Who may see and do what:
- A visitor sees nothing until they join or sign in. Whoever joins is a customer.
- A customer sees the offcuts that are free, and their own lists and reservations. They can't tell who
  has reserved anything else.
- Nobody else sees or changes my lists, not even the staff. Staff see only the pieces on an offcut that
  I've reserved, with my name and email address, since they have to cut them and hand them over.
- Only I can see or reserve the plan for one of my lists, or use "Release all" on it.
- No customer ever sees another's email address.
- Only staff post, correct or remove an offcut, set the blade's width, or mark an offcut as cut or
  collected. They can keep lists of their own too.
- Nobody reserves in my name, and only I or the staff can release my reservation.
- Only an admin gives out roles.
- No staff or admin invitation outlasts the disabling or demotion of an admin.

Layouts:
- Every piece lies inside the offcut, at its full size, in whole millimeters.
- No two pieces overlap, and there's at least the blade's width between them.
- A piece is saved with the grain that I last chose, if its material has grain.
- Every piece's grain runs the way that I asked.
- Every piece is cut from the material and thickness that I asked for.
- The pieces lie in straight strips, so each long cut runs from edge to edge without crossing a piece.
- A layout never has a piece that I don't need, or more of one than I need.
- Pieces go in largest first, so none is left out to make room for a smaller one.
- The diagram and its steps give just the layout's pieces.
- The ranking has each free offcut that could hold a piece that I need, once, and goes by the layout
  that I'm shown.

Reservations:
- An offcut goes to only one customer. If two reserve it at once, the other is told that it's gone.
- If the reservation, note or layout that I'd be agreeing to changes on my screen, my press does nothing
  until I've been told.
- I get the layout that I was looking at. If it has changed, nothing is reserved, and I'm told.
- I reserve only on the note that I was looking at, and my reservation keeps it, even after collection.
- No accepted Reserve or "Reserve all" leaves anyone holding more than 10 uncollected offcuts, even when
  several arrive at once. That counts all of their lists, and cut offcuts, and goes for staff too. A
  person is an account, so ann+1@ and ann+2@ are two.
- Reserving takes just those pieces off my list, and releasing puts just those back.
- A reservation keeps its layout and its list.
- No piece is reserved twice, and a piece that's reserved stays on my list as it was.
- A reserved offcut keeps its material, size and grain, and isn't removed, until it's released.
- Releasing, marking as cut, releasing and removing, and collecting each apply only to the reservation
  that the person was looking at, and never to a later one of that offcut.
- An offcut that has been marked as cut never returns to the board. The mark is final, and Release is
  refused from then on. If a release and a cut mark arrive together, only one succeeds.
- "Release and remove" is one step, so the offcut is never on the board in between.
- Collection is final. An offcut that has been collected or removed never comes back, and its number is
  never used again.

Plans:
- A plan uses only free offcuts, each once, and never has more of a piece than I still need.
- Each piece that I need is either in the plan or listed as missing.
- Looking at a plan reserves nothing, and an open plan never changes by itself.
- "Reserve all" gives me exactly the offcuts, layouts and notes that I was looking at, or changes
  nothing, even if the server crashes.
- It's accepted just when reserving those offcuts one by one, in that order, would each be accepted.
  They're then ordinary reservations.

"Release all":
- It never releases an offcut that its question didn't name, or one that's cut or collected.
- Just the released offcuts' pieces go back on my list.
- It's one step, so a crash never leaves it half done.
- If an offcut has been reserved for the list, released from it, marked as cut or collected since the
  question appeared, nothing is released. That holds even if it was reserved and then released again.

## Other rules that a user would notice

- The materials are a fixed list, in share/material.stet.
- "How much of a list" is the area of the pieces that the layout holds, out of the area of all that the
  list still needs, in any material.
- "Largest" is the largest area. Of two pieces with the same area, the one with the longer side goes first.
- Lengths and widths are 10 to 6,000 mm, and thicknesses 1 to 100 mm. The blade is 1 to 10 mm wide,
  and 3 mm until staff say otherwise.
- A piece may lie right against the offcut's edge. Nothing is allowed for trimming that edge.
- An offcut of a material that has grain must say which way it runs. On a material without grain, such
  as MDF, any piece may be turned.
- A piece's form keeps the grain that was chosen while its material is changed. It's dropped only if the
  piece is saved in a material that has none.
- A new piece's form comes back after Back, a reload or a link, with its grain, even if it was left on a
  material that has none. It says that it's unsaved, and is kept on the device until it's added or
  discarded, or I sign out. If the last piece's material or thickness has changed meanwhile, it waits
  for "Continue here".
- Each piece goes in the first strip that has room, or else starts a new strip, which is as wide as that
  piece. Strips are tried along and across the offcut, and the layout that covers most is kept. In a
  tie they run with the grain, or along the length if there's none. That isn't always the best that a
  person could find.
- Of two offcuts that cover as much, the smaller ranks first, and then the one that was posted first.
- A share is rounded down, so 100% means the whole list. A share below 1% shows as "<1%".
- A customer may keep 30 lists, and a list may have 200 pieces, counting each copy.
- Once some of a piece are reserved or collected, only its quantity can change, and not to below those.
- A list can't be deleted while an offcut is reserved for it, whether or not that's cut. Deleting one
  forgets what was collected for it, so staff can no longer look that up.
- Reservations don't run out, and disabling an account frees none.
- Whoever held more than 10 offcuts before there was a limit keeps them, but can't reserve until they
  hold fewer than 10.
- If several refusals apply to Reserve, those about the list, the offcut and the layout come first, such
  as "gone". The limit is next, and the note is last. A change of rack stops nothing.
- Once an offer's screen has shown one note or layout and then another, whatever came between, Reserve is
  refused until I've been told so, once for the layout and once for the note. That holds even if it has
  changed back. An offer that goes and comes back unchanged stops nothing.
- A list that still needs pieces has "Plan the whole list". The plan takes the offcut that ranks first,
  then the first of the others for the pieces that remain, and so on. It stops when nothing more fits,
  or when its offcuts and those that I hold come to 10.
- A plan's total is by area, and is rounded down once. An empty plan is 0%, and has nothing to reserve.
- A missing piece is "Over your limit of 10 offcuts" if it would fit a free offcut that's neither in the
  plan nor left out. Otherwise it "Fits an offcut that you left out" if one of those is still free and
  would hold it, or else "No other offcut fits".
- A plan is worked out afresh after "Leave out", "Put back" or a refusal, and can't be reserved
  meanwhile. An offcut stays left out, even if it has gone, until I put it back or leave the screen.
- If several refusals apply to "Reserve all", their order is: the offcuts that are gone, which are all
  named; the lowest that's already mine; a layout that's now different or empty; the limit; and the
  lowest whose note has changed. The message stays until I next change the plan or try to reserve it.
- A list has "Release all" beside "Your offcuts" while it has an offcut that's neither cut nor collected.
  It asks first, naming those, lowest first, and any cut ones, which stay reserved. I then stay on the
  list, am told how many were released, and get no notice.
- If the list's offcuts have changed, "Release all" says "Your offcuts for this list have changed. Please
  look again." A new note, rack, blade or list name stops nothing, and nor does a change to the pieces or
  to another list. An open question never changes by itself.
- Once a screen has shown one reservation of an offcut and then another, whatever came between, the next
  "Mark as cut", "Mark as collected", "Release" or "Release and remove" is refused, saying that it has
  changed. Any of them then works. A new note, rack or blade stops none.
- What a screen has shown counts from when I come to it, by a link, Back or a reload, until I leave it.
  That includes what Back shows before it's brought up to date. A double click is one press.
- Staff may correct a reserved offcut's note. While that differs from the agreed one, the reservation
  shows both, as "Note when reserved" and "Note now". After collection it shows the agreed one alone.
- A reservation from before notes were kept counts the note that its offcut had at the upgrade as agreed,
  or no note if it had been collected.
- Staff mark an offcut as cut before sawing, and a second mark is refused. The counter, the stock and the
  customer's reservation then say "Cut". An offcut can be collected with or without the mark.
- In the stock, removing a cut offcut, or changing its material, size or grain, is refused with "Offcut #3
  has already been cut."
- "Release and remove" works on any reservation that hasn't been collected, cut or not. Its pieces go
  back on the list, and the offcut leaves the yard.
- When staff release someone else's reservation, with or without removing the offcut, that customer sees
  a notice, with any reason that was given, until they dismiss it, even if they reserve it again.
- A reservation keeps its layout when the blade changes. While the blade is too wide for it, the customer
  and the staff are warned, and so is whoever presses "Mark as cut". That stops nothing, since staff may
  fit a thinner blade. The warning ends once the offcut is cut or collected.
- On the board, an offcut names the two of my lists that it covers the largest share of, or the
  newest in a tie.
- Disabling or demoting an admin withdraws, in the same step, every unaccepted invitation whose role is
  now staff or admin, whoever sent it. Those leave People, and can be sent afresh. Whoever did it is told
  their addresses, until they dismiss that.
- Disabling or demoting anyone else withdraws nothing, and that includes an admin who is only invited.
  Demoting a disabled admin does withdraw, but disabling one a second time doesn't.
- Only staff are told which rack an offcut is in.
- At the counter and in the stock, the search finds what a row says, such as "#12", or at the counter
  "Cut" or an email address.
- A diagram is printed whole, however it's zoomed on the screen. Its zoom buttons don't cover the unzoomed
  sheet, even on a phone.
- Pieces that are near each other on a list, such as A and E, have clearly different colors.
