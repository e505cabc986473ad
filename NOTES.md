# Notes

## Open questions about the spec

Each has an answer for now, which the program follows. The first five let someone come to harm, so
please decide them before the app is opened to the public.

- **How much may one customer hold, and for how long?** Any number of offcuts, for ever. So anyone who
  joins can empty the board, with a 10 mm piece on each offcut. Staff then have to release them one at a
  time, even after disabling that account. There could be a limit, an expiry, or a way to release all
  of someone's at once. Until then, share/joining.stet can keep strangers out.
- **What if an offcut has been cut, or is damaged, when it's released?** It goes straight back on the
  board as a whole sheet. A customer can release one that staff have already cut, and anyone can reserve
  a damaged one before staff remove it. Staff could have a "cut" mark, and a "release and remove".
- **Is the note part of what a customer agrees to?** No, though staff put prices and flaws in it. A note
  that changes before or after Reserve is pressed stops nothing, and nobody is told. A reservation
  could keep its note, as it keeps its layout.
- **What if the blade changes?** A reservation keeps the layout that its customer agreed to. If the
  saw's blade is now wider than that layout allows for, the customer and the staff are both warned.
  Staff can still hand it over, since they may have cut it already, or have a thinner blade. To get a
  new layout the customer has to release it, and may lose it. It could be laid out again while it's held.
- **How do staff know whom to hand it to?** By name alone, and two customers may have the same name.
  The counter could show an email address, or ask for a code from the customer's ticket.
- **What is "how much of a list"?** The area of the pieces that the layout holds, out of the area of
  all the pieces that the list still needs, in any material. One door counts for more than two cleats.
- **What is "largest"?** The largest area. Of two pieces with the same area, the one with the longer
  side goes first.
- **How does a reservation end well?** The spec only has releasing. Staff can also mark an offcut as
  collected, which is final: it leaves the yard, and its pieces stay off the list. If the customer
  deletes that list, staff can no longer look up who collected it. Should the yard keep its own record?
- **Which materials are there?** A fixed list, in share/material.stet. Should staff edit it instead?

## Rules that always hold

Who may see and do what:
- A visitor sees nothing until they join or sign in. Whoever joins is a customer.
- A customer sees the offcuts that are free, and their own lists and reservations. They can't tell who
  has reserved anything else.
- Nobody else sees or changes my lists, not even the staff. Staff see only the pieces on an offcut that
  I've reserved, with my name, since they have to cut them.
- Only staff post, correct or remove an offcut, set the blade's width, or mark an offcut as collected.
  They can keep lists of their own too.
- Nobody reserves in my name, and only I or the staff can release my reservation.
- Only an admin gives out roles.

Layouts:
- Every piece lies inside the offcut, at its full size, in whole millimeters.
- No two pieces overlap, and there's at least the blade's width between them.
- Every piece's grain runs the way that I asked.
- Every piece is cut from the material and thickness that I asked for.
- The pieces lie in straight strips, so each long cut runs from edge to edge without crossing a piece.
- A layout never has a piece that I don't need, or more of one than I need.
- Pieces go in largest first, so none is left out to make room for a smaller one.
- The diagram and its steps give just the layout's pieces.
- The ranking has each free offcut that could hold a piece that I need, once, and goes by the layout
  that I'm shown.

Reservations:
- An offcut goes to only one customer. If two reserve it at once, the other is told that it's gone.
- I get the layout that I was looking at. If it has changed, nothing is reserved, and I'm told.
- Reserving takes just those pieces off my list, and releasing puts just those back.
- A reservation keeps its layout and its list.
- No piece is reserved twice, and a piece that's reserved stays on my list as it was.
- A reserved offcut keeps its material, size and grain, and isn't removed, until it's released.
- An offcut that has been collected never comes back, and its number is never used again.

## Other rules that a user would notice

- Lengths and widths are 10 to 6,000 mm, and thicknesses 1 to 100 mm. The blade is 1 to 10 mm wide,
  and 3 mm until staff say otherwise.
- A piece may lie right against the offcut's edge. Nothing is allowed for trimming that edge.
- An offcut of a material that has grain must say which way it runs. On a material without grain, such
  as MDF, any piece may be turned.
- A piece's form keeps the grain that was chosen while its material is changed. It's dropped only if the
  piece is saved in a material that has none.
- Each piece goes in the first strip that has room, or else starts a new strip, which is as wide as that
  piece. Strips are tried along and across the offcut, and the layout that covers most is kept. In a
  tie they run with the grain, or along the length if there's none. That isn't always the best that a
  person could find.
- Of two offcuts that cover as much, the smaller ranks first, and then the one that was posted first.
- A share is rounded down, so 100% means the whole list. A share below 1% shows as "<1%".
- A customer may keep 30 lists, and a list may have 200 pieces, counting each copy.
- Once some of a piece are reserved or collected, only its quantity can change, and not to below those.
- A list can't be deleted while an offcut is reserved for it. Deleting one forgets what was collected
  for it.
- When staff release someone's reservation, that customer sees a notice, with any reason that was
  given, until they dismiss it.
- On the board, an offcut names the two of my lists that it covers the largest share of, or the
  newest in a tie.
- Only staff are told which rack an offcut is in.
- At the counter and in the stock, the search finds what a row says, such as "#12".
- A diagram is printed whole, however it's zoomed on the screen.
