// If what a press would agree to has changed on the screen, it's refused until the person is told.
//
// `calls.deciding_on` isn't enough for that, since it forgets with its view. A view goes while the
// offcut is someone else's or the error page shows, and starts over if Back brings new results. So
// this is kept outside any view, for as long as the same address is showing.
//
// It's the server that refuses, since the page drops the second half of a double click only after a
// call. Otherwise the first half would do the telling, and the second would be accepted.
import calls { CallError, Seen }
import router
import ../../share/layout { Layout }
import ../../src/matches { Match }
import ../../src/reservations { Ticket }

// `known` is the first that the screen showed, or the one that it showed when they were last told.
// `has_changed` stays true even if the screen goes back to that one.
data Watched<T> { known: T? = none, latest: T? = none, has_changed: Bool = false }

fn Watched.show<T: Owned + Copy + Equal>(edit self, value: T) {
  if @known is none { @known = value }
  if @known != value { @has_changed = true }
  @latest = value
}

fn Watched.tell<T: Owned + Copy>(edit self) {
  @known = @latest
  @has_changed = false
}

fn Watched.if_unchanged<T: Owned + Copy>(self) -> T? {
  if @has_changed { none } else { @known }
}

data Visit {
  address: Text = "",
  ticket: Watched<Ticket> = Watched {},
  layout: Watched<Layout> = Watched {},
  note: Watched<Text> = Watched {},
}

var visit = Visit {}

task forget_on_leaving {
  restart on router.shown_url()

  follow_address()
}

// A new screen's task may run before the one above, so it comes here too.
fn follow_address() {
  if @visit.address != router.shown_url() { @visit = Visit { address: router.shown_url() } }
}

pub fn show_ticket(ticket: Ticket) {
  follow_address()
  @visit.ticket.show(ticket)
}

pub fn show_offer(fitting: Match) {
  follow_address()
  @visit.layout.show(fitting.layout)
  @visit.note.show(fitting.note)
}

// Makes a call that cuts or ends a reservation. One that has ended never comes back, so the server
// refuses the known ticket if the screen has shown any other since.
pub fn decide_on_ticket(call: fn(Seen<Ticket>) fails CallError) {
  known = @visit.ticket.known else panic("a ticket is shown before its buttons")

  // allow(unchecked-edit): No refresh changes what's known.
  await call(Seen.of(known)) catch e {
    await next_draw()  // so that what came with the refusal has been shown
    if e.code == "changed_elsewhere" { @visit.ticket.tell() }
    fail e
  }
}

// Makes the call that reserves an offer, with its layout and note. Each is told of by itself.
pub fn decide_on_offer(call: fn(Seen<Layout?>, Text?) fails CallError) {
  // allow(unchecked-edit): A refresh that changes the layout makes this none.
  await call(Seen.of(@visit.layout.if_unchanged()), @visit.note.if_unchanged()) catch e {
    await next_draw()
    if e.code == "changed_elsewhere" { @visit.layout.tell() }
    if e.code == "note_changed" { @visit.note.tell() }
    fail e
  }
}
