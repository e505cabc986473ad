// Has a press refused if what it would agree to has changed on the screen, until the person is told.
//
// `calls.deciding_on` isn't enough for that, since it forgets with its view. A view goes while the
// offcut is someone else's or the error page shows, and starts over if Back brings new results. So
// this is kept outside any view, for as long as the same address is showing.
//
// It's the server that refuses, since the page drops the second half of a double click only after a
// call. Otherwise the first half would do the telling, and the second would be accepted.
import calls { CallError, Seen }
import router
import ../../src/reservations { Ticket }

// `known` is the first that the screen showed, or the one that it showed when they were last told.
data Watched<T> { known: T? = none, latest: T? = none }

fn Watched.show<T: Owned + Copy>(edit self, value: T) {
  if @known is none { @known = value }
  @latest = value
}

fn Watched.tell<T: Owned + Copy>(edit self) { @known = @latest }

data Visit { address: Text = "", ticket: Watched<Ticket> = Watched {} }

var visit = Visit {}

task forget_on_leaving {
  restart on router.shown_url()

  follow_address()
}

// A new screen's task may run before the one above, so it comes here too.
fn follow_address() {
  if @visit.address != router.shown_url() { @visit = Visit { address: router.shown_url() } }
}

pub fn show_ticket(ticket: Ticket) {
  follow_address()
  @visit.ticket.show(ticket)
}

// Makes a call that cuts or ends a reservation. One that has ended never comes back, so the server
// refuses the known ticket if the screen has shown any other since.
pub fn decide_on_ticket(call: fn(Seen<Ticket>) fails CallError) {
  known = @visit.ticket.known else panic("a ticket is shown before its buttons")
  await call(Seen.of(known)) catch e {
    await next_draw()  // so that what came with the refusal has been shown
    if e.code == "changed_elsewhere" { @visit.ticket.tell() }
    fail e
  }
}
