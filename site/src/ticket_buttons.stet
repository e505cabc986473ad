// Marking a reservation as cut, and the ways to end one.
import router
import widgets/dialog
import widgets/toasts
import ../../src/counter
import ../../src/releasing
import ../../src/reservations { Ticket, TicketDetails }
import ../../src/state { Note }
import ./parts { Field }
import ./watching { decide_on_ticket }

pub view CustomerRelease(ticket: Ticket, list_id: Text) {
  action release() {
    skip if running

    detail = "Its pieces go back on your list, and anyone can then reserve it."
    if await dialog.confirm(
      "Release offcut #{ticket.number}?",
      detail: detail,
      accept: "Release it",
    ) {
      await decide_on_ticket(seen => await Server.releasing.release(seen))
      router.push("/lists/{list_id}")
      toasts.show("Released. Its pieces are back on your list.")
    }
  }

  <button on.click={release()}>"Release"</button>
}

pub view StaffRelease(ticket: Ticket) {
  var is_asking = false

  fn release(reason: Note) {
    await decide_on_ticket(seen => await Server.releasing.release(seen, reason: reason))
    router.push("/counter")
    toasts.show("Offcut #{ticket.number} is back on the board.")
  }

  <button on.click={@is_asking = true}>"Release"</button>
  if @is_asking {
    <dialog.Dialog aria-label="Release offcut #{ticket.number}?" on.close={@is_asking = false}>
      <form on.submit={await release(form)}>
        <h2>"Release offcut #{ticket.number}?"</h2>
        <p class="muted">"It goes back on the board, and {ticket.customer} is told."</p>
        <Field label="Reason to give them" name="reason" placeholder="Optional" autofocus/>
        <footer>
          <button type="button" on.click={@is_asking = false}>"Cancel"</button>
          <button class="primary">"Release it"</button>
        </footer>
      </form>
    </dialog.Dialog>
  }
}

pub view RemoveButton(ticket: Ticket) {
  live question = "Release and remove offcut #{ticket.number}?"

  // The ticket's id, so that the question goes if another reservation takes its place.
  var asking_about: Text? = none

  fn remove(reason: Note) {
    await decide_on_ticket(seen => await Server.counter.release_and_remove(seen, reason: reason))
    router.push("/counter")
    toasts.show("Offcut #{ticket.number} is released and removed.")
  }

  <button on.click={@asking_about = ticket.id}>"Release and remove"</button>
  if @asking_about == ticket.id {
    <dialog.Dialog aria-label={@question} on.close={@asking_about = none}>
      <form on.submit={await remove(form)}>
        <h2>{@question}</h2>
        <p class="muted">
          "It leaves the yard for good. Its pieces go back on the list, and {ticket.customer} is told."
        </p>
        <Field label="Reason to give them" name="reason" placeholder="Optional" autofocus/>
        <footer>
          <button type="button" on.click={@asking_about = none}>"Cancel"</button>
          <button class="danger">"Release and remove it"</button>
        </footer>
      </form>
    </dialog.Dialog>
  }
}

pub view BladeWarning(details: TicketDetails) {
  if details.wider_blade is some(blade) {
    <p class="alert warning">
      "This was laid out for a {details.ticket.layout.blade} mm blade, and the saw's is now {blade} mm, which would leave pieces too small. It needs a thinner blade, or else releasing and reserving again."
    </p>
  }
}

// This draws its own dialog, so that the warning appears even if the blade changes while it's open.
pub view CutButton(details: TicketDetails) {
  live ticket = details.ticket

  // The ticket's id, so that the question goes if another reservation takes its place.
  var asking_about: Text? = none

  fn mark_cut() {
    await decide_on_ticket(seen => await Server.counter.mark_cut(seen)) catch e {
      // The question would hide the diagram that they're told to check.
      if e.code == "changed_elsewhere" { @asking_about = none }
      fail e
    }

    toasts.show("Offcut #{@ticket.number} is marked as cut.", kind: :success)
  }

  <button on.click={@asking_about = @ticket.id}>"Mark as cut"</button>
  if @asking_about == @ticket.id {
    <dialog.Dialog
      aria-label="Mark offcut #{@ticket.number} as cut?"
      on.close={@asking_about = none}
    >
      <form on.submit={await mark_cut()}>
        <h2>"Mark offcut #{@ticket.number} as cut?"</h2>
        <p class="muted">
          "Do this before sawing it for {@ticket.customer}. It can't be undone, and the offcut can never go back on the board."
        </p>
        <BladeWarning details={details}/>
        <footer>
          <button type="button" on.click={@asking_about = none}>"Cancel"</button>
          <button class="primary">"Yes, mark it as cut"</button>
        </footer>
      </form>
    </dialog.Dialog>
  }
}

pub view CollectButton(ticket: Ticket) {
  action collect() {
    skip if running

    question = "Has {ticket.customer} collected offcut #{ticket.number}?"
    if await dialog.confirm(
      question,
      detail: "This can't be undone.",
      accept: "Yes, it's collected",
    ) {
      await decide_on_ticket(seen => await Server.counter.mark_collected(seen))
      router.push("/counter")
      toasts.show("Offcut #{ticket.number} is collected.", kind: :success)
    }
  }

  <button class="primary" on.click={collect()}>"Mark as collected"</button>
}
