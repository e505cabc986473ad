// Marking a reservation as cut, and the ways to end one.
import router
import widgets/dialog
import widgets/toasts
import ../../src/counter
import ../../src/releasing
import ../../src/reservations { Ticket, TicketDetails }
import ../../src/state { Note }
import ./parts { Field }
import ./question { Question }
import ./watching { decide_on_ticket }

pub view CustomerRelease(ticket: Ticket, list_id: Text) {
  action release() {
    skip if running

    detail = "Its pieces go back on your list, and anyone can then reserve it."
    if await dialog.confirm(
      "Release offcut #{ticket.number}?",
      detail: detail,
      accept: "Release it",
    ) {
      await decide_on_ticket(seen => await Server.releasing.release(seen))
      router.push("/lists/{list_id}")
      toasts.show("Released. Its pieces are back on your list.")
    }
  }

  <button on.click={release()}>"Release"</button>
}

pub view StaffRelease(ticket: Ticket) {
  // A flag, so that the question and its reason stay if another reservation takes this one's place.
  // The answer is then refused once, and at worst it frees an offcut that can be reserved again.
  var is_asking = false

  fn release(reason: Note) {
    await decide_on_ticket(seen => await Server.releasing.release(seen, reason: reason))
    router.push("/counter")
    toasts.show("Offcut #{ticket.number} is back on the board.")
  }

  <button on.click={@is_asking = true}>"Release"</button>
  if @is_asking {
    <ReasonQuestion
      title="Release offcut #{ticket.number}?"
      detail="It goes back on the board, and {ticket.customer} is told."
      accept="Release it"
      on.agree={await release(value)}
      on.close={@is_asking = false}
    />
  }
}

pub view RemoveButton(ticket: Ticket) {
  // The ticket's id, since this can't be undone. The question goes if another takes its place.
  var asking_about: Text? = none

  fn remove(reason: Note) {
    await decide_on_ticket(seen => await Server.counter.release_and_remove(seen, reason: reason))
    router.push("/counter")
    toasts.show("Offcut #{ticket.number} is released and removed.")
  }

  <button on.click={@asking_about = ticket.id}>"Release and remove"</button>
  if @asking_about == ticket.id {
    <ReasonQuestion
      title="Release and remove offcut #{ticket.number}?"
      detail="It leaves the yard for good. Its pieces go back on the list, and {ticket.customer} is told."
      accept="Release and remove it"
      is_destructive={true}
      on.agree={await remove(value)}
      on.close={@asking_about = none}
    />
  }
}

// Its answer is the reason to give the customer.
view ReasonQuestion(
  title: Str,
  detail: Str,
  accept: Str,
  is_destructive: Bool = false,
  on.agree: Note,
  on.close,
) {
  fn agree(reason: Note) { await on.agree(reason) }

  // allow(unchecked-edit): The reason starts out empty, and replaces nothing.
  <Question
    title={title}
    accept={accept}
    is_destructive={is_destructive}
    on.submit={await agree(form)}
    on.close={on.close()}
  >
    <p class="muted">{detail}</p>
    <Field label="Reason to give them" name="reason" placeholder="Optional" autofocus/>
  </Question>
}

pub view BladeWarning(details: TicketDetails) {
  if details.wider_blade is some(blade) {
    <p class="alert warning">
      "This was laid out for a {details.ticket.layout.blade} mm blade, and the saw's is now {blade} mm, which would leave pieces too small. It needs a thinner blade, or else releasing and reserving again."
    </p>
  }
}

// The warning appears even if the blade changes while the question is open.
pub view CutButton(details: TicketDetails) {
  live ticket = details.ticket

  // The ticket's id, since this can't be undone. The question goes if another takes its place.
  var asking_about: Text? = none

  fn mark_cut() {
    await decide_on_ticket(seen => await Server.counter.mark_cut(seen)) catch e {
      // The question would hide the diagram that they're told to check.
      if e.code == "changed_elsewhere" { @asking_about = none }
      fail e
    }

    toasts.show("Offcut #{@ticket.number} is marked as cut.", kind: :success)
  }

  <button on.click={@asking_about = @ticket.id}>"Mark as cut"</button>
  if @asking_about == @ticket.id {
    <Question
      title="Mark offcut #{@ticket.number} as cut?"
      accept="Yes, mark it as cut"
      on.submit={await mark_cut()}
      on.close={@asking_about = none}
    >
      <p class="muted">
        "Do this before sawing it for {@ticket.customer}. It can't be undone, and the offcut can never go back on the board."
      </p>
      <BladeWarning details={details}/>
    </Question>
  }
}

pub view CollectButton(ticket: Ticket) {
  action collect() {
    skip if running

    question = "Has {ticket.customer} collected offcut #{ticket.number}?"
    if await dialog.confirm(
      question,
      detail: "This can't be undone.",
      accept: "Yes, it's collected",
    ) {
      await decide_on_ticket(seen => await Server.counter.mark_collected(seen))
      router.push("/counter")
      toasts.show("Offcut #{ticket.number} is collected.", kind: :success)
    }
  }

  <button class="primary" on.click={collect()}>"Mark as collected"</button>
}
