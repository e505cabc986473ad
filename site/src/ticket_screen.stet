// One reservation, as its customer and the staff see it. It prints as a sheet to take to the saw.
import browser
import icons { Icon }
import widgets/relative_time { RelativeTime }
import ../../src/account
import ../../src/counter
import ../../src/reservations { TicketDetails }
import ./diagram { Diagram }
import ./frame { Shell }
import ./parts { BackLink, SheetSummary }
import ./steps { CuttingSteps }
import ./ticket_buttons {
  BladeWarning, CollectButton, CustomerRelease, CutButton, RemoveButton, StaffRelease,
}
import ./watching

view TicketScreen(number: Int) at "/reservations/{number}" in Shell {
  live details = await Server.reservations.one(number)

  <TicketPage details={@details} is_at_counter={false}/>
}

view CounterTicketScreen(number: Int) at "/counter/{number}" in Shell {
  live details = await Server.reservations.one(number)
  live is_staff = await Server.account.is_staff()

  <TicketPage details={@details} is_at_counter={@is_staff}/>
}

view TicketPage(details: TicketDetails, is_at_counter: Bool) {
  live ticket = details.ticket

  task watch {
    restart on @ticket

    watching.show_ticket(@ticket)
  }

  <title>"Offcut #{@ticket.number}"</title>
  <header>
    <hgroup>
      if not is_at_counter and details.own_list is some(list) {
        <BackLink href="/lists/{list.id}">{list.name}</BackLink>
      } else {
        <BackLink href="/counter">"Counter"</BackLink>
      }
      <h1>"Offcut #{@ticket.number}"</h1>
    </hgroup>
    <button class="screen-only" on.click={window.print()}>
      <Icon name={icons.printer}/>"Print"
    </button>
  </header>
  <BladeWarning details={details}/>
  <div class="with-sidebar">
    <Diagram layout={@ticket.layout}/>
    <aside class="card stack">
      if details.note_now is some(note_now) {
        <SheetSummary sheet={@ticket.layout.sheet} note=""/>
        <dl class="notes">
          <LabeledNote label="Note when reserved" note={details.note}/>
          <LabeledNote label="Note now" note={note_now}/>
        </dl>
      } else {
        <SheetSummary sheet={@ticket.layout.sheet} note={details.note}/>
      }
      <Facts details={details} is_at_counter={is_at_counter}/>
      <Outcome details={details} is_at_counter={is_at_counter}/>
    </aside>
  </div>
  <CuttingSteps layout={@ticket.layout}/>
}

view LabeledNote(label: Str, note: Str) {
  <dt>{label}</dt>
  if note.is_blank() { <dd class="muted">"No note"</dd> } else { <dd class="note">{note}</dd> }
}

view Facts(details: TicketDetails, is_at_counter: Bool) {
  <dl class="facts">
    <dt>"For"</dt>
    <dd>{details.ticket.customer}</dd>
    if is_at_counter { <Address customer_id={details.customer_id}/> }
    <dt>"Pieces"</dt>
    <dd>"{details.ticket.layout.placements.size}"</dd>
    <dt>"Reserved"</dt>
    <dd><RelativeTime at={details.ticket.reserved_at} is_past={true}/></dd>
    match details.stage {
      :reserved => {}
      :cut => {
        <dt>"Status"</dt>
        <dd><span class="badge primary">{details.stage.label()}</span></dd>
      }
      :collected(at) => {
        <dt>{details.stage.label()}</dt>
        <dd><RelativeTime at={at} is_past={true}/></dd>
      }
    }
    if details.rack is some(rack) and not rack.is_blank() {
      <dt>"Rack"</dt>
      <dd>{rack}</dd>
    }
  </dl>
}

view Address(customer_id: Text) {
  live address = Server.counter.address_of(customer_id)

  <dt>"Email"</dt>
  <dd>{@address else "…"}</dd>
}

view Outcome(details: TicketDetails, is_at_counter: Bool) {
  live ticket = details.ticket

  if details.stage is :collected(_) {
    <p class="alert success">"This offcut has been collected."</p>
  } else {
    <div class="stack screen-only">
      if not is_at_counter and details.own_list is some(list) {
        if details.stage is :cut {
          <p class="alert success">
            "It's been cut for you, so it can't be released. Ask at the counter for #{@ticket.number}."
          </p>
        } else {
          <p class="alert success">
            "It's held for you. Ask for #{@ticket.number} at the cutting counter."
          </p>
          <CustomerRelease ticket={@ticket} list_id={list.id}/>
        }
      } else {
        if details.stage is :reserved { <CutButton details={details}/> }
        <CollectButton ticket={@ticket}/>
        if details.stage is :reserved { <StaffRelease ticket={@ticket}/> }
        <RemoveButton ticket={@ticket}/>
      }
    </div>
  }
}
