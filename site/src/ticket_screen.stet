// One reservation, as its customer and the staff see it. It prints as a sheet to take to the saw.
import browser
import calls
import icons { Icon }
import router
import widgets/dialog
import widgets/relative_time { RelativeTime }
import widgets/toasts
import ../../src/reservations { Ticket, TicketDetails }
import ./diagram { Diagram }
import ./frame { Shell }
import ./parts { BackLink, SheetSummary }
import ./steps { CuttingSteps }

view TicketScreen(number: Int) at "/reservations/{number}" in Shell {
  live details = await Server.reservations.one(number)
  live ticket = @details.ticket

  <title>"Offcut #{number}"</title>
  <header>
    <hgroup>
      if @details.own_list is some(list) {
        <BackLink href="/lists/{list.id}">{list.name}</BackLink>
      }
      <h1>"Offcut #{number}"</h1>
    </hgroup>
    <button class="screen-only" on.click={window.print()}>
      <Icon name={icons.printer}/>"Print"
    </button>
  </header>
  if @details.wider_blade is some(blade) {
    <p class="alert warning">
      "This was laid out for a {@ticket.layout.blade} mm blade, and the saw's is now {blade} mm, which would leave pieces too small. It needs a thinner blade, or else releasing and reserving again."
    </p>
  }
  <div class="with-sidebar">
    <Diagram layout={@ticket.layout}/>
    <aside class="card stack">
      <SheetSummary sheet={@ticket.layout.sheet} note={@details.note}/>
      <Facts details={@details}/>
      if @details.own_list is some(list) { <CustomerButtons ticket={@ticket} list_id={list.id}/> }
    </aside>
  </div>
  <CuttingSteps layout={@ticket.layout}/>
}

view Facts(details: TicketDetails) {
  <dl class="facts">
    <dt>"For"</dt>
    <dd>{details.ticket.customer}</dd>
    <dt>"Pieces"</dt>
    <dd>"{details.ticket.layout.placements.size}"</dd>
    <dt>"Reserved"</dt>
    <dd><RelativeTime at={details.ticket.reserved_at} is_past={true}/></dd>
  </dl>
}

view CustomerButtons(ticket: Ticket, list_id: Text) {
  live decision = calls.deciding_on(ticket)

  action release() {
    skip if running

    detail = "Its pieces go back on your list, and anyone can then reserve it."
    if await dialog.confirm(
      "Release offcut #{ticket.number}?",
      detail: detail,
      accept: "Release it",
    ) {
      await Server.reservations.release(@decision.seen)
      router.push("/lists/{list_id}")
      toasts.show("Released. Its pieces are back on your list.")
    }
  }

  <p class="alert success">"It's held for you. Ask for #{ticket.number} at the cutting counter."</p>
  <button class="screen-only" on.click={release()}>"Release"</button>
}
