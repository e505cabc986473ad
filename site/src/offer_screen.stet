// How one offcut would be cut for one list.
import calls
import icons { Icon }
import router
import ../../share/coverage { usage_label }
import ../../src/matches { Match }
import ../../src/reservations
import ./diagram { Diagram }
import ./frame { Shell }
import ./match_list { CoverageBar }
import ./parts { BackLink, SheetSummary }
import ./steps { CuttingSteps }

view OfferScreen(list_id: Text, number: Int) at "/lists/{list_id}/offcuts/{number}" in Shell {
  live offer = await Server.matches.offer(list_id, number)

  <title>"Offcut #{number} for {@offer.list_name}"</title>
  <header>
    <hgroup>
      <BackLink href="/lists/{list_id}">{@offer.list_name}</BackLink>
      <h1>"Offcut #{number}"</h1>
    </hgroup>
  </header>
  match @offer.status {
    :fits(fitting) => <Proposal key={fitting.number} list_id={list_id} fitting={fitting}/>
    :does_not_fit => <NoOffer list_id={list_id}>
      "None of the pieces that you need fit on this offcut."
    </NoOffer>
    :yours => {
      <div class="empty">
        <Icon name={icons.bookmark_check}/>
        <p>"You've reserved this offcut."</p>
        <a class="button" href="/reservations/{number}">"See the reservation"</a>
      </div>
    }
    :gone => <NoOffer list_id={list_id}>"Sorry, offcut #{number} is gone."</NoOffer>
  }
}

view Proposal(list_id: Text, fitting: Match) {
  live layout = fitting.layout
  live decision = calls.deciding_on(@layout)

  // The screen follows a change to the note, but it counts as seen only once they've been told.
  // This isn't part of `decision`, which would stop the press before the server's other refusals.
  var known_note = fitting.note

  fn reserve() {
    seen_note: Text? = if fitting.note == @known_note { fitting.note } else { none }
    await Server.reservations.reserve(list_id, fitting.number, @decision.seen, seen_note) catch e {
      if e.code == "note_changed" {
        // The new note may not have reached the screen yet.
        offer = await Server.matches.offer(list_id, fitting.number)
        if offer.status is :fits(current) { @known_note = current.note }
      }

      fail e
    }

    router.replace("/reservations/{fitting.number}")
  }

  <div class="with-sidebar">
    <Diagram layout={@layout}/>
    <aside class="card stack">
      <SheetSummary sheet={@layout.sheet} note={fitting.note}/>
      <CoverageBar coverage={fitting.coverage}/>
      <p class="muted">"Your pieces use {usage_label(@layout)} of the offcut."</p>
      <button class="primary" on.click={await reserve()}>"Reserve this offcut"</button>
      <small class="muted">
        "That takes these pieces off your list, until you or the yard release it."
      </small>
    </aside>
  </div>
  <CuttingSteps layout={@layout}/>
}

view NoOffer(list_id: Text, children: view()) {
  <div class="empty">
    <Icon name={icons.package_x}/>
    <p role="status">children()</p>
    <a class="button" href="/lists/{list_id}">"See what else fits"</a>
  </div>
}
