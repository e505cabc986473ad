// How one offcut would be cut for one list.
import icons { Icon }
import router
import ../../share/coverage { usage_label }
import ../../src/matches { Match }
import ../../src/reserving
import ./diagram { Diagram }
import ./frame { Shell }
import ./match_list { CoverageBar }
import ./parts { BackLink, SheetSummary }
import ./steps { CuttingSteps }
import ./watching

view OfferScreen(list_id: Text, number: Int) at "/lists/{list_id}/offcuts/{number}" in Shell {
  live offer = await Server.matches.offer(list_id, number)

  <title>"Offcut #{number} for {@offer.list_name}"</title>
  <header>
    <hgroup>
      <BackLink href="/lists/{list_id}">{@offer.list_name}</BackLink>
      <h1>"Offcut #{number}"</h1>
    </hgroup>
  </header>
  match @offer.status {
    :fits(fitting) => <Proposal key={fitting.number} list_id={list_id} fitting={fitting}/>
    :does_not_fit => <NoOffer list_id={list_id}>
      "None of the pieces that you need fit on this offcut."
    </NoOffer>
    :yours => {
      <div class="empty">
        <Icon name={icons.bookmark_check}/>
        <p>"You've reserved this offcut."</p>
        <a class="button" href="/reservations/{number}">"See the reservation"</a>
      </div>
    }
    :gone => <NoOffer list_id={list_id}>"Sorry, offcut #{number} is gone."</NoOffer>
  }
}

view Proposal(list_id: Text, fitting: Match) {
  live layout = fitting.layout

  task watch {
    restart on fitting

    watching.show_offer(fitting)
  }

  fn reserve() {
    await watching.decide_on_offer((seen, seen_note) => {
      await Server.reserving.reserve(list_id, fitting.number, seen, seen_note)
    })

    router.replace("/reservations/{fitting.number}")
  }

  <div class="with-sidebar">
    <Diagram layout={@layout}/>
    <aside class="card stack">
      <SheetSummary sheet={@layout.sheet} note={fitting.note}/>
      <CoverageBar coverage={fitting.coverage}/>
      <p class="muted">"Your pieces use {usage_label(@layout)} of the offcut."</p>
      <button class="primary" on.click={await reserve()}>"Reserve this offcut"</button>
      <small class="muted">
        "That takes these pieces off your list, until you or the yard release it."
      </small>
    </aside>
  </div>
  <CuttingSteps layout={@layout}/>
}

view NoOffer(list_id: Text, children: view()) {
  <div class="empty">
    <Icon name={icons.package_x}/>
    <p role="status">children()</p>
    <a class="button" href="/lists/{list_id}">"See what else fits"</a>
  </div>
}
