// How one offcut would be cut for one list.
import icons { Icon }
import ../../share/coverage { percent_of }
import ../../src/matches { Match }
import ./diagram { Diagram }
import ./frame { Shell }
import ./match_list { CoverageBar }
import ./parts { BackLink }
import ./steps { CuttingSteps }

view OfferScreen(list_id: Text, number: Int) at "/lists/{list_id}/offcuts/{number}" in Shell {
  live offer = await Server.matches.offer(list_id, number)

  <title>"Offcut #{number} for {@offer.list_name}"</title>
  <header>
    <hgroup>
      <BackLink href="/lists/{list_id}">{@offer.list_name}</BackLink>
      <h1>"Offcut #{number}"</h1>
    </hgroup>
  </header>
  match @offer.status {
    :fits(fitting) => <Proposal list_id={list_id} fitting={fitting}/>
    :does_not_fit => <NoOffer list_id={list_id}>
      "None of the pieces that you need fit on this offcut."
    </NoOffer>
    :yours => <NoOffer list_id={list_id}>"You've reserved this offcut."</NoOffer>
    :gone => <NoOffer list_id={list_id}>"Sorry, offcut #{number} is gone."</NoOffer>
  }
}

view Proposal(list_id: Text, fitting: Match) {
  live layout = fitting.layout

  <div class="with-sidebar">
    <Diagram layout={@layout}/>
    <aside class="card stack">
      <hgroup>
        <h2>{@layout.sheet.size_label()}</h2>
        <p>{@layout.sheet.stock.label()}</p>
      </hgroup>
      if not fitting.note.is_blank() { <p class="note">{fitting.note}</p> }
      <CoverageBar coverage={fitting.coverage}/>
      <p class="muted">
        "Your pieces use {percent_of(@layout.covered_area(), @layout.sheet.area())}% of the offcut."
      </p>
    </aside>
  </div>
  <CuttingSteps layout={@layout}/>
}

view NoOffer(list_id: Text, children: view()) {
  <div class="empty">
    <Icon name={icons.package_x}/>
    <p role="status">children()</p>
    <a class="button" href="/lists/{list_id}">"See what else fits"</a>
  </div>
}
