// The offcuts that are reserved or collected for a list.
import calls { Seen }
import widgets/toasts
import ../../share/stage { Stage }
import ../../share/wording { name_offcuts }
import ../../src/holdings { Holdings, ListOffcuts }
import ../../src/releasing_all
import ./question { Question }
import ./reservations_screen { TicketTile }

// This is drawn even with no offcuts, and has its own dialog, so that an open question stays and
// gets its answer though they've all gone.
pub view HeldOffcuts(held: ListOffcuts) {
  // The holdings as they were at the press, so the server is sent just what the question named.
  var asking_about: Holdings? = none

  action release_all(asked: Holdings) {
    skip if running

    @asking_about = none

    // allow(unchecked-edit): No refresh changes `asked`, which is what the question was made from.
    await Server.releasing_all.release(Seen.of(asked))
    toasts.show("Released {numbers_at(asked, :reserved).size.with_noun("offcut", "offcuts")}.")
  }

  if not held.tickets.is_empty() {
    <div class="row">
      <h2>"Your offcuts"</h2>
      if not numbers_at(held.holdings, :reserved).is_empty() {
        <button class="end" disabled={release_all.running} on.click={@asking_about = held.holdings}>
          "Release all"
        </button>
      }
    </div>
    <ul class="rows">
      for details in held.tickets key details.ticket.number {
        <TicketTile details={details} is_sideways={true}/>
      }
    </ul>
  }
  if @asking_about is some(asked) {
    <ReleaseAllQuestion
      asked={asked}
      on.agree={release_all(asked)}
      on.close={@asking_about = none}
    />
  }
}

view ReleaseAllQuestion(asked: Holdings, on.agree, on.close) {
  live named = numbers_at(asked, :reserved)
  live cut = numbers_at(asked, :cut)
  live them = if @named.size == 1 { "it" } else { "them" }

  <Question
    title="Release {name_offcuts(@named)}?"
    accept="Release {@them}"
    on.submit={on.agree()}
    on.close={on.close()}
  >
    <p class="muted">
      if @named.size == 1 {
        "Its pieces go back on your list, and anyone can then reserve it."
      } else {
        "Their pieces go back on your list, and anyone can then reserve these offcuts."
      }
      if not @cut.is_empty() {
        verb = if @cut.size == 1 { "has" } else { "have" }
        " You keep {name_offcuts(@cut)}, which {verb} already been cut."
      }
    </p>
  </Question>
}

fn numbers_at(holdings: Holdings, stage: Stage) -> List<Int> {
  holdings.offcuts.filter(offcut => offcut.stage == stage).map(offcut => offcut.number)
}
