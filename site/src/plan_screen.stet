// A plan for a whole list, to reserve in one go.
import icons { Icon }
import router
import widgets/toasts
import ../../src/lists
import ../../src/planner { PlannedOffcut }
import ../../src/plans { Plan }
import ../../src/reserving_all
import ./frame { Shell }
import ./match_list { CoverageBar }
import ./parts { BackLink }
import ./plan_parts { LeftOutList, MissingTable, PlannedCard }

view PlanScreen(list_id: Text) at "/lists/{list_id}/plan" in Shell {
  live list = await Server.lists.one(list_id)

  // This isn't a live query, since an open plan mustn't change by itself.
  var plan: Plan? = none
  var left_out: List<PlannedOffcut> = []
  var refusal: Text? = none
  live is_busy = work_out.running or reserve_all.running

  task open { work_out([]) }

  // Nothing changes until the new plan has come, so it always agrees with what's left out.
  action work_out(unwanted: List<PlannedOffcut>) {
    skip if running

    @plan = await Server.plans.for_list(list_id, unwanted.map(offcut => offcut.number))
    @left_out = unwanted
  }

  fn plan_without(unwanted: List<PlannedOffcut>) {
    @refusal = none
    work_out(unwanted)
  }

  action reserve_all(shown: Plan) {
    skip if running

    @refusal = none
    await Server.reserving_all.reserve(list_id, shown.offcuts) catch e {
      if e.kind is not :invalid { fail e }
      @refusal = "{e.message}"
      work_out(@left_out)
      return
    }

    router.replace("/lists/{list_id}")
    toasts.show("Reserved {shown.offcuts.size.with_noun("offcut", "offcuts")}.", kind: :success)
  }

  <title>"Plan for {@list.name}"</title>
  <header>
    <hgroup>
      <BackLink href="/lists/{list_id}">{@list.name}</BackLink>
      <h1>"A plan for the whole list"</h1>
    </hgroup>
  </header>
  if @plan is some(plan) {
    <div class="stack plan" aria-busy={@is_busy}>
      <Summary plan={plan} refusal={@refusal} is_busy={@is_busy} on.reserve={reserve_all(plan)}/>
      if not plan.missing.is_empty() {
        <h2>"Missing pieces"</h2>
        <MissingTable missing={plan.missing}/>
      }
      if not plan.offcuts.is_empty() {
        <h2>"Offcuts"</h2>
        <ol class="rows">
          for offcut in plan.offcuts {
            <PlannedCard
              offcut={offcut}
              is_busy={@is_busy}
              on.leave_out={plan_without(@left_out + [offcut])}
            />
          }
        </ol>
      }
      if not @left_out.is_empty() {
        <h2>"Left out"</h2>
        <LeftOutList
          offcuts={@left_out}
          is_busy={@is_busy}
          on.put_back={plan_without(@left_out.filter(offcut => offcut.number != value))}
        />
      }
    </div>
  } else {
    <div class="empty">
      <Icon name={icons.hourglass}/>
      if @is_busy {
        <p role="status">"Working out your plan…"</p>
      } else {
        <button on.click={work_out([])}>"Work out the plan"</button>
      }
    </div>
  }
}

// A refusal is shown beside the button, so it's in view however the rest of the plan changes.
view Summary(plan: Plan, refusal: Text?, is_busy: Bool, on.reserve) {
  live needs_pieces = plan.coverage.needed_pieces > 0

  <div class="card stack plan-summary">
    if @needs_pieces {
      <div role="status"><CoverageBar coverage={plan.coverage}/></div>
    }
    if refusal is some(message) { <p class="alert danger" role="alert">{message}</p> }
    if not @needs_pieces {
      <p>"This list needs no more pieces, so there's nothing to reserve."</p>
    } else if plan.offcuts.is_empty() {
      <p>"This plan is empty, so there's nothing to reserve."</p>
    } else {
      <div class="row">
        <button class="primary" disabled={is_busy} on.click={on.reserve()}>"Reserve all"</button>
        <small class="muted">
          "You get all of this plan, or none of it. Nothing is held for you until then."
        </small>
      </div>
    }
  </div>
}
