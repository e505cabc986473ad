// One cutting list, beside the offcuts that fit it.
import calls
import editing { Draft }
import icons { Icon }
import router
import widgets/dialog
import widgets/menus
import ../../src/holdings
import ../../src/lists { OwnList }
import ../../src/matches
import ./frame { Shell }
import ./held_offcuts { HeldOffcuts }
import ./match_list { MatchList, NoMatches }
import ./parts { BackLink, Field, SaveOrCancel }
import ./piece_forms { AddPieceForm }
import ./piece_table { PieceTable }

view ListScreen(id: Text, edit page: Int = 1) at "/lists/{id}" in Shell {
  live list = await Server.lists.one(id)
  live found = await Server.matches.ranked(id, @page)
  live held = await Server.holdings.for_list(id)

  <title>{@list.name}</title>
  <header>
    <hgroup>
      <BackLink href="/lists">"My lists"</BackLink>
      <h1>{@list.name}</h1>
    </hgroup>
    <ListMenu list={@list}/>
  </header>

  // On a phone, the offcuts are a long way below the pieces.
  if @found.total > 0 {
    <a class="button narrow-only" href="#matches">
      {@found.total.with_noun("offcut fits", "offcuts fit")}
      <Icon name={icons.arrow_down}/>
    </a>
  }
  <div class="workbench">
    <div class="stack">
      <h2>"Pieces"</h2>
      if not @list.lines.is_empty() { <PieceTable list={@list}/> }
      <AddPieceForm list={@list}/>
    </div>
    <div class="stack">
      <HeldOffcuts held={@held}/>
      <div class="row">
        <h2 id="matches">"Offcuts that fit"</h2>
        if @list.lines.any(own => own.needed > 0) {
          <a class="button end" href="/lists/{id}/plan">"Plan the whole list"</a>
        }
      </div>
      if @found.total == 0 { <NoMatches list={@list}/> }
      <MatchList list_id={id} found={@found} on.turn={@page = value}/>
    </div>
  </div>
}

view ListMenu(list: OwnList) {
  live decision = calls.deciding_on(list)
  var is_renaming = false

  <menus.Menu aria-label="List options">
    view label() { <Icon name={icons.ellipsis}/> }
    <menus.MenuItem on.click={@is_renaming = true}>"Rename"</menus.MenuItem>
    <menus.MenuItem on.click={delete()}>"Delete"</menus.MenuItem>
  </menus.Menu>
  if @is_renaming {
    <NameEditor list={list} on.close={@is_renaming = false}/>
  }

  action delete() {
    skip if running

    if await dialog.confirm("Delete {list.name}?", accept: "Delete it", is_destructive: true) {
      await Server.lists.delete(@decision.seen)
      router.push("/lists")
    }
  }
}

view NameEditor(list: OwnList, on.close) {
  var draft = Draft.of(list.name)

  <dialog.Dialog aria-label="Rename this list" on.close={on.close()}>
    <form
      edits={edit @draft}
      key={list.id}
      on.submit={
        await Server.lists.rename(list.id, form)
        on.close()
      }
    >
      <h2>"Rename this list"</h2>
      <Field label="Project name" value={edit @draft} required autofocus/>
      <SaveOrCancel on.cancel={on.close()}/>
    </form>
  </dialog.Dialog>
}
