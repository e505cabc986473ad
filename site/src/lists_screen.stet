// A customer's cutting lists.
import icons { Icon }
import router
import ../../src/hints
import ../../src/lists { OwnList }
import ./frame { Shell }

view ListsScreen() at "/lists" in Shell {
  live own_lists = await Server.lists.mine()
  live counts = await Server.hints.on_lists()

  <title>"My lists"</title>
  <header>
    <hgroup>
      <h1>"My lists"</h1>
      <p>"One for each project. Nobody else can see them."</p>
    </hgroup>
    <form
      class="row"
      on.submit={
        id = await Server.lists.add(form)
        router.push("/lists/{id}")
      }
    >
      <div><input name="name" aria-label="Project name" placeholder="Project name" required/></div>
      <button class="primary">"Start a list"</button>
    </form>
  </header>
  if @own_lists.is_empty() {
    <div class="empty">
      <Icon name={icons.pencil_ruler}/>
      <p>
        "Name your project and list its pieces, and we'll show you the offcuts that they fit on."
      </p>
    </div>
  }
  <ul class="cards">
    for list in @own_lists {
      <ListCard list={list} fit_count={@counts.get(list.id) else 0}/>
    }
  </ul>
}

view ListCard(list: OwnList, fit_count: Int) {
  live piece_count = list.lines.sum(own => own.line.quantity)
  live found_count = @piece_count - list.lines.sum(own => own.needed)

  <li class="card tile">
    <div class="about">
      <h2><a class="covers-tile" href="/lists/{list.id}">{list.name}</a></h2>
      if @piece_count == 0 {
        <p class="muted">"No pieces yet"</p>
      } else {
        <p class="muted">"{@found_count} of {@piece_count.with_noun("piece", "pieces")} found"</p>
        <progress max={@piece_count} value={@found_count} aria-hidden="true"></progress>
      }
      if fit_count > 0 {
        <p class="fit">
          {fit_count.with_noun("offcut fits", "offcuts fit")}<Icon name={icons.arrow_right}/>
        </p>
      } else if @found_count < @piece_count {
        <p class="muted">"No offcut fits yet"</p>
      }
    </div>
  </li>
}
