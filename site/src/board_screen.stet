// The first screen, which has the offcuts that are free.
import icons { Icon }
import widgets/relative_time { RelativeTime }
import ../../share/material { Material }
import ../../src/account
import ../../src/board { Posting }
import ../../src/hints { ListFit }
import ../../src/lists
import ./drawing { Thumbnail }
import ./frame { Shell }
import ./parts { GrainLabel, Pager }

view BoardScreen(edit material: Material? = none, edit page: Int = 1) at "/" in Shell {
  live found = await Server.board.browse(@material, @page)
  live fits = await Server.hints.on_board(@material, @page)
  live own_lists = await Server.lists.mine()
  live is_staff = await Server.account.is_staff()
  live free_count = @found.materials.sum(it => it.count)

  fn choose(chosen: Material?) { (@material, @page) = (chosen, 1) }

  <title>"The board"</title>
  <header>
    <hgroup>
      <h1>"The board"</h1>
      <p>"Leftover sheets from the cutting counter, newest first."</p>
    </hgroup>
    if @is_staff {
      <a class="button primary" href="/stock"><Icon name={icons.plus}/>"Post an offcut"</a>
    } else if @own_lists.is_empty() {
      <a class="button primary" href="/lists">"See what fits your project"</a>
    }
  </header>
  if @free_count > 0 {
    <div class="chips" role="group" aria-label="Material">
      <button aria-pressed={@material is none} on.click={choose(none)}>
        "All ({@free_count})"
      </button>
      for counted in @found.materials {
        <button aria-pressed={@material == counted.material} on.click={choose(counted.material)}>
          <span class="swatch" style.background-color={counted.material.color}></span>
          "{counted.material.label} ({counted.count})"
        </button>
      }
    </div>
  }
  if @found.postings.total == 0 {
    <div class="empty">
      <Icon name={icons.layers}/>
      <p>
        if @free_count == 0 {
          "No offcuts are free just now."
        } else {
          "None of that material is left."
        }
        " New ones show up here as soon as they're posted."
      </p>
    </div>
  }
  <ul class="cards">
    for posting in @found.postings.items {
      <PostingCard posting={posting} fits={@fits.filter(fit => fit.number == posting.number)}/>
    }
  </ul>
  <Pager
    number={@found.postings.number}
    page_count={@found.postings.page_count}
    on.turn={@page = value}
  />
}

view PostingCard(posting: Posting, fits: List<ListFit>) {
  <li class="card tile">
    <Thumbnail sheet={posting.sheet}/>
    <div class="about">
      <h2>{posting.sheet.size_label()}</h2>
      <p class="stock">{posting.sheet.stock.label()}</p>
      <p class="muted"><GrainLabel sheet={posting.sheet}/></p>
      if not posting.note.is_blank() { <p class="note">{posting.note}</p> }
      for fit in fits key fit.list_id {
        <a class="fit" href="/lists/{fit.list_id}/offcuts/{posting.number}">
          "Covers {fit.coverage.percent_label()} of {if fit.is_rest { "the rest of " } else { "" }}{fit.list_name}"
          <Icon name={icons.arrow_right}/>
        </a>
      }
      <p class="muted small-print">
        <span class="tag">"#{posting.number}"</span>
        <RelativeTime at={posting.posted_at} is_past={true}/>
      </p>
    </div>
  </li>
}
