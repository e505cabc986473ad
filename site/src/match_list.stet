// The offcuts that fit a list, best first.
import icons { Icon }
import ../../share/coverage { Coverage }
import ../../share/paging { Page }
import ../../src/lists { OwnList }
import ../../src/matches { Match }
import ./drawing { LayoutThumbnail }
import ./parts { Pager }

pub view NoMatches(list: OwnList) {
  <div class="empty">
    if list.lines.is_empty() {
      <Icon name={icons.ruler}/>
      <p>"Add a piece, and we'll check it against every offcut in the yard."</p>
    } else if list.lines.all(own => own.needed == 0) {
      <Icon name={icons.circle_check}/>
      <p>"Every piece on this list has an offcut."</p>
    } else {
      <Icon name={icons.hourglass}/>
      <p>
        "No free offcut fits yet. It has to match a piece's material and thickness, and be big enough with the grain the right way. New ones show up here as they're posted."
      </p>
    }
  </div>
}

pub view MatchList(list_id: Text, found: Page<Match>, on.turn: Int) {
  <ol class="rows matches">
    for i, fitting in found.items {
      <MatchTile list_id={list_id} fitting={fitting} is_best={found.skipped + i == 0}/>
    }
  </ol>
  <Pager number={found.number} page_count={found.page_count} on.turn={on.turn(value)}/>
}

view MatchTile(list_id: Text, fitting: Match, is_best: Bool) {
  live sheet = fitting.layout.sheet

  <li class="card tile sideways">
    <LayoutThumbnail layout={fitting.layout}/>
    <div class="about">
      <div class="row">
        <h3>
          <a
            class="covers-tile"
            href="/lists/{list_id}/offcuts/{fitting.number}"
            aria-label="Offcut #{fitting.number}, {@sheet.size_label()}"
          >
            {@sheet.size_label()}
          </a>
        </h3>
        if is_best { <span class="badge success end">"Best fit"</span> }
      </div>
      <p class="muted"><span class="tag">"#{fitting.number}"</span>" · {@sheet.stock.label()}"</p>
      if not fitting.note.is_blank() { <p class="note">{fitting.note}</p> }
      <CoverageBar coverage={fitting.coverage}/>
    </div>
  </li>
}

pub view CoverageBar(coverage: Coverage) {
  <div class="coverage">
    <p><strong>{coverage.percent_label()}</strong>" of what you need"</p>
    <p class="muted">{coverage.pieces_label()}</p>
    <progress max="100" value={coverage.percent} aria-hidden="true"></progress>
  </div>
}
