// What a plan is missing, what it takes and what it leaves out.
import fields
import extra/data_table { column }
import ../../share/layout { Layout }
import ../../share/piece { Piece }
import ../../share/sheet { Sheet }
import ../../src/planner { Missing, PlannedOffcut }
import ./diagram { Diagram }
import ./parts { Letter }
import ./piece_table { PieceName, PieceSize }

data MissingRow { id: Int, name: Text, area: Int, count: Int, reason: Text }

MissingRow is fields.Fields

pub view MissingTable(missing: List<Missing>) {
  live columns = [
    column("name", "Piece", cell_class: "wrap"),
    column("area", "Size in mm"),
    column("count", "Missing"),
    column("reason", "Why", cell_class: "wrap"),
  ]
  live rows = missing.map(line => MissingRow {
    id: line.piece.id,
    name: line.piece.name,
    area: line.piece.area(),
    count: line.count,
    reason: line.reason.label,
  })

  live table = data_table.table(@rows, row => "{row.id}", @columns)

  <data_table.Table table={@table} label="Missing pieces">
    view cell(row, field) {
      if missing.first_where(line => line.piece.id == row.id) is some(line) {
        match field {
          "name" => <PieceName piece={line.piece}/>
          "area" => <PieceSize piece={line.piece}/>
          "count" => <span class="missing-count">"{row.count}"</span>
          else => <span class="reason">{row.reason}</span>
        }
      }
    }
  </data_table.Table>
  if @table.page_count > 1 { <data_table.Footer table={@table}/> }
}

pub view PlannedCard(offcut: PlannedOffcut, is_busy: Bool, on.leave_out) {
  <li class="with-sidebar planned">
    <div class="card stack">
      <hgroup><h3>"Offcut #{offcut.number}"</h3><p>{describe(offcut.layout.sheet)}</p></hgroup>
      if not offcut.note.is_blank() { <p class="note">{offcut.note}</p> }
      for (piece, count) in tally(offcut.layout) key piece.id {
        <div class="lettered">
          <Letter piece={piece}/>
          <div class="two-lines">
            <span class="holds">"{count} × {piece.name}"</span>
            <small>{piece.size_label()}</small>
          </div>
        </div>
      }
      <button aria-label="Leave out #{offcut.number}" disabled={is_busy} on.click={on.leave_out()}>
        "Leave out"
      </button>
    </div>
    <Diagram layout={offcut.layout} pieces_heading="Offcut #{offcut.number}"/>
  </li>
}

pub view LeftOutList(offcuts: List<PlannedOffcut>, is_busy: Bool, on.put_back: Int) {
  <ul class="list left-out">
    for offcut in offcuts {
      <li>
        <div>
          <span class="tag">"Offcut #{offcut.number}"</span>
          <small>{describe(offcut.layout.sheet)}</small>
        </div>
        <button
          aria-label="Put back #{offcut.number}"
          disabled={is_busy}
          on.click={on.put_back(offcut.number)}
        >
          "Put back"
        </button>
      </li>
    }
  </ul>
}

fn describe(sheet: Sheet) -> Text { "{sheet.size_label()} · {sheet.stock.label()}" }

// Each of the layout's different pieces, with how many of it there are.
fn tally(layout: Layout) -> List<(Piece, Int)> {
  var counts = Map<Piece, Int>()
  for placed in layout.placements { counts.get_or_insert(placed.piece, 0) += 1 }
  counts.map((piece, count) => (piece, count))
}
