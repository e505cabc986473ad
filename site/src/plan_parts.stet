// What a plan is missing, and what it takes.
import fields
import extra/data_table { column }
import ../../share/layout { Layout }
import ../../share/piece { Piece }
import ../../src/planner { Missing, PlannedOffcut }
import ./diagram { Diagram }
import ./parts { Letter }
import ./piece_table { PieceName, PieceSize }

data MissingRow { id: Int, name: Text, area: Int, count: Int, reason: Text }

MissingRow is fields.Fields

pub view MissingTable(missing: List<Missing>) {
  live columns = [
    column("name", "Piece", cell_class: "wrap"),
    column("area", "Size in mm"),
    column("count", "Missing"),
    column("reason", "Why", cell_class: "wrap"),
  ]
  live rows = missing.map(line => MissingRow {
    id: line.piece.id,
    name: line.piece.name,
    area: line.piece.area(),
    count: line.count,
    reason: line.reason.label,
  })

  live table = data_table.table(@rows, row => "{row.id}", @columns)

  <data_table.Table table={@table} label="Missing pieces">
    view cell(row, field) {
      if missing.first_where(line => line.piece.id == row.id) is some(line) {
        match field {
          "name" => <PieceName piece={line.piece}/>
          "area" => <PieceSize piece={line.piece}/>
          "count" => <span class="missing-count">"{row.count}"</span>
          else => <span class="reason">{row.reason}</span>
        }
      }
    }
  </data_table.Table>
  if @table.page_count > 1 { <data_table.Footer table={@table}/> }
}

pub view PlannedCard(offcut: PlannedOffcut) {
  live sheet = offcut.layout.sheet

  <li class="with-sidebar planned">
    <div class="card stack">
      <hgroup>
        <h3>"Offcut #{offcut.number}"</h3>
        <p>"{@sheet.size_label()} · {@sheet.stock.label()}"</p>
      </hgroup>
      if not offcut.note.is_blank() { <p class="note">{offcut.note}</p> }
      for (piece, count) in tally(offcut.layout) key piece.id {
        <div class="lettered">
          <Letter piece={piece}/>
          <div class="two-lines">
            <span class="holds">"{count} × {piece.name}"</span>
            <small>{piece.size_label()}</small>
          </div>
        </div>
      }
    </div>
    <Diagram layout={offcut.layout} pieces_heading="Offcut #{offcut.number}"/>
  </li>
}

// Each of the layout's different pieces, with how many of it there are.
fn tally(layout: Layout) -> List<(Piece, Int)> {
  var counts = Map<Piece, Int>()
  for placed in layout.placements { counts.get_or_insert(placed.piece, 0) += 1 }
  counts.map((piece, count) => (piece, count))
}
