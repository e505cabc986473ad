// The pieces on a list.
import calls
import fields
import icons
import extra/data_table { column }
import widgets/dialog
import ../../share/cutting_list { Line }
import ../../src/lists { OwnList }
import ../../src/pieces
import ./parts { IconButton, Letter }
import ./piece_forms { PieceEditor }

data PieceRow { id: Int, name: Text, area: Int, quantity: Int }

PieceRow is fields.Fields

pub view PieceTable(list: OwnList) {
  live columns = [
    column("name", "Piece", cell_class: "wrap"),
    column("area", "Size in mm"),
    column("quantity", "Needed"),
    data_table.actions_column("Actions", width: 80),
  ]
  live rows = list.lines.map(line => PieceRow {
    id: line.piece.id,
    name: line.piece.name,
    area: line.piece.area(),
    quantity: line.quantity,
  })

  live table = data_table.table(@rows, row => "{row.id}", @columns)
  var editing: Int? = none

  <data_table.Table table={@table} label="Pieces" cards={false}>
    view cell(row, field) {
      if list.lines.first_where(it => it.piece.id == row.id) is some(line) {
        match field {
          "name" => <PieceName line={line}/>
          "area" => <PieceSize line={line}/>
          "quantity" => <span class="needed">"{line.quantity}"</span>
          else => <PieceButtons list_id={list.id} line={line} on.change={@editing = row.id}/>
        }
      }
    }
  </data_table.Table>
  if @table.page_count > 1 { <data_table.Footer table={@table}/> }
  if list.lines.first_where(it => it.piece.id == @editing) is some(line) {
    <PieceEditor list_id={list.id} line={line} on.close={@editing = none}/>
  }
}

view PieceName(line: Line) {
  <div class="lettered">
    <Letter piece={line.piece}/>
    <div class="two-lines">
      <span class="piece-name">{line.piece.name}</span>
      <small>{line.piece.stock.label()}</small>
    </div>
  </div>
}

view PieceSize(line: Line) {
  <div class="two-lines">
    <span class="piece-size">{line.piece.size_label()}</span>
    <small>{line.piece.grain_label()}</small>
  </div>
}

view PieceButtons(list_id: Text, line: Line, on.change) {
  live decision = calls.deciding_on(line)
  live name = line.piece.name

  <div class="row-buttons">
    <IconButton icon={icons.pencil} label="Change {@name}" on.click={on.change()}/>
    <IconButton
      icon={icons.trash_2}
      label="Remove {@name}"
      on.click={
        if await dialog.confirm("Remove {@name}?", accept: "Remove it", is_destructive: true) {
          await Server.pieces.remove(list_id, @decision.seen)
        }
      }
    />
  </div>
}
