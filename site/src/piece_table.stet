// The pieces on a list.
import calls
import fields
import icons
import extra/data_table { column }
import widgets/dialog
import ../../share/cutting_list { Line }
import ../../share/piece { Piece }
import ../../src/lists { OwnList }
import ../../src/pieces
import ./parts { IconButton, Letter }
import ./piece_forms { PieceEditor }

data PieceRow { id: Int, name: Text, area: Int, needed: Int }

PieceRow is fields.Fields

pub view PieceTable(list: OwnList) {
  live columns = [
    column("name", "Piece", cell_class: "wrap"),
    column("area", "Size in mm"),
    column("needed", "Still needed"),
    data_table.actions_column("Actions", width: 80),
  ]
  live rows = list.lines.map(own => PieceRow {
    id: own.line.piece.id,
    name: own.line.piece.name,
    area: own.line.piece.area(),
    needed: own.needed,
  })

  live table = data_table.table(@rows, row => "{row.id}", @columns)
  var editing: Int? = none

  <data_table.Table table={@table} label="Pieces">
    view cell(row, field) {
      if line_with(list, row.id) is some(line) {
        match field {
          "name" => <PieceName piece={line.piece}/>
          "area" => <PieceSize piece={line.piece}/>
          "needed" => <Needed needed={row.needed} quantity={line.quantity}/>
          else => <PieceButtons list_id={list.id} line={line} on.change={@editing = row.id}/>
        }
      }
    }
  </data_table.Table>
  if @table.page_count > 1 { <data_table.Footer table={@table}/> }
  if line_with(list, @editing) is some(line) {
    <PieceEditor list_id={list.id} line={line} on.close={@editing = none}/>
  }
}

fn line_with(list: OwnList, piece_id: Int?) -> Line? {
  list.lines.first_where(own => own.line.piece.id == piece_id)?.line
}

view Needed(needed: Int, quantity: Int) {
  <span class="needed" class.success={needed == 0}>
    if needed == 0 {
      "All {quantity} found"
    } else if needed < quantity {
      "{needed} of {quantity}"
    } else {
      "{needed}"
    }
  </span>
}

pub view PieceName(piece: Piece) {
  <div class="lettered">
    <Letter piece={piece}/>
    <div class="two-lines">
      <span class="piece-name">{piece.name}</span>
      <small>{piece.stock.label()}</small>
    </div>
  </div>
}

pub view PieceSize(piece: Piece) {
  <div class="two-lines">
    <span class="piece-size">{piece.size_label()}</span>
    <small>{piece.grain_label()}</small>
  </div>
}

view PieceButtons(list_id: Text, line: Line, on.change) {
  live decision = calls.deciding_on(line)
  live name = line.piece.name

  <div class="row-buttons">
    <IconButton icon={icons.pencil} label="Change {@name}" on.click={on.change()}/>
    <IconButton
      icon={icons.trash_2}
      label="Remove {@name}"
      on.click={
        if await dialog.confirm("Remove {@name}?", accept: "Remove it", is_destructive: true) {
          await Server.pieces.remove(list_id, @decision.seen)
        }
      }
    />
  </div>
}
