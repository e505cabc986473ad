// How a customer describes a piece.
import drafts
import editing { Draft }
import widgets/dialog
import ../../share/cutting_list { Line, LineDetails }
import ../../share/sheet { Direction }
import ../../src/lists { OwnList }
import ../../src/pieces
import ./parts { Field, SaveOrCancel }
import ./size_fields { MillimeterField, StockFields }

// Most of a project is cut from one stock, so each piece starts out with the last one's.
pub view AddPieceForm(list: OwnList) {
  var draft = Draft<LineDetails>.blank().preset((edit new) => {
    if list.lines.last() is some(last) { new.stock.set(last.line.piece.stock) }
  })

  <form
    class="card full"
    edits={edit @draft}
    key={list.id}
    on.submit={
      await Server.pieces.add(list.id, form)
      form.reset()
      Window.focus("new-piece")
    }
  >
    <PieceFields details={edit @draft} first_id="new-piece"/>

    // The page would otherwise keep only the fields that are drawn, and the grain's may not be.
    <drafts.Autosave name="new piece"/>
    <footer><button class="primary">"Add piece"</button></footer>
  </form>
}

pub view PieceEditor(list_id: Text, line: Line, on.close) {
  var draft = Draft.of(line.details())

  <dialog.Dialog
    aria-label="Change piece {line.piece.letter()}"
    class="roomy"
    on.close={on.close()}
  >
    <form
      edits={edit @draft}
      key={line.piece.id}
      on.submit={
        await Server.pieces.change(list_id, line.piece.id, form)
        on.close()
      }
    >
      <h2>"Change piece {line.piece.letter()}"</h2>
      <PieceFields details={edit @draft} first_id="changed-piece"/>
      <SaveOrCancel on.cancel={on.close()}/>
    </form>
  </dialog.Dialog>
}

view PieceFields(edit details: Draft<LineDetails>, first_id: HtmlName) {
  live has_grain = @details.stock.material.value()?.has_grain else true

  <div class="fields">
    <div class="double">
      <Field
        label="Piece name"
        id={first_id}
        value={edit @details.name}
        placeholder="Shelf"
        required
      />
    </div>
    <Field label="How many" inputmode="numeric" value={edit @details.quantity} required/>
    <StockFields stock={edit @details.stock}/>
    <MillimeterField label="Length" value={edit @details.length}/>
    <MillimeterField label="Width" value={edit @details.width}/>
    <div>
      <label>
        "Grain"
        // The draft keeps its grain either way, since the next material that's picked may have one.
        if @has_grain {
          <select value={edit @details.grain}>
            <option value="">"Either way"</option>
            for choice in Direction.all { <option value={choice}>{choice.label}</option> }
          </select>
        } else {
          <select disabled><option value="">"No grain"</option></select>
        }
      </label>
    </div>
  </div>
}
