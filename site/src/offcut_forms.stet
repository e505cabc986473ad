// How staff describe an offcut, and their saw.
import editing { Draft }
import widgets/dialog
import widgets/toasts
import ../../share/layout { BladeWidth }
import ../../share/sheet { Direction }
import ../../src/stock { OffcutDetails, StockItem }
import ./drawing { Thumbnail }
import ./parts { Field, SaveOrCancel }
import ./size_fields { MillimeterField, StockFields }

pub view PostForm() {
  var draft = Draft<OffcutDetails>.blank()

  <form
    class="card full"
    edits={edit @draft}
    key={1}
    on.submit={
      number = await Server.stock.post(form)
      form.reset()
      toasts.show("Posted. Write #{number} on the sheet.", kind: :success, duration: 15s)
    }
  >
    <h2>"Post an offcut"</h2>
    <OffcutFields details={edit @draft}/>
    <footer><button class="primary">"Post offcut"</button></footer>
  </form>
}

pub view OffcutEditor(item: StockItem, on.close) {
  var draft = Draft.of(item.details)

  <dialog.Dialog aria-label="Correct offcut #{item.number}" class="roomy" on.close={on.close()}>
    <form
      edits={edit @draft}
      key={item.number}
      on.submit={
        await Server.stock.correct(item.number, form)
        on.close()
      }
    >
      <h2>"Correct offcut #{item.number}"</h2>
      <OffcutFields details={edit @draft}/>
      <SaveOrCancel on.cancel={on.close()}/>
    </form>
  </dialog.Dialog>
}

// The grain has no default, since a wrong one would spoil someone's pieces. The picture lets staff
// compare what they've typed with the sheet in front of them.
view OffcutFields(edit details: Draft<OffcutDetails>) {
  live has_grain = @details.sheet.stock.material.value()?.has_grain else true

  <div class="with-preview">
    <div class="fields">
      <StockFields
        stock={edit @details.sheet.stock}
        on.material={if value?.has_grain == false { @details.sheet.grain.set(none) }}
      />
      <MillimeterField label="Length" value={edit @details.sheet.length}/>
      <MillimeterField label="Width" value={edit @details.sheet.width}/>
      <div>
        <label>
          "Grain"
          <select value={edit @details.sheet.grain} required disabled={not @has_grain}>
            <option value="">
              if @has_grain { "Choose…" } else { "No grain" }
            </option>
            for choice in Direction.all { <option value={choice}>{choice.label}</option> }
          </select>
        </label>
      </div>
      <Field label="Rack" value={edit @details.rack} placeholder="Optional"/>
      <div class="double whole-row">
        <Field
          label="Note for customers"
          value={edit @details.note}
          placeholder="A price, or a flaw"
        />
      </div>
    </div>
    if @details.sheet.value() is some(sheet) {
      <Thumbnail sheet={sheet}/>
    } else {
      <p class="thumbnail muted">"The sheet is drawn here as you describe it."</p>
    }
  </div>
}

pub view BladeEditor(blade: BladeWidth, on.close) {
  var draft = Draft.of(blade)

  <dialog.Dialog aria-label="The blade" on.close={on.close()}>
    <form
      edits={edit @draft}
      key={1}
      on.submit={
        await Server.stock.set_blade(form)
        on.close()
      }
    >
      <h2>"The blade"</h2>
      <p class="muted">
        "New layouts leave this much between pieces. Round up, so that a 3.2 mm blade counts as 4."
      </p>
      <MillimeterField label="Blade width" value={edit @draft} autofocus/>
      <SaveOrCancel on.cancel={on.close()}/>
    </form>
  </dialog.Dialog>
}
