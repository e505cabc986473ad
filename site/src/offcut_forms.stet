// How staff describe an offcut.
import editing { Draft }
import widgets/toasts
import ../../share/sheet { Direction }
import ../../src/stock { OffcutDetails }
import ./drawing { Thumbnail }
import ./parts { Field }
import ./size_fields { MillimeterField, StockFields }

pub view PostForm() {
  var draft = Draft<OffcutDetails>.blank()

  <form
    class="card"
    edits={edit @draft}
    key={1}
    on.submit={
      number = await Server.stock.post(form)
      form.reset()
      toasts.show("Posted. Write #{number} on the sheet.", kind: :success, duration: 15s)
    }
  >
    <h2>"Post an offcut"</h2>
    <OffcutFields details={edit @draft}/>
    <footer><button class="primary">"Post offcut"</button></footer>
  </form>
}

// The grain has no default, since a wrong one would spoil someone's pieces. The picture lets staff
// compare what they've typed with the sheet in front of them.
view OffcutFields(edit details: Draft<OffcutDetails>) {
  live has_grain = @details.sheet.stock.material.value()?.has_grain else true

  <div class="with-preview">
    <div class="fields">
      <StockFields
        stock={edit @details.sheet.stock}
        on.material={if value?.has_grain == false { @details.sheet.grain.set(none) }}
      />
      <MillimeterField label="Length" value={edit @details.sheet.length}/>
      <MillimeterField label="Width" value={edit @details.sheet.width}/>
      <div>
        <label>
          "Grain"
          <select value={edit @details.sheet.grain} required disabled={not @has_grain}>
            <option value="">
              if @has_grain { "Choose…" } else { "No grain" }
            </option>
            for choice in Direction.all { <option value={choice}>{choice.label}</option> }
          </select>
        </label>
      </div>
      <Field label="Rack" value={edit @details.rack} placeholder="Optional"/>
      <div class="double">
        <Field
          label="Note for customers"
          value={edit @details.note}
          placeholder="A price, or a flaw"
        />
      </div>
    </div>
    if @details.sheet.value() is some(sheet) {
      <Thumbnail sheet={sheet}/>
    } else {
      <p class="thumbnail muted wide-only">"The sheet is drawn here as you describe it."</p>
    }
  </div>
}
