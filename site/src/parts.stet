// Small views that several screens use.
import icons { Icon }
import ../../share/piece { Piece }
import ../../share/sheet { Sheet }

// An input and its label. If what's typed is refused, Stet puts the reason after the label, inside
// the div.
pub view Field(label: Str, ...input) {<div><label>{label} <input .../></label></div>}

pub view SaveOrCancel(on.cancel) {
  <footer>
    <button type="button" on.click={on.cancel()}>"Cancel"</button>
    <button class="primary">"Save"</button>
  </footer>
}

pub view IconButton(icon: icons.Drawing, label: Str, ...button) {
  <button type="button" class="ghost icon small" aria-label={label} data-tip={label} ...>
    <Icon name={icon}/>
  </button>
}

pub view BackLink(children: view(), ...a) {
  <a class="back with-icon" ...><Icon name={icons.arrow_left}/>children()</a>
}

// A piece has the same color wherever it's shown, and its neighbors on the list have others.
// None is yellow or orange, which would look like the wood.
pub fn hue_of(piece: Piece) -> Int { 95 + (55 + piece.id * 61) % 270 }

pub view Letter(piece: Piece) {
  <span class="letter" style.background-color="hsl({hue_of(piece)} 48% 78%)">{piece.letter()}</span>
}

pub view SheetSummary(sheet: Sheet, note: Str) {
  <hgroup><h2>{sheet.size_label()}</h2><p>{sheet.stock.label()}</p></hgroup>
  if not note.is_blank() { <p class="note">{note}</p> }
}

pub view GrainLabel(sheet: Sheet) {
  <span class="with-icon">
    match sheet.grain {
      some(:along_length) => <Icon name={icons.move_horizontal}/>
      some(:along_width) => <Icon name={icons.move_vertical}/>
      none => <Icon name={icons.move}/>
    }
    {sheet.grain_label()}
  </span>
}

pub view Pager(number: Int, page_count: Int, on.turn: Int) {
  if page_count > 1 {
    <nav class="row pager" aria-label="Pages">
      <button disabled={number == 1} on.click={on.turn(number - 1)}>"Previous"</button>
      <span class="muted">"Page {number} of {page_count}"</span>
      <button disabled={number == page_count} on.click={on.turn(number + 1)}>"Next"</button>
    </nav>
  }
}
