// Small views that several screens use.
import icons { Icon }
import ../../share/piece { Piece }
import ../../share/sheet { Sheet }

// An input and its label. If what's typed is refused, Stet puts the reason after the label, inside
// the div.
pub view Field(label: Str, ...input) {<div><label>{label} <input .../></label></div>}

pub view SaveOrCancel(on.cancel) {
  <footer>
    <button type="button" on.click={on.cancel()}>"Cancel"</button>
    <button class="primary">"Save"</button>
  </footer>
}

pub view IconButton(icon: icons.Drawing, label: Str, ...button) {
  <button type="button" class="ghost icon small" aria-label={label} data-tip={label} ...>
    <Icon name={icon}/>
  </button>
}

pub view BackLink(children: view(), ...a) {
  <a class="back with-icon" ...><Icon name={icons.arrow_left}/>children()</a>
}

// None is yellow or orange, which would look like the wood. That leaves too few hues that are easy
// to tell apart, so the later ones are deeper too.
const piece_colors: List<Literal> = [
  "#ace2c7", "#acc6e2", "#c9ace2", "#e2acc4", "#f4837d", "#4fb8c9", "#8dc653", "#8f9bf5", "#e37fd8",
  "#4dbb8f",
]

// A piece has the same color wherever it's shown, and its neighbors on the list have others.
pub fn color_of(piece: Piece) -> Literal { piece_colors[piece.id % piece_colors.size] }

pub view Letter(piece: Piece) {
  <span class="letter" style.background-color={color_of(piece)}>{piece.letter()}</span>
}

pub view SheetSummary(sheet: Sheet, note: Str) {
  <hgroup><h2>{sheet.size_label()}</h2><p>{sheet.stock.label()}</p></hgroup>
  if not note.is_blank() { <p class="note">{note}</p> }
}

pub view GrainLabel(sheet: Sheet) {
  <span class="with-icon">
    match sheet.grain {
      some(:along_length) => <Icon name={icons.move_horizontal}/>
      some(:along_width) => <Icon name={icons.move_vertical}/>
      none => <Icon name={icons.move}/>
    }
    {sheet.grain_label()}
  </span>
}

pub view Pager(number: Int, page_count: Int, on.turn: Int) {
  if page_count > 1 {
    <nav class="row pager" aria-label="Pages">
      <button disabled={number == 1} on.click={on.turn(number - 1)}>"Previous"</button>
      <span class="muted">"Page {number} of {page_count}"</span>
      <button disabled={number == page_count} on.click={on.turn(number + 1)}>"Next"</button>
    </nav>
  }
}
