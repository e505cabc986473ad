// What a visitor sees, whichever address they came to.
import ../../share/material { Stock }
import ../../share/packing { lay_out }
import ../../share/piece { Piece }
import ../../share/sheet { Sheet }
import ./drawing { LayoutThumbnail }
import ./sign_in { SignInForm }

const birch = Stock { material: :birch_plywood, thickness: 18 }

const side = Piece {
  id: 0,
  name: "Side",
  stock: birch,
  length: 640,
  width: 300,
  grain: :along_length,
}

const shelf = Piece { ..side, id: 1, name: "Shelf", length: 420, width: 240 }
const cleat = Piece { ..side, id: 2, name: "Cleat", length: 240, width: 70, grain: none }

const example = lay_out(Sheet { stock: birch, length: 1500, width: 680, grain: :along_length }, 6, [
  side,
  side,
  shelf,
  shelf,
  shelf,
  cleat,
  cleat,
])

pub view Welcome() {
  <main class="welcome">
    <div class="stack">
      <h1>"Offcuts that fit your project"</h1>
      <p class="muted">
        "List the pieces that you need. We check them against every leftover sheet in the yard, draw how they'd be cut, and hold the one that you pick."
      </p>
      <LayoutThumbnail layout={example}/>
    </div>
    <SignInForm/>
  </main>
}
