// Offcuts and lists for generated tests. The sizes are small, so that pieces often fit exactly or
// miss by a millimeter.
import random
import ./layout { BladeWidth, Layout }
import ./material { Stock }
import ./packing { lay_out }
import ./piece { Piece }
import ./samples { birch, mdf }
import ./sheet { Direction, Sheet }

pub type SheetSide = Int where 10 <= it <= 120
pub type PieceSide = Int where 10 <= it <= 50
pub type Copies = Int where 1 <= it <= 3

// A piece that `is_thinner` than the offcut can't be cut from it.
pub data Shape {
  length: PieceSide,
  width: PieceSide,
  grain: Direction?,
  copies: Copies,
  is_thinner: Bool,
}

// An offcut with no `grain` is MDF.
pub data Job {
  length: SheetSide,
  width: SheetSide,
  grain: Direction?,
  blade: BladeWidth,
  shapes: List<Shape>,
}

pub fn Job.sheet(self) -> Sheet {
  Sheet {
    stock: if @grain is none { mdf } else { birch },
    length: @length,
    width: @width,
    grain: @grain,
  }
}

pub fn Job.piece(self, id: Size) -> Piece {
  Shape { length, width, grain, is_thinner, .. } = @shapes[id]
  stock = if is_thinner { Stock { ..@sheet().stock, thickness: 12 } } else { @sheet().stock }
  Piece { id, name: "Part {id}", stock, length, width, grain }
}

pub fn Job.pieces(self) -> List<Piece> {
  List.filled_by(@shapes.size, id => List.filled(@shapes[id].copies, @piece(id))).flatten()
}

pub fn Job.layout(self) -> Layout { lay_out(@sheet(), @blade, @pieces()) }

// Generated lists are mostly short, so this has more pieces than its offcut can hold.
pub fn crowded_job(edit rng: random.Rng, longest: PieceSide = 50) -> Job {
  grains: List<Direction?> = [:along_length, :along_width, none, none]
  shapes = List.filled_by(25, _ => Shape {
    length: 10 + rng.below(longest - 9),
    width: 10 + rng.below(longest - 9),
    grain: grains[rng.below(4)],
    copies: max(1, rng.below(4)),
    is_thinner: rng.below(10) == 0,
  })

  (length, width) = (60 + rng.below(61), 60 + rng.below(61))
  Job { length, width, grain: grains[rng.below(3)], blade: 1 + rng.below(4), shapes }
}
