import random
import ./samples { birch, birch_piece, birch_sheet, mdf }

// Each piece as "letter x,y length×width", as it lies on the offcut.
fn drawn(layout: Layout) -> List<Text> {
  layout.placements.map(placed => {
    (along, across) = (placed.span(:along_length), placed.span(:along_width))
    "{placed.piece.letter()} {placed.x},{placed.y} {along.size()}×{across.size()}"
  })
}

test "pieces go in largest first, and a small one goes back to fill an earlier strip" {
  (cleat, side, shelf) = (
    birch_piece(0, 190, 100, grain: :along_length),
    birch_piece(1, 800, 300, grain: :along_length),
    birch_piece(2, 450, 250, grain: :along_length),
  )
  expect drawn(lay_out(birch_sheet(1000, 600), 3, [cleat, shelf, side, shelf, shelf]))
    == ["B 0,0 800×300", "C 0,303 450×250", "C 453,303 450×250", "A 803,0 190×100"]
}

test "the blade's width decides whether the last piece fits" {
  halves = List.filled(2, birch_piece(0, 500, 300, grain: :along_length))
  expect lay_out(birch_sheet(1003, 300), 3, halves).placements.size == 2
  expect lay_out(birch_sheet(1002, 300), 3, halves).placements.size == 1
  expect lay_out(birch_sheet(500, 603), 3, halves).placements.size == 2
  expect lay_out(birch_sheet(500, 603), 4, halves).placements.size == 1
}

test "a piece isn't turned against its grain to make it fit" {
  door = birch_piece(0, 900, 400, grain: :along_length)
  expect drawn(lay_out(birch_sheet(900, 400), 3, [door])) == ["A 0,0 900×400"]
  expect drawn(lay_out(birch_sheet(900, 400, grain: :along_width), 3, [door])).is_empty()
  expect drawn(lay_out(birch_sheet(400, 900, grain: :along_width), 3, [door])) == ["A 0,0 400×900"]
}

test "any piece may be turned on a sheet that has no grain" {
  door = Piece { ..birch_piece(0, 900, 400, grain: :along_length), stock: mdf }
  sheet = Sheet { stock: mdf, length: 400, width: 900, grain: none }
  expect drawn(lay_out(sheet, 3, [door, birch_piece(1, 10, 10)])) == ["A 0,0 400×900"]
}

test "strips run across the offcut when that covers more" {
  (top, leg) =
    (birch_piece(0, 600, 400, grain: :along_length), birch_piece(1, 300, 500, grain: :along_length))
  layout = lay_out(birch_sheet(1000, 500), 3, [top, leg])
  expect layout.strips_run is :along_width and drawn(layout) == ["A 0,0 600×400", "B 603,0 300×500"]
}

test "of two pieces with the same area, the longer goes first" {
  (square, plank) = (birch_piece(0, 200, 200), birch_piece(1, 400, 100))
  expect drawn(lay_out(birch_sheet(400, 200), 3, [square, plank])) == ["B 0,0 400×100"]
}

test "an empty list has an empty layout" {
  expect lay_out(birch_sheet(1000, 500), 3, []).placements.is_empty()
}

// ## Generated lists
// The sizes are small, so that pieces often fit exactly or miss by a millimeter.

type SheetSide = Int where 10 <= it <= 120
type PieceSide = Int where 10 <= it <= 50
data Shape { length: PieceSide, width: PieceSide, grain: Direction? }

data Job {
  length: SheetSide,
  width: SheetSide,
  grain: Direction,
  blade: BladeWidth,
  shapes: List<Shape>,
}

fn Job.layout(self) -> Layout {
  pieces = List.filled_by(@shapes.size, i => {
    birch_piece(i, @shapes[i].length, @shapes[i].width, grain: @shapes[i].grain)
  })

  lay_out(birch_sheet(@length, @width, grain: @grain), @blade, pieces)
}

// This doesn't ask `is_sound`. It marks each square millimeter that a piece and its two cuts use.
test "no square millimeter of an offcut is used twice" (job: Job) {
  var used = Set<(Int, Int)>()
  for placed in job.layout().placements {
    Piece { length, width, .. } = placed.piece
    (along, across) = if placed.is_turned { (width, length) } else { (length, width) }
    expect placed.x + along <= job.length and placed.y + across <= job.width
    for x in placed.x..placed.x + along + job.blade {
      for y in placed.y..placed.y + across + job.blade {
        expect not used.has((x, y))
        used.add((x, y))
      }
    }
  }
}

test "a layout is sound, and covers as much as a plain model's" (job: Job) {
  compare_with_model(job)
}

// Generated lists are mostly short, so these have more pieces than their offcut can hold.
test "the same holds of crowded offcuts" {
  var rng = random.new(1)
  grains: List<Direction?> = [none, none, :along_length, :along_width]
  for _ in 0..300 {
    shapes = List.filled_by(25, _ => Shape {
      length: 10 + rng.below(41),
      width: 10 + rng.below(41),
      grain: grains[rng.below(4)],
    })

    (length, width) = (60 + rng.below(61), 60 + rng.below(61))
    grain = Direction.all[rng.below(2)]
    compare_with_model(Job { length, width, grain, blade: 1 + rng.below(4), shapes })
  }
}

fn compare_with_model(job: Job) {
  var most = 0
  for strips_run in Direction.all {
    for opens_wide in [false, true] { most = max(most, model_area(job, strips_run, opens_wide)) }
  }

  expect job.layout().is_sound() and job.layout().covered_area() == most
}

// Works as a person at the saw would, by finishing each strip before starting the next.
fn model_area(job: Job, strips_run: Direction, opens_wide: Bool) -> Int {
  var (strip_length, room) = (Int(job.length), Int(job.width))
  if strips_run is :along_width { (strip_length, room) = (room, strip_length) }
  var waiting = job.shapes.sorted_by(it => (-it.length * it.width, -max(it.length, it.width)))
  var area = 0
  loop {
    var strip_width: Int? = none, length_left = strip_length, skipped = List<Shape>()
    for shape in waiting {
      ways = ways_to_lie(shape, grain_runs_with_strip: job.grain == strips_run)
        .filter(((along, across)) => along <= length_left and across <= (strip_width else room))
        .sorted_by(((_, across)) => across)
      chosen = if strip_width is none and not opens_wide { ways.first() } else { ways.last() }
      if chosen is some((along, across)) {
        strip_width = strip_width else across
        length_left -= along + job.blade
        area += along * across
      } else {
        skipped.push(shape)
      }
    }

    room -= (strip_width else return area) + job.blade
    waiting = skipped
  }
}

// Each way is the piece's size along the strip, and then across it.
fn ways_to_lie(shape: Shape, grain_runs_with_strip: Bool) -> List<(Int, Int)> {
  (length, width) = (Int(shape.length), Int(shape.width))
  grain = shape.grain else return [(length, width), (width, length)]
  if (grain is :along_length) == grain_runs_with_strip {
    [(length, width)]
  } else {
    [(width, length)]
  }
}
