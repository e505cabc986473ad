import random
import ./jobs { Job, crowded_job }
import ./samples { birch_piece, birch_sheet, mdf }

// Each piece as "letter x,y length×width", as it lies on the offcut.
fn drawn(layout: Layout) -> List<Text> {
  layout.placements.map(placed => {
    (along, across) = (placed.span(:along_length), placed.span(:along_width))
    "{placed.piece.letter()} {placed.x},{placed.y} {along.size()}×{across.size()}"
  })
}

test "pieces go in largest first, and a small one goes back to fill an earlier strip" {
  (cleat, side, shelf) = (
    birch_piece(0, 190, 100, grain: :along_length),
    birch_piece(1, 800, 300, grain: :along_length),
    birch_piece(2, 450, 250, grain: :along_length),
  )
  expect drawn(lay_out(birch_sheet(1000, 600), 3, [cleat, shelf, side, shelf, shelf]))
    == ["B 0,0 800×300", "C 0,303 450×250", "C 453,303 450×250", "A 803,0 190×100"]
}

test "the blade's width decides whether the last piece fits" {
  halves = List.filled(2, birch_piece(0, 500, 300, grain: :along_length))
  expect lay_out(birch_sheet(1003, 300), 3, halves).placements.size == 2
  expect lay_out(birch_sheet(1002, 300), 3, halves).placements.size == 1
  expect lay_out(birch_sheet(500, 603), 3, halves).placements.size == 2
  expect lay_out(birch_sheet(500, 603), 4, halves).placements.size == 1
}

test "a piece isn't turned against its grain to make it fit" {
  door = birch_piece(0, 900, 400, grain: :along_length)
  expect drawn(lay_out(birch_sheet(900, 400), 3, [door])) == ["A 0,0 900×400"]
  expect drawn(lay_out(birch_sheet(900, 400, grain: :along_width), 3, [door])).is_empty()
  expect drawn(lay_out(birch_sheet(400, 900, grain: :along_width), 3, [door])) == ["A 0,0 400×900"]
}

test "any piece may be turned on a sheet that has no grain" {
  door = Piece { ..birch_piece(0, 900, 400, grain: :along_length), stock: mdf }
  sheet = Sheet { stock: mdf, length: 400, width: 900, grain: none }
  expect drawn(lay_out(sheet, 3, [door, birch_piece(1, 10, 10)])) == ["A 0,0 400×900"]
}

test "strips run across the offcut when that covers more" {
  (top, leg) =
    (birch_piece(0, 600, 400, grain: :along_length), birch_piece(1, 300, 500, grain: :along_length))
  layout = lay_out(birch_sheet(1000, 500), 3, [top, leg])
  expect layout.strips_run is :along_width and drawn(layout) == ["A 0,0 600×400", "B 603,0 300×500"]
}

test "strips run with the grain if that covers as much, even with the pieces standing up" {
  ends = List.filled(2, birch_piece(0, 300, 200))
  layout = lay_out(birch_sheet(403, 300), 3, ends)
  expect layout.strips_run is :along_length
    and drawn(layout) == ["A 0,0 200×300", "A 203,0 200×300"]
}

test "of two pieces with the same area, the longer goes first" {
  (square, plank) = (birch_piece(0, 200, 200), birch_piece(1, 400, 100))
  expect drawn(lay_out(birch_sheet(400, 200), 3, [square, plank])) == ["B 0,0 400×100"]
}

test "an empty list has an empty layout" {
  expect lay_out(birch_sheet(1000, 500), 3, []).placements.is_empty()
}

// ## Generated lists

// This doesn't ask `is_sound`. It marks each square millimeter that a piece and its two cuts use.
test "no square millimeter of an offcut is used twice" (job: Job) {
  var used = Set<(Int, Int)>()
  for placed in job.layout().placements {
    Piece { length, width, .. } = placed.piece
    (along, across) = if placed.is_turned { (width, length) } else { (length, width) }
    expect placed.x + along <= job.length and placed.y + across <= job.width
    for x in placed.x..placed.x + along + job.blade {
      for y in placed.y..placed.y + across + job.blade {
        expect not used.has((x, y))
        used.add((x, y))
      }
    }
  }
}

test "a layout is sound, and has each piece where a plain model puts it" (job: Job) {
  compare_with_model(job)
}

test "the same holds of crowded offcuts" {
  var rng = random.new(1)
  for _ in 0..600 { compare_with_model(crowded_job(edit rng)) }
}

// The model may have two ways that are as good as each other, and then either will do.
fn compare_with_model(job: Job) {
  var plans = List<Plan>()
  for strips_run in Direction.all {
    for opens_wide in [false, true] { plans.push(model_plan(job, strips_run, opens_wide)) }
  }

  best = plans.map(plan => merit(job, plan)).max()
  layout = job.layout()
  expect layout.is_sound()
  expect plans.filter(plan => merit(job, plan) == best).has(Plan {
    strips_run: layout.strips_run,
    pieces: drawn(layout).sorted(),
    area: layout.covered_area(),
  })
}

// `pieces` is written as `drawn` writes it, and sorted.
data Plan { strips_run: Direction, pieces: List<Text> = [], area: Int = 0 }

fn merit(job: Job, plan: Plan) -> (Int, Bool) {
  (plan.area, plan.strips_run == (job.grain else :along_length))
}

// Works as a person at the saw would, by finishing each strip before starting the next.
fn model_plan(job: Job, strips_run: Direction, opens_wide: Bool) -> Plan {
  var (strip_length, room) = (Int(job.length), Int(job.width))
  if strips_run is :along_width { (strip_length, room) = (room, strip_length) }
  var waiting = job.pieces()
    .filter(piece => piece.stock == job.sheet().stock)
    .sorted_by(it => (-it.length * it.width, -max(it.length, it.width)))
  var plan = Plan { strips_run }, edge = 0
  loop {
    var strip_width: Int? = none, used = 0, skipped = List<Piece>()
    for piece in waiting {
      ways = ways_to_lie(piece, job.grain, strips_run)
        .filter(((along, across)) => {
          used + along <= strip_length and across <= (strip_width else (room - edge))
        })
        .sorted_by(((_, across)) => across)
      chosen = if strip_width is none and not opens_wide { ways.first() } else { ways.last() }
      if chosen is some((along, across)) {
        plan.pieces.push(match strips_run {
          :along_length => "{piece.letter()} {used},{edge} {along}×{across}"
          :along_width => "{piece.letter()} {edge},{used} {across}×{along}"
        })

        plan.area += along * across
        strip_width = strip_width else across
        used += along + job.blade
      } else {
        skipped.push(piece)
      }
    }

    edge += (strip_width else break) + job.blade
    waiting = skipped
  }

  plan.pieces.sort()
  plan
}

// Each way is the piece's size along the strip, and then across it.
fn ways_to_lie(piece: Piece, sheet_grain: Direction?, strips_run: Direction) -> List<(Int, Int)> {
  (length, width) = (Int(piece.length), Int(piece.width))
  if piece.grain is none or sheet_grain is none { return [(length, width), (width, length)] }
  if (piece.grain == Direction.along_length) == (sheet_grain == strips_run) {
    [(length, width)]
  } else {
    [(width, length)]
  }
}
