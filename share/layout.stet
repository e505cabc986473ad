// Where pieces lie on an offcut, and what it takes for that to be safe to cut.
part precedence

import ./piece { Piece }
import ./sheet { Direction, Sheet }

pub type BladeWidth = Int where 1 <= it <= 10, "Enter whole millimeters, from 1 to 10."

// A distance from one of the offcut's edges.
pub type Offset = Int where 0 <= it <= 6_000

// `x` is measured along the offcut's length, and `y` along its width. A piece's length lies along
// the offcut's, unless it's turned.
pub data Placement { piece: Piece, x: Offset, y: Offset, is_turned: Bool }

// The stretch that a piece takes up, in one direction.
pub data Span { start: Int, end: Int }

pub fn Placement.span(self, direction: Direction) -> Span {
  match direction {
    :along_length => Span {
      start: @x,
      end: @x + (if @is_turned { @piece.width } else { @piece.length }),
    }
    :along_width => Span {
      start: @y,
      end: @y + (if @is_turned { @piece.length } else { @piece.width }),
    }
  }
}

pub fn Span.size(self) -> Int { @end - @start }

pub data Layout {
  sheet: Sheet,
  blade: BladeWidth,
  strips_run: Direction,
  placements: List<Placement> = [],
}

pub fn Layout.pieces(self) -> List<Piece> { @placements.map(placed => placed.piece) }

pub spec fn Layout.copies_of(self, piece: Piece) -> Int {
  @placements.count(placed => placed.piece == piece)
}

pub fn Layout.covered_area(self) -> Int {
  // The ranking and its claims both go by this.
  claim result == @placements.sum(placed => placed.piece.length * placed.piece.width)

  @placements.sum(placed => placed.piece.area())
}

// Every rule about a layout is here. The packer doesn't call this, so a slip can't be in both.
pub fn Layout.is_sound(self) -> Bool {
  (@placements.all(placed => suits(@sheet, placed)))
    and (every j in 0..@placements.size {
      every i in 0..j {
        can_be_cut_apart(@placements[i], @placements[j], @strips_run, @blade)
      }
    })
}

// No piece is wider than the first of its strip, which the steps at the saw rely on.
pub spec fn Layout.leads_with_widest(self) -> Bool {
  across = @strips_run.other()
  every j in 0..@placements.size {
    every i in 0..j {
      if @opens_strip(i)
          and @placements[i].span(across).start == @placements[j].span(across).start {
        @placements[j].span(across).end <= @placements[i].span(across).end
      }
    }
  }
}

pub spec fn Layout.opens_strip(self, at: Int) -> Bool {
  across = @strips_run.other()
  0 <= at < @placements.size and every i in 0..at {
    @placements[i].span(across).start != @placements[at].span(across).start
  }
}

fn suits(sheet: Sheet, placed: Placement) -> Bool {
  placed.piece.stock == sheet.stock
    and placed.span(:along_length).end <= sheet.length
    and placed.span(:along_width).end <= sheet.width
    and keeps_grain(sheet, placed)
}

// Whether the piece could be cut from the sheet, if nothing else were.
pub spec fn could_hold(sheet: Sheet, piece: Piece) -> Bool {
  suits(sheet, Placement { piece, x: 0, y: 0, is_turned: false })
    or suits(sheet, Placement { piece, x: 0, y: 0, is_turned: true })
}

fn keeps_grain(sheet: Sheet, placed: Placement) -> Bool {
  wanted = placed.piece.grain else return true
  given = sheet.grain else return true
  given == (if placed.is_turned { wanted.other() } else { wanted })
}

// Two pieces either lie against the same edge of one strip, with room for the blade between them,
// or else the blade can run the whole way between their strips.
fn can_be_cut_apart(a: Placement, b: Placement, strips_run: Direction, blade: Int) -> Bool {
  across = strips_run.other()
  if a.span(across).start == b.span(across).start {
    has_gap(a.span(strips_run), b.span(strips_run), blade)
  } else {
    has_gap(a.span(across), b.span(across), blade)
  }
}

fn has_gap(a: Span, b: Span, gap: Int) -> Bool { a.end + gap <= b.start or b.end + gap <= a.start }
