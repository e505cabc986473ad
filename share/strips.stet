// Fills an offcut with strips, one piece at a time.
import ./layout { BladeWidth, Layout, Offset, Placement, Span, suits }
import ./piece { Piece }
import ./sheet { Direction, Sheet }

// Which way to lay a piece in a strip, if it could go either way.
pub type Pose = lying | standing

// `span` is how far across the offcut it reaches, and `filled` is where its next piece can start.
data Strip { span: Span, filled: Int }

// A layout that's being made. `next_strip` is where another strip can start.
pub type Packer { pub readonly layout: Layout, strips: List<Strip>, next_strip: Int }

pub fn Packer.new(sheet: Sheet, blade: BladeWidth, strips_run: Direction) -> Packer {
  Packer { layout: Layout { sheet, blade, strips_run }, strips: [], next_strip: 0 }
}

// Puts the piece in the first strip that has room, or else starts a strip with it in the pose
// `opening`, or else leaves it out.
pub fn Packer.add(edit self, piece: Piece, opening: Pose) {
  for i in 0..@strips.size {
    // A strip's width is already spent, so standing a piece up only saves length.
    if spot(@layout, piece, @strips[i], :standing) is some(placed) {
      return @extend_strip(i, placed)
    }
  }

  rest = Span { start: @next_strip, end: @layout.sheet.size(@layout.strips_run.other()) }
  if spot(@layout, piece, Strip { span: rest, filled: 0 }, opening) is some(placed) {
    @start_strip(placed)
  }
}

fn Packer.extend_strip(edit self, i: Size, placed: Placement) {
  @strips[i].filled = placed.span(@layout.strips_run).end + @layout.blade
  @layout.placements.push(placed)
}

fn Packer.start_strip(edit self, placed: Placement) {
  span = placed.span(@layout.strips_run.other())
  @strips.push(Strip { span, filled: placed.span(@layout.strips_run).end + @layout.blade })
  @next_strip = span.end + @layout.blade
  @layout.placements.push(placed)
}

// Where the piece would go next in this strip, if its size and its grain let it.
fn spot(layout: Layout, piece: Piece, strip: Strip, preferred: Pose) -> Placement? {
  (along, across) = (try Offset.of(strip.filled), try Offset.of(strip.span.start))
  runs_lengthwise = layout.strips_run is :along_length
  (x, y) = if runs_lengthwise { (along, across) } else { (across, along) }
  lies_unturned = (piece.length >= piece.width) == runs_lengthwise
  is_turned = lies_unturned != (preferred is :lying)

  first = Placement { piece, x, y, is_turned }
  if fits(layout, strip, first) { return first }
  second = Placement { ..first, is_turned: not is_turned }
  if fits(layout, strip, second) { second } else { none }
}

fn fits(layout: Layout, strip: Strip, placed: Placement) -> Bool {
  placed.span(layout.strips_run.other()).end <= strip.span.end and suits(layout.sheet, placed)
}
