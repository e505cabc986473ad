// Fills an offcut with strips, one piece at a time.
import ./layout {
  BladeWidth, Layout, Offset, Placement, Span, could_hold, ends_a_strip, has_room_at, is_larger,
  is_past_the_strips,
}
import ./piece { Piece }
import ./sheet { Direction, Sheet }

// Which way to lay a piece in a strip, if it could go either way.
pub type Pose = lying | standing

// `span` is how far across the offcut it reaches, and `filled` is where its next piece can start.
data Strip { span: Span, filled: Int }

// A layout that's being made. `next_strip` is where another strip can start.
pub type Packer { pub readonly layout: Layout, strips: List<Strip>, next_strip: Int }
  claim @layout.is_sound()
  // The strips follow one another across the offcut, with room for the blade after each.
  claim every strip in @strips {
    strip.span.start < strip.span.end <= @next_strip - @layout.blade
  }
  claim every strip in @strips {
    strip.span.end <= @layout.sheet.size(@layout.strips_run.other())
  }
  claim every j in 0..@strips.size {
    every i in 0..j { @strips[i].span.end + @layout.blade <= @strips[j].span.start }
  }
  claim if @layout.placements.is_empty() { @strips.is_empty() and @next_strip == 0 }
  // No piece is where the next one could go.
  claim every placed in @layout.placements {
    placed.span(@layout.strips_run.other()).end + @layout.blade <= @next_strip
  }
  claim every placed in @layout.placements {
    every strip in @strips {
      leaves_clear(placed, strip, @layout.strips_run, @layout.blade)
    }
  }
  // No room is given up: the strips reach only as far as their pieces do.
  claim if @strips.last() is some(last) { @next_strip == last.span.end + @layout.blade }
  claim every strip in @strips { is_tight(strip, @layout) }
  claim every placed in @layout.placements { is_in_a_strip(placed, @strips, @layout.strips_run) }
  claim @layout.leads_with_widest()

// One piece is as wide as the strip, and one ends where its filled part does.
spec fn is_tight(strip: Strip, layout: Layout) -> Bool {
  (along, across) = (layout.strips_run, layout.strips_run.other())
  (any placed in layout.placements { placed.span(across) == strip.span })
    and (any placed in layout.placements {
      placed.span(across).start == strip.span.start
        and placed.span(along).end + layout.blade == strip.filled
    })
}

spec fn is_in_a_strip(placed: Placement, strips: [Strip], strips_run: Direction) -> Bool {
  across = placed.span(strips_run.other())
  any strip in strips {
    strip.span.start == across.start and across.end <= strip.span.end
  }
}

// The piece is either in the filled part of this strip, or a blade's width away from the strip.
spec fn leaves_clear(placed: Placement, strip: Strip, strips_run: Direction, blade: Int) -> Bool {
  across = placed.span(strips_run.other())
  if across.start == strip.span.start {
    placed.span(strips_run).end + blade <= strip.filled
  } else {
    across.end + blade <= strip.span.start or strip.span.end + blade <= across.start
  }
}

pub fn Packer.new(sheet: Sheet, blade: BladeWidth, strips_run: Direction) -> Packer {
  Packer { layout: Layout { sheet, blade, strips_run }, strips: [], next_strip: 0 }
}

// Puts the piece in the first strip that has room, or else starts a strip with it in the pose
// `opening`, or else leaves it out.
pub fn Packer.add(edit self, piece: Piece, opening: Pose) {
  claim @layout == Layout { ..old @layout, placements: @layout.placements }
  claim @layout.placements == old @layout.placements
    or (@layout.placements.last() is some(added)
      and added.piece == piece
      and @layout.placements == old @layout.placements + [added])
  claim if could_hold(@layout.sheet, piece) { not @layout.placements.is_empty() }

  // If the pieces come largest first, one is left out only if there's no room for it, and one that
  // goes in doesn't make room for a larger one.
  spec is_in_order = every placed in old @layout.placements { not is_larger(piece, placed.piece) }
  claim every place: Placement {
    if is_in_order and place.piece == piece and has_room_at(old @layout, place) {
      @layout.placements.size > old @layout.placements.size
    }
  }

  claim every place: Placement {
    if is_in_order and has_room_at(@layout, place) { has_room_at(old @layout, place) }
  }

  for i in 0..@strips.size {
    invariant identical(self, old self)
    invariant every k in 0..i { spot(@layout, piece, @strips[k], :standing) is none }

    if @add_to_strip(i, piece) { return }
  }

  prove every place: Placement {
    if is_in_order and place.piece == piece and has_room_at(@layout, place) {
      is_past_the_strips(@layout, place)
    }
  } by {
    finds_room_in_a_strip(self, place)
  }

  @start_strip(piece, opening)
}

// If no strip takes the piece, then any room that there is for it is past them all.
proof fn finds_room_in_a_strip(packer: Packer, place: Placement) {
  require every placed in packer.layout.placements { not is_larger(place.piece, placed.piece) }
  require has_room_at(packer.layout, place)
  require every strip in packer.strips {
    spot(packer.layout, place.piece, strip, :standing) is none
  }

  claim is_past_the_strips(packer.layout, place)

  spec across = place.span(packer.layout.strips_run.other())
  prove every strip in packer.strips {
    if ends_a_strip(packer.layout, place) and strip.span.start == across.start {
      across.end > strip.span.end
    }
  }
}

fn Packer.add_to_strip(edit self, i: Size, piece: Piece) -> Bool {
  require i < @strips.size

  // A strip's width is already spent, so standing a piece up only saves length.
  placed = spot(@layout, piece, @strips[i], :standing) else return false
  @strips[i].filled = placed.span(@layout.strips_run).end + @layout.blade
  @layout.placements.push(placed)
  true
}

fn Packer.start_strip(edit self, piece: Piece, opening: Pose) {
  (along, across) = (@layout.strips_run, @layout.strips_run.other())
  rest = Span { start: @next_strip, end: @layout.sheet.size(across) }
  placed = spot(@layout, piece, Strip { span: rest, filled: 0 }, opening) else return
  @strips.push(Strip { span: placed.span(across), filled: placed.span(along).end + @layout.blade })
  @next_strip = placed.span(across).end + @layout.blade
  @layout.placements.push(placed)
}

// Where the piece would go next in this strip, if its size and its grain let it.
fn spot(layout: Layout, piece: Piece, strip: Strip, preferred: Pose) -> Placement? {
  (along, across) = (try Offset.of(strip.filled), try Offset.of(strip.span.start))
  runs_lengthwise = layout.strips_run is :along_length
  (x, y) = if runs_lengthwise { (along, across) } else { (across, along) }
  lies_unturned = (piece.length >= piece.width) == runs_lengthwise
  is_turned = lies_unturned != (preferred is :lying)

  first = Placement { piece, x, y, is_turned }
  if fits(layout, strip, first) { return first }
  second = Placement { ..first, is_turned: not is_turned }
  if fits(layout, strip, second) { second } else { none }
}

fn fits(layout: Layout, strip: Strip, placed: Placement) -> Bool {
  along = layout.strips_run
  placed.span(along).end <= layout.sheet.size(along)
    and placed.span(along.other()).end <= strip.span.end
    and may_lie(layout.sheet, placed.piece, placed.is_turned)
}

// Whether the piece's stock and grain let it lie that way round, whatever its size.
pub fn may_lie(sheet: Sheet, piece: Piece, is_turned: Bool) -> Bool {
  is_free_to_turn = piece.grain is none or sheet.grain is none
  piece.stock == sheet.stock and (is_free_to_turn or is_turned == (piece.grain != sheet.grain))
}
