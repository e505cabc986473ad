// The full cutting diagram, with its sizes, its labels and the cuts between strips.
import extra/zoomable { Zoomable }
import ../../share/layout { Layout, Placement }
import ../../share/sheet { Sheet }
import ./drawing { PieceShape, Wood, point }
import ./parts { GrainLabel }
import ./steps { strips_of }

// `pieces_heading` is where the screen lists the pieces, for someone who can't see the drawing.
pub view Diagram(layout: Layout, pieces_heading: Str = "How it's cut") {
  live sheet = layout.sheet

  // A tall offcut gets room on each side, so that it fits on the screen.
  live wide = max(max(@sheet.length, @sheet.width * 3 / 2), 450)
  live font = @wide / 45
  live left = (@sheet.length - @wide) / 2 - 4 * @font

  <figure class="diagram">
    <Zoomable label="Cutting diagram">
      <svg
        viewBox="{@left} {-4 * @font} {@wide + 7 * @font} {@sheet.width + 9 * @font}"
        font-size={@font}
        role="img"
        aria-label="The pieces on the offcut. They're listed under {pieces_heading}."
      >
        <Wood sheet={@sheet} grain_spacing={@font}>
          for i, placed in layout.placements key i { <PieceShape placed={placed}/> }
        </Wood>
        <path class="strip-cuts" d={strip_cuts(layout, overshoot: @font)}/>
        for i, placed in layout.placements key i { <PieceLabel placed={placed} font={@font}/> }
        <Dimensions sheet={@sheet} font={@font}/>
      </svg>
    </Zoomable>
    <figcaption>
      <GrainLabel sheet={@sheet}/>
      <span class="with-icon"><span class="cut-sample"></span>"Cut between strips"</span>
      <span class="with-icon">
        <span class="swatch" style.background-color={@sheet.stock.material.color}></span>
        "Left over"
      </span>
    </figcaption>
  </figure>
}

// A line down the middle of the blade's path after each strip, unless that ends at the edge.
fn strip_cuts(layout: Layout, overshoot: Int) -> Text {
  run = layout.strips_run
  var path = ""
  for strip in strips_of(layout) {
    if strip.span.end == layout.sheet.size(run.other()) { continue }
    at = strip.span.end + layout.blade / 2
    path.add("M{point(run, 0, at)}L{point(run, layout.sheet.size(run) + overshoot, at)}")
  }

  path
}

// Says as much as there's room for, along the piece's longer side.
view PieceLabel(placed: Placement, font: Int) {
  live piece = placed.piece
  live long = max(@piece.length, @piece.width)
  live short = min(@piece.length, @piece.width)
  live title = "{@piece.letter()} · {@piece.name}"

  (along, across) = (placed.span(:along_length), placed.span(:along_width))
  (x, y) = ((along.start + along.end) / 2, (across.start + across.end) / 2)
  angle = if across.size() > along.size() { -90 } else { 0 }

  if @short >= 3 * font and has_room(@piece.size_label(), font, @long) {
    <g class="label" transform="translate({x} {y}) rotate({angle})">
      <text y={-font * 6 / 10} font-weight="700">
        if has_room(@title, font, @long) { {@title} } else { {@piece.letter()} }
      </text>
      <text y={font * 7 / 10}>{@piece.size_label()}</text>
    </g>
  } else {
    <g class="label" transform="translate({x} {y})">
      <text font-size={min(font, @short * 2 / 3)} font-weight="700">{@piece.letter()}</text>
    </g>
  }
}

// A character is about two thirds as wide as the font is high.
fn has_room(text: Str, font: Int, room: Int) -> Bool { text.char_count() * font * 2 / 3 <= room }

view Dimensions(sheet: Sheet, font: Int) {
  <g class="dimensions">
    <path d="M0,{-font / 2}v{-font}m0,{font / 2}h{sheet.length}m0,{font / 2}v{-font}"/>
    <path d="M{-font / 2},0h{-font}m{font / 2},0v{sheet.width}m{font / 2},0h{-font}"/>
    <text x={sheet.length / 2} y={-2 * font}>"{sheet.length} mm"</text>
    <text transform="translate({-2 * font} {sheet.width / 2}) rotate(-90)">"{sheet.width} mm"</text>
  </g>
}
