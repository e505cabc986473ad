// Draws an offcut to scale. One unit of a drawing is a millimeter.
import ../../share/layout { Layout, Placement }
import ../../share/sheet { Direction, Sheet }
import ./parts { color_of }

// A small picture for a card, with `children` drawn on the wood. Short offcuts aren't blown up to
// fill it, so that they look smaller than their neighbors.
pub view Thumbnail(sheet: Sheet, children: view()) {
  live wide = max(max(sheet.length, sheet.width * 2), 1_000)
  live left = (sheet.length - @wide) / 2
  live top = (sheet.width - @wide / 2) / 2

  <div class="thumbnail">
    <svg
      viewBox="{@left} {@top} {@wide} {@wide / 2}"
      role="img"
      aria-label="{sheet.size_label()}. {sheet.grain_label()}."
    >
      <Wood sheet={sheet} grain_spacing={@wide / 36}>children()</Wood>
    </svg>
  </div>
}

pub view LayoutThumbnail(layout: Layout) {
  <Thumbnail sheet={layout.sheet}>
    for i, placed in layout.placements key i { <PieceShape placed={placed}/> }
  </Thumbnail>
}

pub view PieceShape(placed: Placement) {
  <rect
    class="piece"
    x={placed.x}
    y={placed.y}
    width={placed.span(:along_length).size()}
    height={placed.span(:along_width).size()}
    fill={color_of(placed.piece)}
  />
}

// The grain is drawn over `children`, so that it shows on each piece.
pub view Wood(sheet: Sheet, grain_spacing: Int, children: view()) {
  <rect class="wood" width={sheet.length} height={sheet.width} fill={sheet.stock.material.color}/>
  children()
  if sheet.grain is some(grain) {
    <path class="grain" d={grain_path(sheet, grain, grain_spacing)}/>
  }
}

// Gently waving lines, which are spaced a little unevenly so that they look like wood.
fn grain_path(sheet: Sheet, grain: Direction, spacing: Int) -> Text {
  (long, wide) = (sheet.size(grain), sheet.size(grain.other()))
  count = max(2, wide / spacing)
  gap = wide / count
  var path = ""
  for line in 0..count {
    at = wide * (2 * line + 1) / (2 * count) + gap * (line * 7 % 5 - 2) / 10
    sway = gap * (line * 3 % 7 - 3) / 6
    path.add("M{point(grain, 0, at)}C{point(grain, long / 3, at + sway)}")
    path.add(" {point(grain, long * 2 / 3, at - sway)} {point(grain, long, at)}")
  }

  path
}

pub fn point(direction: Direction, along: Int, across: Int) -> Text {
  if direction is :along_length { "{along},{across}" } else { "{across},{along}" }
}
