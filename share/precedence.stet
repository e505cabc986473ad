// What "largest first" means. Only claims use this, so it shares nothing with the packer's sort.
part of layout

// Of two pieces with the same area, the one with the longer side is the larger.
pub spec fn is_larger(a: Piece, b: Piece) -> Bool {
  (first, second) = (a.length * a.width, b.length * b.width)
  first > second or (first == second and max(a.length, a.width) > max(b.length, b.width))
}

pub spec fn is_largest_first(layout: Layout) -> Bool {
  every j in 0..layout.placements.size {
    every i in 0..j {
      not is_larger(layout.placements[j].piece, layout.placements[i].piece)
    }
  }
}

// Whether a piece could lie at `spot`, if the pieces that are smaller than it were taken away.
pub spec fn has_room_at(layout: Layout, spot: Placement) -> Bool {
  suits(layout.sheet, spot) and (is_past_the_strips(layout, spot) or ends_a_strip(layout, spot))
}

pub spec fn is_past_the_strips(layout: Layout, spot: Placement) -> Bool {
  across = layout.strips_run.other()
  every placed in layout.placements {
    is_larger(spot.piece, placed.piece)
      or placed.span(across).end + layout.blade <= spot.span(across).start
  }
}

// It's no wider than the strip, and is past the pieces that are there.
pub spec fn ends_a_strip(layout: Layout, spot: Placement) -> Bool {
  (along, across) = (layout.strips_run, layout.strips_run.other())
  (any placed in layout.placements {
    not is_larger(spot.piece, placed.piece)
      and placed.span(across).start == spot.span(across).start
      and spot.span(across).end <= placed.span(across).end
  })
    and (every placed in layout.placements {
      is_larger(spot.piece, placed.piece)
        or placed.span(across).start != spot.span(across).start
        or placed.span(along).end + layout.blade <= spot.span(along).start
    })
}
