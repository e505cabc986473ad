import colors { Color }
import palette
import ../../share/material { Material }
import ../../share/samples { birch_piece }

fn color_for(id: Size) -> Color {
  colors.parse(color_of(birch_piece(id, 10, 10))) else panic("that isn't a color")
}

// How different the two look. About 0.02 is the least that can be seen.
fn distance(first: Color, second: Color) -> F64 {
  ((l1, a1, b1), (l2, a2, b2)) = (first.to_oklab(), second.to_oklab())
  ((l1 - l2) * (l1 - l2) + (a1 - a2) * (a1 - a2) + (b1 - b2) * (b1 - b2)).sqrt()
}

test "pieces A and E are far apart in color" { expect distance(color_for(0), color_for(4)) > 0.2 }

test "a piece stands out from the next nine and from any wood, and its letter can be read" {
  id = each(0..20)
  color = color_for(id)
  for later in 1..=9 { expect distance(color, color_for(id + later)) > 0.05 }
  for material in Material.all {
    expect distance(color, colors.parse(material.color) else panic("that isn't a color")) > 0.05
  }

  pencil = colors.rgb(0x3b, 0x2c, 0x1c)  // as in style.css
  expect palette.contrast(color, pencil) >= 4.5
}
