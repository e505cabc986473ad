// A sheet of some material, as the saw sees it. Every size in this app is in whole millimeters.
import ./material { Stock }

pub type Length = Int where 10 <= it <= 6_000, "Enter whole millimeters, from 10 to 6,000."

// Which of a rectangle's two sides something runs along. The length needn't be the longer one.
pub table Direction | label: Str {
  along_length      | "Along the length"
  along_width       | "Along the width"
}

pub table Direction.other(self) -> Direction {
  :along_length => :along_width
  :along_width  => :along_length
}

pub data Sheet { stock: Stock, length: Length, width: Length, grain: Direction? }
  where grain is not none or not stock.material.has_grain, "Say which way the grain runs.",
    grain is none or stock.material.has_grain, "That material has no grain."

pub fn Sheet.size(self, direction: Direction) -> Length {
  if direction is :along_length { @length } else { @width }
}

pub fn Sheet.area(self) -> Int { @length * @width }

pub fn Sheet.size_label(self) -> Text { "{@length} × {@width} mm" }

pub fn Sheet.grain_label(self) -> Str {
  match @grain {
    some(:along_length) => "Grain along the length"
    some(:along_width) => "Grain along the width"
    none => "No grain"
  }
}
