// What the yard's sheets are made of.

// A saved row names its material, so add to this list freely, but don't rename or remove one.
pub table Material | label: Str         | has_grain: Bool | color: Literal {
  birch_plywood    | "Birch plywood"    | true            | "#ecd5a7"
  softwood_plywood | "Softwood plywood" | true            | "#e8c283"
  marine_plywood   | "Marine plywood"   | true            | "#d39a6f"
  oak_veneer       | "Oak veneer"       | true            | "#d9b47c"
  walnut_veneer    | "Walnut veneer"    | true            | "#b58c6c"
  pine_board       | "Pine board"       | true            | "#f2d399"
  mdf              | "MDF"              | false           | "#cdb28c"
  chipboard        | "Chipboard"        | false           | "#dcc8a0"
  white_melamine   | "White melamine"   | false           | "#f1f0ec"
  osb              | "OSB"              | false           | "#dbb972"
  hardboard        | "Hardboard"        | false           | "#b59475"
}

pub type Thickness = Int where 1 <= it <= 100, "Enter whole millimeters, from 1 to 100."

// A piece can only be cut from an offcut of the very same stock.
pub data Stock { material: Material, thickness: Thickness }

pub fn Stock.label(self) -> Text { "{@thickness} mm {@material.label}" }
