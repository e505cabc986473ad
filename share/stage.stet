// How far a reservation has got. Only an offcut that's just `reserved` can go back on the board.
pub type Stage = reserved | cut | collected(at: Moment)

pub table Stage.label(self) -> Str {
  :reserved     => "Reserved"
  :cut          => "Cut"
  :collected(_) => "Collected"
}
