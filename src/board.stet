// The board of free offcuts, which everyone who has signed in may see.
import server/backend { User }
import ../share/material { Material }
import ../share/paging { Page }
import ../share/sheet { Sheet }
import ./state { Offcut, State }

pub data Posting { key number: Int, sheet: Sheet, note: Text, posted_at: Moment }

pub fn Posting.new(number: Int, offcut: Offcut) -> Posting {
  details = offcut.details
  Posting { number, sheet: details.sheet, note: details.note, posted_at: offcut.posted_at }
}

// The oldest is first.
pub fn free_offcuts(db: State) -> List<Posting> {
  db.offcuts.all().keys().filter_map(number => free_offcut(db, number))
}

pub fn free_offcut(db: State, number: Int) -> Posting? {
  if db.reservations.has(number) { return none }
  Posting(number, try db.offcuts.get(number))
}

pub data MaterialCount { key material: Material, count: Int }

// `materials` counts the whole board, whichever one was asked for.
pub data Board { postings: Page<Posting>, materials: List<MaterialCount> }

// Gives the newest first.
export query browse(_: User, db: State, material: Material?, page: Int) -> Board {
  free = free_offcuts(db).reversed()
  counts = Material.all.map(each_material => MaterialCount {
    material: each_material,
    count: free.count(posting => posting.sheet.stock.material == each_material),
  })

  chosen = free.filter(posting => material is none or material == posting.sheet.stock.material)
  Board { postings: paging.page_of(chosen, page), materials: counts.filter(it => it.count > 0) }
}
