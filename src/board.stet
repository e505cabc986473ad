// The board of free offcuts, which everyone who has signed in may see.
import server/backend { User }
import ../share/material { Material }
import ../share/paging { Page }
import ../share/sheet { Sheet }
import ./state { Note, Offcut, State }

pub data Posting { key number: Int, sheet: Sheet, note: Note, posted_at: Moment }

pub fn Posting.new(number: Int, offcut: Offcut) -> Posting {
  details = offcut.details
  Posting { number, sheet: details.sheet, note: details.note, posted_at: offcut.posted_at }
}

// The offcut's sheet, if it's in the yard and nobody has reserved it.
pub spec fn free_sheet(db: State, number: Int) -> Sheet? {
  if db.reservations.row(number) is none { db.offcuts.row(number)?.details.sheet } else { none }
}

pub proof fn spent_is_not_free(db: State, number: Int) {
  claim if db.is_spent(number) { free_sheet(db, number) is none }
}

// The oldest is first.
pub fn free_offcuts(db: State) -> List<Posting> {
  claim every posting in result { free_sheet(db, posting.number) == posting.sheet }
  claim every posting in result { db.offcuts.row(posting.number)?.details.note == posting.note }
  claim every number: Int {
    if free_sheet(db, number) is not none {
      any posting in result { posting.number == number }
    }
  }

  claim every j in 0..result.size {
    every i in 0..j { result[i].number < result[j].number }
  }

  db.offcuts.all().keys().filter_map(number => free_offcut(db, number))
}

pub fn free_offcut(db: State, number: Int) -> Posting? {
  if db.reservations.has(number) { return none }
  Posting(number, try db.offcuts.get(number))
}

pub data MaterialCount { key material: Material, count: Int }

// `materials` counts the whole board, whichever one was asked for.
pub data Board { postings: Page<Posting>, materials: List<MaterialCount> }

export query browse(_: User, db: State, material: Material?, page: Int) -> Board {
  free = free_offcuts(db)
  counts = Material.all.map(each_material => MaterialCount {
    material: each_material,
    count: free.count(posting => posting.sheet.stock.material == each_material),
  })

  Board {
    postings: page_of_board(free, material, page),
    materials: counts.filter(it => it.count > 0),
  }
}

// Gives the newest first.
pub fn page_of_board(free: [Posting], material: Material?, page: Int) -> Page<Posting> {
  chosen = free.filter(posting => material is none or material == posting.sheet.stock.material)
  paging.page_of(chosen.reversed(), page)
}
