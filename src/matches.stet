// Checks the free offcuts against a customer's list.
import server/backend { User }
import ../share/coverage { Coverage }
import ../share/layout { BladeWidth, Layout, could_hold }
import ../share/packing { lay_out }
import ../share/paging { Page, page_size }
import ../share/piece { Piece }
import ../share/sheet { Sheet }
import ./access
import ./board { Posting, free_offcut, free_offcuts, free_sheet }
import ./lists { needed_pieces }
import ./state { Note, State }

pub data Match { key number: Int, note: Note, layout: Layout, coverage: Coverage }

fn Match.new(posting: Posting, blade: BladeWidth, needed: [Piece]) -> Match {
  layout = lay_out(posting.sheet, blade, needed)
  Match { number: posting.number, note: posting.note, coverage: Coverage(layout, needed), layout }
}

// The offcut is free, and this is its layout of those pieces for the saw's blade.
pub spec fn is_offered(db: State, offered: Match, needed: [Piece]) -> Bool {
  free_sheet(db, offered.number) is some(sheet)
    and offered.layout == lay_out(sheet, db.blade, needed)
    and not offered.layout.placements.is_empty()
    and offered.coverage == Coverage(offered.layout, needed)
}

// The offcuts that hold any of the list, best first.
export query ranked(user: User, db: State, list_id: Text, page: Int) -> Page<Match> {
  claim succeeds == (db.lists.row((user.id, list_id))?.owner == user.id)
  claim if succeeds {
    every item in result.items { is_offered(db, item, needed_pieces(db, user, list_id)) }
  }

  claim if succeeds {
    every j in 0..result.items.size {
      every i in 0..j {
        result.items[i].number != result.items[j].number
          and result.items[i].layout.covered_area() >= result.items[j].layout.covered_area()
      }
    }
  }

  needed = needed_pieces(db, user, list_id)
  ranking = rank(free_offcuts(db), db.blade, needed)
  paging.page_of(ranking, page).map(entry => Match(entry.posting, db.blade, needed))
}

pub type OfferStatus = fits(Match) | does_not_fit | yours | gone
pub data Offer { list_name: Text, status: OfferStatus }

// What one offcut could do for one list.
export query offer(user: User, db: State, list_id: Text, number: Int) -> Offer {
  claim succeeds == (db.lists.row((user.id, list_id))?.owner == user.id)

  // The customer is told what's so of that offcut, and is shown the layout that the ranking has.
  spec is_theirs = db.reservations.row(number)?.owner == user.id
  claim if succeeds and needed_pieces(db, user, list_id) returns needed {
    match result.status {
      :fits(found) => found.number == number
        and is_offered(db, found, needed)
        and db.offcuts.row(number)?.details.note == found.note
      :does_not_fit => free_sheet(db, number) is some(sheet) and not holds_any(sheet, needed)
      :yours => is_theirs
      :gone => not is_theirs and free_sheet(db, number) is none
    }
  }

  Offer {
    list_name: access.list(db, user, list_id).name,
    status: offer_status(db, user, list_id, number),
  }
}

pub fn offer_status(db: State, user: User, list_id: Str, number: Int) -> OfferStatus {
  claim if succeeds and result is :fits(found) {
    db.reservations.row(number) is none
      and db.offcuts.row(number)?.details.sheet == found.layout.sheet
      and db.offcuts.row(number)?.details.note == found.note
      and found.layout.blade == db.blade
      and found.layout.is_sound()
  }

  needed = needed_pieces(db, user, list_id)
  if access.has_reserved(db, user, number) { return :yours }
  posting = free_offcut(db, number) else return :gone
  fitting = Match(posting, db.blade, needed)
  if fitting.layout.placements.is_empty() { :does_not_fit } else { :fits(fitting) }
}

// This leaves out the layout, since only those on one page are wanted.
data Ranked { posting: Posting, covered_area: Int }

pub spec fn holds_any(sheet: Sheet, needed: [Piece]) -> Bool {
  any piece in needed { could_hold(sheet, piece) }
}

// Of two that cover as much, the smaller comes first, since it wastes less, and then the older.
spec fn ranks_above(a: Ranked, b: Ranked) -> Bool {
  (first, second) = (a.posting.sheet, b.posting.sheet)
  (first_size, second_size) = (first.length * first.width, second.length * second.width)
  if a.covered_area != b.covered_area { return a.covered_area > b.covered_area }
  if first_size != second_size { return first_size < second_size }
  a.posting.number < b.posting.number
}

fn rank(postings: [Posting], blade: BladeWidth, needed: [Piece]) -> List<Ranked> {
  proved require every j in 0..postings.size {
    every i in 0..j { postings[i].number != postings[j].number }
  }

  // It has just the offcuts that could hold a piece, and each of them once.
  claim every entry in result {
    postings.has(entry.posting) and holds_any(entry.posting.sheet, needed)
  }

  claim every posting in postings {
    if holds_any(posting.sheet, needed) {
      any entry in result { entry.posting == posting }
    }
  }

  claim every j in 0..result.size {
    every i in 0..j { result[i].posting.number != result[j].posting.number }
  }

  claim every j in 0..result.size {
    every i in 0..j { ranks_above(result[i], result[j]) }
  }

  claim every entry in result {
    entry.covered_area == lay_out(entry.posting.sheet, blade, needed).covered_area()
  }

  var ranking = postings
    .map(posting => Ranked {
      posting,
      covered_area: lay_out(posting.sheet, blade, needed).covered_area(),
    })
    .filter(entry => entry.covered_area > 0)
  ranking.sort_by(entry => (-entry.covered_area, entry.posting.sheet.area(), entry.posting.number))
  ranking
}

// The ranking's order again, for two offcuts that have been laid out.
pub spec fn beats(number: Int, layout: Layout, other_number: Int, other: Layout) -> Bool {
  (-layout.covered_area(), layout.sheet.length * layout.sheet.width, number)
    < (-other.covered_area(), other.sheet.length * other.sheet.width, other_number)
}

// The offcut that a ranking of just these would begin with.
pub fn first_ranked(postings: [Posting], blade: BladeWidth, needed: [Piece]) -> Posting? {
  proved require every j in 0..postings.size {
    every i in 0..j { postings[i].number != postings[j].number }
  }

  claim if result is some(best) {
    postings.has(best) and holds_any(best.sheet, needed) and every other in postings {
      other.number == best.number
        or beats(
          best.number,
          lay_out(best.sheet, blade, needed),
          other.number,
          lay_out(other.sheet, blade, needed),
        )
    }
  } else {
    every posting in postings { not holds_any(posting.sheet, needed) }
  }

  rank(postings, blade, needed).first()?.posting
}

// No offcut that fits falls between the pages. Each has a place, and that place's page shows it,
// and has no room to show another twice.
pub proof fn what_fits_is_on_a_page(user: User, db: State, list_id: Text, number: Int) {
  claim if needed_pieces(db, user, list_id) returns needed {
    if free_sheet(db, number) is some(sheet) and holds_any(sheet, needed) {
      if rank(free_offcuts(db), db.blade, needed) returns ranking {
        ranking.find_where(entry => entry.posting.number == number) is some(place)
          and if ranked(user, db, list_id, place / page_size + 1) returns shown {
            shown.number <= shown.page_count
              and shown.total == ranking.size
              and shown.items.size == min(page_size, ranking.size - place / page_size * page_size)
              and shown.items.get(place % page_size)?.number == number
          }
      }
    }
  }
}
