// Checks the free offcuts against a customer's list.
import server/backend { User }
import ../share/coverage { Coverage }
import ../share/layout { BladeWidth, Layout }
import ../share/packing { lay_out }
import ../share/paging { Page }
import ../share/piece { Piece }
import ./access
import ./board { Posting, free_offcut, free_offcuts }
import ./lists { needed_pieces }
import ./state { State }

pub data Match { key number: Int, note: Text, layout: Layout, coverage: Coverage }

fn Match.new(posting: Posting, blade: BladeWidth, needed: [Piece]) -> Match {
  layout = lay_out(posting.sheet, blade, needed)
  Match { number: posting.number, note: posting.note, coverage: Coverage(layout, needed), layout }
}

// The offcuts that hold any of the list, best first.
export query ranked(user: User, db: State, list_id: Text, page: Int) -> Page<Match> {
  needed = needed_pieces(db, user, list_id)
  ranking = rank(free_offcuts(db), db.blade, needed)
  paging.page_of(ranking, page).map(entry => Match(entry.posting, db.blade, needed))
}

pub type OfferStatus = fits(Match) | does_not_fit | yours | gone
pub data Offer { list_name: Text, status: OfferStatus }

// What one offcut could do for one list.
export query offer(user: User, db: State, list_id: Text, number: Int) -> Offer {
  Offer {
    list_name: access.list(db, user, list_id).name,
    status: offer_status(db, user, list_id, number),
  }
}

pub fn offer_status(db: State, user: User, list_id: Str, number: Int) -> OfferStatus {
  claim if succeeds and result is :fits(found) {
    db.reservations.row(number) is none
      and db.offcuts.row(number)?.details.sheet == found.layout.sheet
      and found.layout.blade == db.blade
      and found.layout.is_sound()
  }

  needed = needed_pieces(db, user, list_id)
  if access.has_reserved(db, user, number) { return :yours }
  posting = free_offcut(db, number) else return :gone
  fitting = Match(posting, db.blade, needed)
  if fitting.layout.placements.is_empty() { :does_not_fit } else { :fits(fitting) }
}

// This leaves out the layout, since only those on one page are wanted.
data Ranked { posting: Posting, covered_area: Int }

// Of two that cover as much, the smaller comes first, since it wastes less.
fn rank(postings: [Posting], blade: BladeWidth, needed: [Piece]) -> List<Ranked> {
  claim every i in 1..result.size { result[i - 1].covered_area >= result[i].covered_area }

  var ranking = postings
    .map(posting => Ranked {
      posting,
      covered_area: lay_out(posting.sheet, blade, needed).covered_area(),
    })
    .filter(entry => entry.covered_area > 0)
  ranking.sort_by(entry => (-entry.covered_area, entry.posting.sheet.area(), entry.posting.number))
  ranking
}
