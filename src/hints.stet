// Short answers about what fits, which lead a customer from the board and their lists to a diagram.
import server/backend { User }
import ../share/coverage { Coverage }
import ../share/material { Material }
import ../share/packing { fits_alone, lay_out }
import ./access
import ./board { free_offcuts, page_of_board }
import ./lists { needed_pieces }
import ./state { State }

const lists_per_offcut = 2

// `is_rest` says that some of the list is on other offcuts, so the coverage is of what's left.
pub data ListFit { number: Int, list_id: Text, list_name: Text, is_rest: Bool, coverage: Coverage }

// For each offcut on one page of the board, the user's lists that it covers the most of.
export query on_board(user: User, db: State, material: Material?, page: Int) -> List<ListFit> {
  postings = page_of_board(free_offcuts(db), material, page).items
  var fits = List<ListFit>()
  for list_id in access.list_ids(db, user) {
    (list, needed) = (access.list(db, user, list_id), needed_pieces(db, user, list_id))
    is_rest = needed.size < list.piece_count()
    for posting in postings {
      coverage = Coverage(lay_out(posting.sheet, db.blade, needed), needed)
      if coverage.pieces > 0 {
        fits.push(ListFit {
          number: posting.number,
          list_id,
          list_name: list.name,
          is_rest,
          coverage,
        })
      }
    }
  }

  fits.sort_by(fit => -fit.coverage.percent)
  postings.flat_map(posting => {
    var best = fits.filter(fit => fit.number == posting.number)
    best.truncate(lists_per_offcut)
    best
  })
}

// How many free offcuts hold some of each of the user's lists, by its id. This needs no layouts.
export query on_lists(user: User, db: State) -> Map<Text, Int> {
  free = free_offcuts(db)
  var counts = Map<Text, Int>()
  for id in access.list_ids(db, user) {
    needed = needed_pieces(db, user, id)
    counts[id] = free.count(posting => needed.any(piece => fits_alone(posting.sheet, piece)))
  }

  counts
}
