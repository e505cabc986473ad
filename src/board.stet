// The board of free offcuts, which everyone who has signed in may see.
import server/backend { User }
import ../share/sheet { Sheet }
import ./state { State }

pub data Posting { key number: Int, sheet: Sheet, note: Text, posted_at: Moment }

// Gives the newest first.
export query postings(_: User, db: State) -> List<Posting> {
  db.offcuts.all().reversed().map(row => {
    offcut = row.value()
    Posting {
      number: row.key(),
      sheet: offcut.details.sheet,
      note: offcut.details.note,
      posted_at: offcut.posted_at,
    }
  })
}
