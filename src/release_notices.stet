// Tells a customer that the staff have released one of their reservations.
import server/backend { User }
import ./access
import ./state { State }

pub data Notice { key id: Text, number: Int, reason: Text }

export query mine(user: User, db: State) -> List<Notice> {
  access.notices(db, user)
    .map(((id, saved)) => Notice { id, number: saved.number, reason: saved.reason })
}

export mutation dismiss(user: User, edit db: State, id: Text) { db.notices.remove((user.id, id)) }
