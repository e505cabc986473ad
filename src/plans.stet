// A plan for a whole list. Nothing is saved of one until it's reserved.
import server/backend { User }
import ../share/coverage { Coverage }
import ./access
import ./board { free_offcuts }
import ./lists { needed_pieces }
import ./planner { Missing, PlannedOffcut, choose, explain, remaining, unused }
import ./state { State, max_held }

pub data Plan { coverage: Coverage, missing: List<Missing>, offcuts: List<PlannedOffcut> }

// `left_out` has the numbers of the offcuts that the customer doesn't want.
export query for_list(user: User, db: State, list_id: Text, left_out: List<Int>) -> Plan {
  needed = needed_pieces(db, user, list_id)
  (free, unwanted) = (free_offcuts(db), Set.of(left_out))
  allowed = free.filter(posting => not unwanted.has(posting.number))
  declined = free.filter(posting => unwanted.has(posting.number))
  offcuts = choose(allowed, db.blade, needed, max_held - access.held_count(db, user))
  Plan {
    coverage: Coverage.of_all(offcuts.map(offcut => offcut.layout), needed),
    missing: explain(remaining(needed, offcuts), unused(allowed, offcuts), declined),
    offcuts,
  }
}
