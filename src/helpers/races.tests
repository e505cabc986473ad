// Calls that arrive at once. Make them inside `simulate`, which tries them in different orders.
import calls { ExportCall }
import tasks
import server/scenarios { Reply, TestClient }

// A call, and who makes it.
pub type Press = (TestClient, ExportCall<()>)

// Gives the replies in the order of the presses.
pub fn race(presses: [Press]) -> List<Reply> {
  tasks.map_index(presses.size, i => presses[i].0.post_call(presses[i].1))
}

// Checks that one press is accepted and the other is refused, and returns true if the first won.
// `refusals` has the status that each has to get if it loses, where that's known.
pub fn wins_race(first: Press, second: Press, refusals: [Int; 2]? = none) -> Bool {
  statuses = race([first, second]).map(reply => reply.status())
  (winner, loser) = if statuses[0] == 200 { (0, 1) } else { (1, 0) }
  expect statuses[winner] == 200 and 400 <= statuses[loser] < 500
  if refusals is some(expected) { expect statuses[loser] == expected[loser] }
  winner == 0
}
