// What the server tells someone, in the shapes that tests compare.
import server/scenarios { TestClient }
import ../../share/layout { Layout }
import ../board
import ../holdings { Holdings }
import ../lists
import ../matches { Match }
import ../planner { PlannedOffcut }
import ../plans
import ../reservations

pub fn free_numbers(viewer: TestClient) -> List<Int> {
  viewer.send(Server.board.browse(none, 1)).postings.items.map(posting => posting.number)
}

pub fn still_needed(customer: TestClient, list_id: Str) -> Int {
  customer.send(Server.lists.one(list_id)).lines.sum(own => own.needed)
}

pub fn on_offer(customer: TestClient, list_id: Str, number: Int) -> Match {
  :fits(fitting) =
    customer.send(Server.matches.offer(list_id, number)).status else panic("no offer")
  fitting
}

pub fn piece_names(layout: Layout) -> Text { layout.pieces().map(piece => piece.name).join(" ") }

pub fn offered_names(customer: TestClient, list_id: Str, number: Int) -> Text {
  piece_names(on_offer(customer, list_id, number).layout)
}

pub fn planned(customer: TestClient, list_id: Str, left_out: [Int] = []) -> List<PlannedOffcut> {
  customer.send(Server.plans.for_list(list_id, left_out)).offcuts
}

// The total, the missing pieces, and then each offcut with how many pieces it holds.
pub fn outline(customer: TestClient, list_id: Str, left_out: [Int] = []) -> List<Text> {
  plan = customer.send(Server.plans.for_list(list_id, left_out))
  var lines: List<Text> = ["{plan.coverage.percent_label()}, {plan.coverage.pieces_label()}"]
  for line in plan.missing {
    lines.push("{line.count} {line.piece.name}: {line.reason.label}")
  }

  for offcut in plan.offcuts {
    lines.push("#{offcut.number} holds {offcut.layout.placements.size}")
  }

  lines
}

// What the customer has reserved, lowest number first.
pub fn held(customer: TestClient) -> List<PlannedOffcut> {
  customer.send(Server.reservations.mine())
    .map(it => PlannedOffcut { number: it.ticket.number, note: it.note, layout: it.ticket.layout })
    .sorted_by(offcut => offcut.number)
}

// The customer's offcuts for all of their lists, collected or not, lowest first.
pub fn held_numbers(customer: TestClient) -> List<Int> { held(customer).map(it => it.number) }

pub fn holdings_of(customer: TestClient, list_id: Str) -> Holdings {
  customer.send(Server.holdings.for_list(list_id)).holdings
}
