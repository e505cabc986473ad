// The first screen, which has the offcuts that are free.
import ../../src/board
import ./frame { Shell }

view BoardScreen() at "/" in Shell {
  live postings = await Server.board.postings()

  <title>"The board"</title>
  <h1>"The board"</h1>
  <ul class="list">
    for posting in @postings {
      <li>"#{posting.number} {posting.sheet.stock.label()}, {posting.sheet.size_label()}"</li>
    }
  </ul>
}
