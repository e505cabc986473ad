// Staff cut from the diagram and its steps, so these read both back from the page for generated
// jobs, and compare them with the server's layout. They use none of the page's own helpers.
import random
import test_tabs { BrowserTab, css }
import server/scenarios { TestClient }
import ../share/cutting_list { Line }
import ../share/jobs { Job, crowded_job }
import ../share/layout { Layout, Placement }
import ./account { joined, signed_in }
import ./main { play }
import ./matches
import ./stock { OffcutDetails }
import ./helpers/actions { collecting, new_list, reserve_as_offered, set_blade }
import ./helpers/screens { drawn_pieces }

with scenarios, test_tabs

test "the diagram and its steps give just the layout's pieces" (job: Job) {
  set_time_limit(5m)
  play(() => check_screens(signed_in("admin"), joined("ann"), job))
}

test "the same holds of crowded offcuts" {
  set_time_limit(5m)
  play(() => {
    var rng = random.new(2)
    (staff, ann) = (signed_in("admin"), joined("ann"))
    for _ in 0..12 { check_screens(staff, ann, crowded_job(edit rng)) }

    // Only small pieces make many strips, and long runs of one piece.
    for _ in 0..3 {
      check_screens(staff, ann, crowded_job(edit rng, longest: 20))
    }
  })
}

// Checks the customer's offer, and then the counter's ticket once the saw has another blade.
fn check_screens(staff: TestClient, customer: TestClient, job: Job) {
  set_blade(staff, job.blade)
  number = staff.send(Server.stock.post(OffcutDetails { sheet: job.sheet() }))

  // A list can't have more than 200 pieces, and a shape has up to three copies.
  lines = List.filled_by(min(job.shapes.size, 66), id => {
    Line { piece: job.piece(id), quantity: job.shapes[id].copies }.details()
  })

  id = new_list(customer, "Job", lines)
  offer = customer.open_tab("/lists/{id}/offcuts/{number}")
  if customer.send(Server.matches.offer(id, number)).status is :fits(fitting) {
    check_screen(offer, fitting.layout)
    reserve_as_offered(customer, id, number)
    set_blade(staff, job.blade % 10 + 1)
    ticket = staff.open_tab("/counter/{number}")
    check_screen(ticket, fitting.layout)
    ticket.close()
    staff.send(collecting(staff, number))  // so that the customer stays within the limit
  } else {
    expect offer.count(css(".diagram, .steps")) == 0
  }

  offer.close()
}

fn check_screen(tab: BrowserTab, layout: Layout) {
  wanted = layout.placements.map(placed => (name_of(placed), rectangle_of(placed)))
  expect follow_steps(tab).sorted() == wanted.sorted()

  expect drawn_pieces(tab, ".diagram") == layout.placements.map(placed => {
    (x, y, along, across) = rectangle_of(placed)
    "{x},{y} {along}×{across}"
  })

  check_wood(tab, layout)
  check_labels(tab, layout)
  check_strip_cuts(tab, layout)
}

// The corner, and then the size along the offcut's length and along its width.
type Rectangle = (Int, Int, Int, Int)

fn rectangle_of(placed: Placement) -> Rectangle {
  (length, width) = (placed.piece.length, placed.piece.width)
  if placed.is_turned {
    (placed.x, placed.y, width, length)
  } else {
    (placed.x, placed.y, length, width)
  }
}

fn name_of(placed: Placement) -> Text { "{placed.piece.letter()} {placed.piece.name}" }

// The whole numbers in a text, such as a step or a path.
fn numbers_in(text: Str) -> List<Int> {
  spaced = text.bytes.map(byte => if byte.is_digit() or byte == '-' { byte } else { ' ' })
  spaced.words().list().filter_map(word => word.to_int())
}

// Does just what the words say, starting from the offcut's corner, and gives the pieces that makes.
fn follow_steps(tab: BrowserTab) -> List<(Text, Rectangle)> {
  [opening] =
    tab.texts(css("p")).filter(it => it.starts_with("Cut the strips")) else panic("no steps")
  is_lengthwise = opening.contains("along the length")
  expect is_lengthwise != opening.contains("along the width")
  blade = numbers_in(opening)[0]

  var pieces = List<(Text, Rectangle)>(), edge = 0
  for i, heading in tab.texts(css(".steps h3")) {
    strip_width = numbers_in(heading)[1]
    expect heading == "Strip {i + 1}: {strip_width} mm wide"

    strip = ".steps li:nth-child({i + 1})"
    (letters, counts) =
      (tab.texts(css("{strip} .letter")), tab.texts(css("{strip} .two-lines span")))
    var used = 0
    for j, cut in tab.texts(css("{strip} small")) {
      (count, some(name)) = counts[j].cut_text(" × ") else panic("no count")
      sizes = numbers_in(cut)
      (along, across) = (sizes[0], sizes.get(1) else strip_width)
      expect cut == "Cut to {along} mm"
        or (cut == "Cut to {along} mm, then trim to {across} mm" and across < strip_width)
      for _ in 0..numbers_in(count)[0] {
        rectangle = if is_lengthwise {
          (used, edge, along, across)
        } else {
          (edge, used, across, along)
        }

        pieces.push(("{letters[j]} {name}", rectangle))
        used += along + blade
      }
    }

    edge += strip_width + blade
  }

  pieces
}

fn numbers_at(tab: BrowserTab, selector: Str, attribute: Str) -> List<Int> {
  numbers_in(tab.attribute(css(".diagram {selector}"), attribute) else "")
}

fn check_wood(tab: BrowserTab, layout: Layout) {
  (length, width) = (Int(layout.sheet.length), Int(layout.sheet.width))
  expect numbers_at(tab, ".wood", "width") + numbers_at(tab, ".wood", "height") == [length, width]
  expect tab.texts(css(".dimensions text")) == ["{length} mm", "{width} mm"]
  [left, top, wide, high] = numbers_at(tab, "svg[font-size]", "viewBox") else panic("no view")
  expect left < 0 and top < 0 and left + wide > length and top + high > width

  // A line of grain is four points, of which the first and the last are on opposite edges.
  expect tab.count(css(".diagram .grain")) == (if layout.sheet.grain is none { 0 } else { 1 })
  grain = layout.sheet.grain else return
  for line in numbers_at(tab, ".grain", "d").chunks(8) {
    expect if grain is :along_length {
      (line[0], line[6]) == (0, length)
    } else {
      (line[1], line[7]) == (0, width)
    }
  }
}

// Each piece has its own letter on it, and any size that's written there is its own too.
fn check_labels(tab: BrowserTab, layout: Layout) {
  expect tab.count(css(".diagram .label")) == layout.placements.size
  for i, placed in layout.placements {
    (label, piece) = (".label:nth-of-type({i + 1})", placed.piece)
    (x, y, along, across) = rectangle_of(placed)
    middle = numbers_at(tab, label, "transform")
    expect x < middle[0] < x + along and y < middle[1] < y + across

    texts = tab.texts(css(".diagram {label} text"))
    expect texts[0] == piece.letter() or texts[0] == "{piece.letter()} · {piece.name}"
    expect texts[1..].all(text => text == "{piece.length} × {piece.width}")
  }
}

// There's a line in the blade's path after each strip that stops short of the edge, and no other.
fn check_strip_cuts(tab: BrowserTab, layout: Layout) {
  is_lengthwise = layout.strips_run is :along_length
  (length, width) = (layout.sheet.length, layout.sheet.width)
  (strip_length, far_edge) = if is_lengthwise { (length, width) } else { (width, length) }
  var strip_ends = Map<Int, Int>()
  for placed in layout.placements {
    (x, y, along, across) = rectangle_of(placed)
    (start, end) = if is_lengthwise { (y, y + across) } else { (x, x + along) }
    strip_ends[start] = max(end, strip_ends.get(start) else 0)
  }

  ends = strip_ends.values().filter(end => end < far_edge)
  points = numbers_at(tab, ".strip-cuts", "d")
  expect points.size == 4 * ends.size
  for i, end in ends {
    [x1, y1, x2, y2] = points[4 * i..4 * i + 4] else never
    (from, at, to, still_at) = if is_lengthwise { (x1, y1, x2, y2) } else { (y1, x1, y2, x2) }
    expect at == still_at and end <= at < end + layout.blade and from <= 0 and to >= strip_length
  }
}
