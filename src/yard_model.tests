// Plays generated days at the yard, on the server and on a few plain lists. Each call has to be
// accepted just when NOTES.md allows it, and everyone then has to be told the same as the model.
// The model uses the real packer, which packing.tests compares with a model of its own.
import calls { Edit, ExportCall, Seen }
import random
import server/scenarios { TestClient, kill, start }
import ../share/cutting_list { Line, LineDetails }
import ../share/layout { BladeWidth, Layout }
import ../share/packing { lay_out }
import ../share/piece { Piece }
import ../share/samples { birch_sheet }
import ../share/sheet { Length, Sheet }
import ./account { joined, signed_in }
import ./counter
import ./hints
import ./lists { birch_line, new_list }
import ./main { play }
import ./pieces
import ./release_notices
import ./reservations { free_numbers }
import ./stock { OffcutDetails }
import ./matches

with scenarios

// There are only a few of each thing, so that steps often meet.
type Person = ann | bo | sam

table Project | owner: Person {
  desk        | :ann
  stool       | :ann
  crate       | :bo
}

table Part | length: Length | width: Length {
  side     | 800            | 300
  shelf    | 450            | 250
}

table Cut | length: Length | width: Length {
  scrap   | 300            | 300
  plank   | 1253           | 300
  half    | 1220           | 610
}

type Number = Int where 1 <= it <= 5
type Count = Int where 0 <= it <= 3

type Step =
  | post(Cut)
  | resize(Number, Cut)
  | throw_out(Number)
  | swap_blade
  | want(Project, Part, Count)
  | start_over(Project)
  | look(Project, Number)
  | reserve(Project, Number)
  | release(Person, Number)
  | collect(Person, Number)
  | crash

type Day = List<Step> where it.size <= 16

data Hold { project: Project, layout: Layout, is_collected: Bool = false }

// `seen` is the layout that's still on the customer's screen, for one offcut.
data Plan { id: Text, lines: List<Line> = [], next_id: Size = 0, seen: (Int, Layout)? = none }

type Yard {
  clients: List<TestClient>,
  plans: List<Plan> = [],
  sheets: Map<Int, Sheet> = Map(),
  holds: Map<Int, Hold> = Map(),
  notices: List<(Person, Int)> = [],
  posted: Int = 0,
  blade: BladeWidth = 3,
}

test "the server agrees with a plain model of the yard" (day: Day) {
  set_time_limit(5m)
  play(() => play_day(day))
}

// Generated days seldom get as far as a collection, or leave a screen open for long, so these
// are longer.
test "the same holds of long days" {
  set_time_limit(5m)
  var rng = random.new(each(1..=4))
  day = List.filled_by(120, _ => {
    (number, count) = (1 + rng.below(5), rng.below(4))
    (project, person) = (Project.all[rng.below(3)], Person.all[rng.below(3)])
    cut = Cut.all[rng.below(3)]
    match rng.below(30) {
      0 => Step.post(cut)
      1 | 2 => :resize(number, cut)
      3 => :throw_out(number)
      4 | 5 => :swap_blade
      6..=10 => :want(project, Part.all[rng.below(2)], count)
      11 => :start_over(project)
      12..=17 => :look(project, number)
      18..=22 => :reserve(project, number)
      23..=26 => :release(person, number)
      27 | 28 => :collect(person, number)
      else => :crash
    }
  })

  play(() => play_day(day))
}

fn play_day(day: [Step]) {
  var yard = Yard { clients: [joined("ann"), joined("bo"), signed_in("admin")] }
  for project in Project.all {
    yard.plans.push(Plan { id: new_list(yard.client(project.owner), project.name, []) })
    for part in Part.all { yard.want(project, part, 2) }
  }

  for cut in [Cut.plank, :half, :plank, :scrap] { yard.take_step(:post(cut)) }
  for step in day {
    yard.take_step(step)
    for project in Project.all { yard.check_list(project) }
    for person in Person.all { yard.check_reservations(person) }
  }
}

fn Yard.client(self, person: Person) -> TestClient { @clients[Int(person)] }

// Makes the call, and returns `is_allowed` once the server has agreed with it.
fn Yard.attempt<T: Owned>(self, person: Person, call: ExportCall<T>, is_allowed: Bool) -> Bool {
  status = @client(person).post_call(call).status()
  expect if is_allowed { status == 200 } else { 400 <= status < 500 }
  is_allowed
}

fn Yard.take_step(edit self, step: Step) {
  match step {
    :post(cut) => {
      (sheet, number) = (birch_sheet(cut.length, cut.width), @posted + 1)
      expect @client(:sam).send(Server.stock.post(OffcutDetails { sheet })) == number
      (@sheets[number], @posted) = (sheet, number)
    }
    :resize(number, cut) => {
      (was, sheet) = (copy (@sheets.get(number) else return), birch_sheet(cut.length, cut.width))
      call =
        Server.stock.correct(number, Edit.of(OffcutDetails { sheet: was }, OffcutDetails { sheet }))
      if @attempt(:sam, call, sheet == was or not @holds.has(number)) { @sheets[number] = sheet }
    }
    :throw_out(number) => {
      item =
        @client(:sam).send(Server.stock.list()).first_where(it => it.number == number) else return
      if @attempt(:sam, Server.stock.remove(Seen.of(item)), not @holds.has(number)) {
        _ = @sheets.swap_remove(number)
      }
    }
    :swap_blade => {
      other: BladeWidth = if @blade == 3 { 4 } else { 3 }
      expect @client(:sam).send(Server.stock.set_blade(Edit.of(@blade, other))) == other
      @blade = other
    }
    :want(project, part, count) => @want(project, part, count)
    :start_over(project) => @start_over(project)
    :look(project, number) =>
      @plans[Int(project)].seen = @offer(project, number).map(it => (Int(number), it))
    :reserve(project, number) => @reserve(project, number)
    :release(person, number) => @end(person, number, is_collecting: false)
    :collect(person, number) => @end(person, number, is_collecting: true)
    :crash => {
      kill()
      start([])
    }
  }
}

fn Yard.taken(self, project: Project, piece: Piece) -> Int {
  @holds.values().filter(hold => hold.project == project).sum(hold => {
    hold.layout.placements.count(placed => placed.piece.id == piece.id)
  })
}

fn Yard.needed(self, project: Project) -> List<Piece> {
  @plans[Int(project)].lines.flat_map(line => {
    List.filled(line.quantity - @taken(project, line.piece), line.piece)
  })
}

fn Yard.offer(self, project: Project, number: Int) -> Layout? {
  layout = lay_out(try @sheets.get(number), @blade, @needed(project))
  if @holds.has(number) or layout.placements.is_empty() { none } else { layout }
}

// Adds, changes or removes the part, so that the list has `count` of it.
fn Yard.want(edit self, project: Project, part: Part, count: Count) {
  var plan = copy @plans[Int(project)]
  details = birch_line(part.name, part.length, part.width, max(1, count))
  if plan.lines.find_where(line => line.piece.name == part.name) is some(at) {
    was = copy plan.lines[at]
    is_allowed = count >= @taken(project, was.piece)
    if count == 0 {
      if @attempt(project.owner, Server.pieces.remove(plan.id, Seen.of(was)), is_allowed) {
        _ = plan.lines.remove(at)
      }
    } else {
      call = Server.pieces.change(plan.id, was.piece.id, Edit.of(was.details(), details))
      if @attempt(project.owner, call, is_allowed) { plan.lines[at].quantity = count }
    }
  } else if count > 0 {
    @client(project.owner).send(Server.pieces.add(plan.id, details))
    plan.lines.push(Line(plan.next_id, details))
    plan.next_id += 1
  }

  @plans[Int(project)] = plan
}

fn Yard.start_over(edit self, project: Project) {
  customer = @client(project.owner)
  list = customer.send(Server.lists.one(@plans[Int(project)].id))
  is_idle = @holds.all((_, hold) => hold.project != project or hold.is_collected)
  if @attempt(project.owner, Server.lists.delete(Seen.of(list)), is_idle) {
    @holds.retain((_, hold) => hold.project != project)
    @plans[Int(project)] = Plan { id: new_list(customer, project.name, []) }
  }
}

// Presses Reserve on a screen that was left open, if there is one, or else on a new one. Where
// nothing is on offer, it sends the layout that there would be if the offcut were free.
fn Yard.reserve(edit self, project: Project, wanted: Int) {
  sheet = copy (@sheets.get(wanted) else birch_sheet(1253, 300))
  fresh = (wanted, lay_out(sheet, @blade, @needed(project)))
  (number, layout) = @plans[Int(project)].seen.take() else fresh
  call = Server.reservations.reserve(@plans[Int(project)].id, number, Seen.of(layout), "")
  if @attempt(project.owner, call, @offer(project, number) == layout) {
    @holds[number] = Hold { project, layout }
  }
}

fn Yard.end(edit self, person: Person, number: Int, is_collecting: Bool) {
  hold = copy (@holds.get(number) else return)
  seen = Seen.of(@client(:sam).send(Server.reservations.one(number)).ticket)
  is_allowed = not hold.is_collected
    and (person is :sam or (person == hold.project.owner and not is_collecting))
  call = if is_collecting {
    Server.counter.mark_collected(seen)
  } else {
    Server.reservations.release(seen)
  }

  if not @attempt(person, call, is_allowed) { return }

  if is_collecting {
    @holds[number] = Hold { ..hold, is_collected: true }
    _ = @sheets.swap_remove(number)
  } else {
    _ = @holds.swap_remove(number)
    if person is :sam { @notices.push((hold.project.owner, number)) }
  }
}

fn Yard.check_list(self, project: Project) {
  (customer, plan) = (@client(project.owner), @plans[Int(project)])
  expect customer.send(Server.lists.one(plan.id)).lines.map(own => (own.line, own.needed))
    == plan.lines.map(line => (line, line.quantity - @taken(project, line.piece)))

  ranking = @sheets.keys()
    .filter_map(number => some((number, try @offer(project, number))))
    .sorted_by(((number, layout)) => (-layout.covered_area(), layout.sheet.area(), number))
  shown = customer.send(Server.matches.ranked(plan.id, 1))
  expect shown.items.map(item => (item.number, item.layout)) == ranking[..min(12, ranking.size)]
  expect shown.total == ranking.size
    and customer.send(Server.hints.on_lists()).get(plan.id) == ranking.size
}

fn Yard.check_reservations(self, person: Person) {
  (client, in_yard) = (@client(person), @sheets.keys().sorted())
  free = in_yard.filter(number => not @holds.has(number)).reversed()
  expect free_numbers(client) == free[..min(12, free.size)]

  own = client.send(Server.reservations.mine()).sorted_by(it => it.ticket.number)
  expect own.map(it => (it.ticket.number, it.ticket.layout, it.collected_at is not none))
    == @holds.keys()
      .sorted()
      .filter(number => @holds[number].project.owner == person)
      .map(number => (number, @holds[number].layout, @holds[number].is_collected))
  expect client.send(Server.release_notices.mine()).map(notice => notice.number)
    == @notices.filter(notice => notice.0 == person).map(notice => notice.1)

  if person is :sam {
    expect client.send(Server.counter.waiting()).map(order => (order.number, order.customer))
      == in_yard.filter_map(
        number => some((number, "{(try @holds.get(number)).project.owner.name}"))
      )
  }
}
