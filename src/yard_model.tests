// Plays generated days at the yard, on the server and on a few plain lists. Each call has to be
// accepted just when NOTES.md allows it, and everyone then has to be told the same as the model.
// The model uses the real packer, which packing.tests compares with a model of its own.
import calls { Edit, ExportCall, Seen }
import random
import server/scenarios { TestClient, kill, start }
import ../share/cutting_list { Line }
import ../share/layout { BladeWidth, Layout }
import ../share/packing { lay_out }
import ../share/piece { Piece }
import ../share/samples { birch_sheet }
import ../share/sheet { Length, Sheet }
import ./account { joined, signed_in }
import ./counter
import ./hints
import ./holdings
import ./lists
import ./main { play }
import ./matches
import ./pieces
import ./planner { Missing, PlannedOffcut, Reason }
import ./plans
import ./release_notices
import ./releasing
import ./reservations
import ./reserving
import ./reserving_all
import ./state { Note }
import ./stock { OffcutDetails }
import ./helpers/actions { correct_offcut, new_list, releasing_list }
import ./helpers/answers { free_numbers }
import ./helpers/birch_jobs { birch_line }
import ./helpers/refusals { offcuts_changed }

with scenarios

// There are only a few of each thing, so that steps often meet.
type Person = ann | bo | sam

table Project | owner: Person {
  desk        | :ann
  stool       | :ann
  crate       | :bo
}

table Part | length: Length | width: Length {
  side     | 800            | 300
  shelf    | 450            | 250
}

table Cut | length: Length | width: Length {
  scrap   | 300            | 300
  plank   | 1253           | 300
  half    | 1220           | 610
  tile    | 450            | 250
}

table Price | note: Note {
  unsaid    | ""
  low       | "$24"
  high      | "$240"
}

type Deed = release | mark_cut | remove | collect

type Number = Int where 1 <= it <= 5
type Count = Int where 0 <= it <= 3

type Step =
  | post(Cut)
  | resize(Number, Cut)
  | set_note(Number, Price)
  | throw_out(Number)
  | swap_blade
  | want(Project, Part, Count)
  | start_over(Project)
  | look(Project, Number)
  | reserve(Project, Number)
  | open_plan(Project, Number)
  | reserve_all(Project)
  | ask_to_release(Project)
  | release_all(Project)
  | act(Person, Deed, Number)
  | crash

type Day = List<Step> where it.size <= 16

data Hold {
  project: Project,
  layout: Layout,
  note: Note,
  is_cut: Bool = false,
  is_collected: Bool = false,
}

// What the screens should call it.
fn Hold.status(self) -> Str {
  if @is_collected { "Collected" } else if @is_cut { "Cut" } else { "Reserved" }
}

// `seen` is the layout and note that are still on the customer's screen, for one offcut, and
// `open_plan` is the plan that's still on another. `question` is the call that an open "Release
// all" would make, and `is_outdated` says that something has happened to the list's offcuts since.
data Job {
  id: Text,
  lines: List<Line> = [],
  next_id: Size = 0,
  seen: (Int, Layout, Note)? = none,
  left_out: List<Int> = [],
  open_plan: List<PlannedOffcut>? = none,
  question: ExportCall<()>? = none,
  is_outdated: Bool = false,
}

type Yard {
  clients: List<TestClient>,
  jobs: List<Job> = [],
  sheets: Map<Int, Sheet> = Map(),
  notes: Map<Int, Note> = Map(),
  holds: Map<Int, Hold> = Map(),
  notices: List<(Person, Int)> = [],
  posted: Int = 0,
  blade: BladeWidth = 3,
}

test "the server agrees with a plain model of the yard" (day: Day) {
  set_time_limit(5m)
  play(() => play_day(day))
}

// Generated days seldom get as far as a collection, or leave a screen open for long, so these
// are longer. On some, Ann begins one offcut short of the limit.
test "the same holds of long days" {
  set_time_limit(5m)
  seed = each(1..=6)
  var rng = random.new(seed)
  day = random_steps(edit rng, 120)
  play(() => play_day(day, hoarded: if seed > 3 { 9 } else { 0 }))
}

// A long day soon runs out of offcuts, which leaves its plans empty. So these are short.
test "the same holds of a plan that's left open while other things happen" {
  set_time_limit(5m)
  seed = each(1..=80)
  var rng = random.new(seed)
  opening: List<Step> = [:want(:desk, :side, 3), :open_plan(:desk, 1 + rng.below(5))]
  meanwhile = random_steps(edit rng, 5)
  ending: List<Step> = [:reserve_all(:desk), :reserve_all(:crate), :reserve_all(:stool)]
  play(() => play_day(opening + meanwhile + ending, hoarded: if seed > 40 { 8 } else { 0 }))
}

test "the same holds of a Release all that's left open while other things happen" {
  set_time_limit(5m)
  seed = each(1..=60)
  var rng = random.new(seed)
  opening: List<Step> = [:reserve(:desk, 1), :reserve(:desk, 3), :reserve(:crate, 2)]
  (before, meanwhile) = (random_steps(edit rng, 3), random_steps(edit rng, 6))
  asking: List<Step> = [:ask_to_release(:desk), :ask_to_release(:crate)]
  ending: List<Step> = [:release_all(:desk), :release_all(:crate), :release_all(:desk)]
  play(() => play_day(opening + before + asking + meanwhile + ending))
}

fn random_steps(edit rng: random.Rng, count: Size) -> List<Step> {
  List.filled_by(count, _ => random_step(edit rng))
}

fn random_step(edit rng: random.Rng) -> Step {
  (number, count) = (1 + rng.below(5), rng.below(4))
  (project, person) = (Project.all[rng.below(3)], Person.all[rng.below(3)])
  cut = Cut.all[rng.below(3)]
  match rng.below(38) {
    0 => Step.post(cut)
    1 | 2 => :resize(number, cut)
    3 => :throw_out(number)
    4 | 5 => :swap_blade
    6..=10 => :want(project, Part.all[rng.below(2)], count)
    11 => :start_over(project)
    12..=17 => :look(project, number)
    18..=22 => :reserve(project, number)
    23..=26 => :act(person, :release, number)
    27 | 28 => :act(person, :collect, number)
    29..=31 => :act(person, :mark_cut, number)
    32 => :act(person, :remove, number)
    33..=36 => :set_note(number, Price.all[rng.below(3)])
    else => :crash
  }
}

fn play_day(day: [Step], hoarded: Int = 0) {
  var yard = Yard { clients: [joined("ann"), joined("bo"), signed_in("admin")] }
  for project in Project.all {
    yard.jobs.push(Job { id: new_list(yard.client(project.owner), project.name, []) })
    for part in Part.all { yard.want(project, part, 2) }
  }

  for cut in [Cut.plank, :half, :plank, :scrap] { yard.take_step(:post(cut)) }
  yard.want(:stool, :shelf, 2 + hoarded)
  for _ in 0..hoarded {
    yard.take_step(:post(:tile))
    yard.reserve(:stool, yard.posted)
  }

  for step in day {
    yard.take_step(step)
    for project in Project.all {
      yard.check_list(project)
      yard.check_plan(project)
    }

    for person in Person.all { yard.check_reservations(person) }
  }
}

fn Yard.client(self, person: Person) -> TestClient { @clients[Int(person)] }

// Makes the call, and returns `is_allowed` once the server has agreed with it.
fn Yard.attempt<T: Owned>(self, person: Person, call: ExportCall<T>, is_allowed: Bool) -> Bool {
  status = @client(person).post_call(call).status()
  expect if is_allowed { status == 200 } else { 400 <= status < 500 }
  is_allowed
}

fn Yard.take_step(edit self, step: Step) {
  match step {
    :post(cut) => {
      (sheet, number) = (birch_sheet(cut.length, cut.width), @posted + 1)
      expect @client(:sam).send(Server.stock.post(OffcutDetails { sheet })) == number
      (@sheets[number], @notes[number], @posted) = (sheet, "", number)
    }
    :resize(number, cut) => {
      (was, sheet) = (copy (@sheets.get(number) else return), birch_sheet(cut.length, cut.width))
      details = OffcutDetails { sheet: was, note: @notes[number] }
      call = Server.stock.correct(number, Edit.of(details, OffcutDetails { ..details, sheet }))
      if @attempt(:sam, call, sheet == was or not @holds.has(number)) { @sheets[number] = sheet }
    }
    :set_note(number, price) => {
      if not @sheets.has(number) { return }
      correct_offcut(@client(:sam), number, note: price.note)
      @notes[number] = price.note
    }
    :throw_out(number) => {
      item =
        @client(:sam).send(Server.stock.list()).first_where(it => it.number == number) else return
      if @attempt(:sam, Server.stock.remove(Seen.of(item)), not @holds.has(number)) {
        _ = @sheets.swap_remove(number)
      }
    }
    :swap_blade => {
      other: BladeWidth = if @blade == 3 { 4 } else { 3 }
      expect @client(:sam).send(Server.stock.set_blade(Edit.of(@blade, other))) == other
      @blade = other
    }
    :want(project, part, count) => @want(project, part, count)
    :start_over(project) => @start_over(project)
    :look(project, number) => @jobs[Int(project)].seen =
      @offer(project, number).map(it => (Int(number), it, copy @notes[number]))
    :reserve(project, number) => @reserve(project, number)
    :open_plan(project, number) => {
      @jobs[Int(project)].left_out = [number]
      @jobs[Int(project)].open_plan = @plan(project)
    }
    :reserve_all(project) => @reserve_all(project)
    :ask_to_release(project) => @ask_to_release(project)
    :release_all(project) => @release_all(project)
    :act(person, deed, number) => @act(person, deed, number)
    :crash => {
      kill()
      start([])
    }
  }
}

fn Yard.taken(self, project: Project, piece: Piece) -> Int {
  @holds.values().filter(hold => hold.project == project).sum(hold => {
    hold.layout.placements.count(placed => placed.piece.id == piece.id)
  })
}

fn Yard.needed(self, project: Project) -> List<Piece> {
  @jobs[Int(project)].lines.flat_map(line => {
    List.filled(line.quantity - @taken(project, line.piece), line.piece)
  })
}

fn Yard.offer(self, project: Project, number: Int) -> Layout? {
  layout = lay_out(try @sheets.get(number), @blade, @needed(project))
  if @holds.has(number) or layout.placements.is_empty() { none } else { layout }
}

fn Yard.has_room(self, person: Person) -> Bool {
  @holds.count((_, hold) => hold.project.owner == person and not hold.is_collected) < 10
}

fn Yard.ranking(self, project: Project) -> List<(Int, Layout)> {
  @sheets.keys()
    .filter_map(number => some((number, try @offer(project, number))))
    .sorted_by(((number, layout)) => (-layout.covered_area(), layout.sheet.area(), number))
}

fn Yard.hold(edit self, project: Project, offcut: PlannedOffcut) {
  @holds[offcut.number] = Hold { project, layout: offcut.layout, note: offcut.note }
}

// What the customer would get by reserving the first of the ranking, again and again.
fn Yard.plan(self, project: Project) -> List<PlannedOffcut> {
  var imagined = copy self, offcuts = List<PlannedOffcut>()
  left_out = @jobs[Int(project)].left_out
  while imagined.has_room(project.owner) {
    (number, layout) =
      imagined.ranking(project).first_where(it => not left_out.has(it.0)) else break
    offcut = PlannedOffcut { number, layout, note: @notes[number] }
    imagined.hold(project, offcut)
    offcuts.push(offcut)
  }

  offcuts
}

// Adds, changes or removes the part, so that the list has `count` of it.
fn Yard.want(edit self, project: Project, part: Part, count: Int) {
  var job = copy @jobs[Int(project)]
  details = birch_line(part.name, part.length, part.width, max(1, count))
  if job.lines.find_where(line => line.piece.name == part.name) is some(at) {
    was = copy job.lines[at]
    is_allowed = count >= @taken(project, was.piece)
    if count == 0 {
      if @attempt(project.owner, Server.pieces.remove(job.id, Seen.of(was)), is_allowed) {
        _ = job.lines.remove(at)
      }
    } else {
      call = Server.pieces.change(job.id, was.piece.id, Edit.of(was.details(), details))
      if @attempt(project.owner, call, is_allowed) { job.lines[at].quantity = count }
    }
  } else if count > 0 {
    @client(project.owner).send(Server.pieces.add(job.id, details))
    job.lines.push(Line(job.next_id, details))
    job.next_id += 1
  }

  @jobs[Int(project)] = job
}

fn Yard.start_over(edit self, project: Project) {
  customer = @client(project.owner)
  list = customer.send(Server.lists.one(@jobs[Int(project)].id))
  is_idle = @holds.all((_, hold) => hold.project != project or hold.is_collected)
  if @attempt(project.owner, Server.lists.delete(Seen.of(list)), is_idle) {
    @holds.retain((_, hold) => hold.project != project)
    @jobs[Int(project)] = Job { id: new_list(customer, project.name, []) }
  }
}

// Presses Reserve on a screen that was left open, if there is one, or else on a new one. Where
// nothing is on offer, it sends the layout that there would be if the offcut were free.
fn Yard.reserve(edit self, project: Project, wanted: Int) {
  sheet = copy (@sheets.get(wanted) else birch_sheet(1253, 300))
  fresh = (wanted, lay_out(sheet, @blade, @needed(project)), copy (@notes.get(wanted) else ""))
  (number, layout, note) = @jobs[Int(project)].seen.take() else fresh
  call = Server.reserving.reserve(@jobs[Int(project)].id, number, Seen.of(layout), note)

  is_offered = @offer(project, number) == layout
  has_room = @has_room(project.owner)
  is_same_note = @notes.get(number) == note
  if @attempt(project.owner, call, is_offered and has_room and is_same_note) {
    @holds[number] = Hold { project, layout, note }
    @jobs[Int(project)].is_outdated = true
  } else {
    refusal = @client(project.owner).post_call(call)
    expect refusal.contains("You can hold 10") == (is_offered and not has_room)
    expect refusal.contains("The note has changed") == (is_offered and has_room)
  }
}

// Imagines reserving the offcuts one by one, and notes all that would stop any of them.
fn Yard.reserve_all(edit self, project: Project) {
  seen = @jobs[Int(project)].open_plan.take() else @plan(project)
  var imagined = copy self, refusals = List<(Int, Int, Text)>()
  if seen.is_empty() { refusals.push((0, 0, "at least one offcut")) }
  for offcut in seen {
    number = offcut.number
    if @holds.get(number)?.project.owner == project.owner {
      refusals.push((2, number, "already reserved offcut #{number}."))
    } else if @holds.has(number) or not @sheets.has(number) {
      refusals.push((1, number, "gone. Nothing was reserved."))
    } else if imagined.offer(project, number) != offcut.layout {
      refusals.push((3, number, "The plan has changed"))
    } else {
      if not imagined.has_room(project.owner) { refusals.push((4, number, "You can hold 10")) }
      if @notes[number] != offcut.note { refusals.push((5, number, "note on offcut #{number} ")) }
      imagined.hold(project, offcut)
    }
  }

  call = Server.reserving_all.reserve(@jobs[Int(project)].id, seen)
  if refusals.min() is some((_, _, words)) {
    expect @client(project.owner).send(call) fails e and e.message.contains(words)
  } else {
    @client(project.owner).send(call)
    @holds = imagined.holds
    @jobs[Int(project)].is_outdated = true
  }
}

fn Yard.ask_to_release(edit self, project: Project) {
  question = releasing_list(@client(project.owner), @jobs[Int(project)].id)
  @jobs[Int(project)].question = question
  @jobs[Int(project)].is_outdated = false
}

// Agrees to the question that was left open, if there is one, or else to a new one.
fn Yard.release_all(edit self, project: Project) {
  if @jobs[Int(project)].question is none { @ask_to_release(project) }
  call = @jobs[Int(project)].question.take() else panic("it has been asked")
  for other in Person.all.filter(person => person != project.owner) {
    _ = @attempt(other, call, false)
  }

  if @jobs[Int(project)].is_outdated {
    expect @client(project.owner).send(call) fails e and e.message == offcuts_changed
    return
  }

  var kept = copy @holds
  kept.retain((_, hold) => hold.project != project or hold.is_cut or hold.is_collected)
  if @attempt(project.owner, call, kept.size < @holds.size) { @holds = kept }
}

fn Yard.act(edit self, person: Person, deed: Deed, number: Int) {
  hold = copy (@holds.get(number) else return)
  seen = Seen.of(@client(:sam).send(Server.reservations.one(number)).ticket)
  (call, is_allowed) = match deed {
    :release => (
      Server.releasing.release(seen),
      (person is :sam or person == hold.project.owner) and not hold.is_cut,
    )
    :mark_cut => (Server.counter.mark_cut(seen), person is :sam and not hold.is_cut)
    :remove => (Server.counter.release_and_remove(seen), person is :sam)
    :collect => (Server.counter.mark_collected(seen), person is :sam)
  }

  if not @attempt(person, call, is_allowed and not hold.is_collected) { return }

  @jobs[Int(hold.project)].is_outdated = true
  if deed is :remove | :collect { _ = @sheets.swap_remove(number) }
  match deed {
    :mark_cut => @holds[number] = Hold { ..hold, is_cut: true }
    :collect => @holds[number] = Hold { ..hold, is_collected: true }
    :release | :remove => {
      _ = @holds.swap_remove(number)
      if person is :sam { @notices.push((hold.project.owner, number)) }
    }
  }
}

fn Yard.check_list(self, project: Project) {
  (customer, job) = (@client(project.owner), @jobs[Int(project)])
  expect customer.send(Server.lists.one(job.id)).lines.map(own => (own.line, own.needed))
    == job.lines.map(line => (line, line.quantity - @taken(project, line.piece)))

  expect customer.send(Server.holdings.for_list(job.id)).tickets
    == customer.send(Server.reservations.mine()).filter(details => details.own_list?.id == job.id)

  ranking = @ranking(project)
  shown = customer.send(Server.matches.ranked(job.id, 1))
  expect shown.items.map(item => (item.number, item.layout)) == ranking[..min(12, ranking.size)]
  expect shown.total == ranking.size
    and customer.send(Server.hints.on_lists()).get(job.id) == ranking.size
}

fn Yard.check_plan(self, project: Project) {
  (job, offcuts) = (@jobs[Int(project)], @plan(project))
  shown = @client(project.owner).send(Server.plans.for_list(job.id, job.left_out))
  expect shown.offcuts == offcuts

  var imagined = copy self
  for offcut in offcuts { imagined.hold(project, offcut) }
  (before, after) = (@needed(project), imagined.needed(project))
  (whole, lacking) = (before.sum(piece => piece.area()), after.sum(piece => piece.area()))
  expect shown.coverage.percent == (if whole == 0 { 0 } else { (whole - lacking) * 100 / whole })
  expect shown.coverage.pieces == before.size - after.size
    and shown.coverage.needed_pieces == before.size
  expect shown.missing == job.lines.filter(line => after.has(line.piece)).map(line => Missing {
    piece: line.piece,
    count: after.count(piece => piece == line.piece),
    reason: imagined.why_missing(line.piece, job.left_out),
  })
}

fn Yard.why_missing(self, piece: Piece, left_out: [Int]) -> Reason {
  fitting = @sheets.keys().filter(number => {
    not @holds.has(number) and not lay_out(@sheets[number], @blade, [piece]).placements.is_empty()
  })

  if fitting.is_empty() { return :nothing_fits }
  if fitting.all(number => left_out.has(number)) { :left_out } else { :over_limit }
}

fn Yard.check_reservations(self, person: Person) {
  (client, in_yard) = (@client(person), @sheets.keys().sorted())
  free = in_yard.filter(number => not @holds.has(number)).reversed()
  expect free_numbers(client) == free[..min(12, free.size)]

  own = client.send(Server.reservations.mine()).sorted_by(it => it.ticket.number)
  expect own.map(it => (it.ticket.number, it.ticket.layout, it.stage.label()))
    == @holds.keys()
      .sorted()
      .filter(number => @holds[number].project.owner == person)
      .map(number => (number, @holds[number].layout, @holds[number].status()))
  for details in own {
    (hold, note_now) = (@holds[details.ticket.number], @notes[details.ticket.number])
    expect details.note == hold.note
    expect details.note_now
      == (if hold.is_collected or note_now == hold.note { none } else { some(note_now) })
  }

  expect client.send(Server.release_notices.mine()).map(notice => notice.number)
    == @notices.filter(notice => notice.0 == person).map(notice => notice.1)

  if person is :sam {
    expect client.send(Server.stock.list()).map(item => (item.number, item.stage?.label()))
      == in_yard.map(number => (number, @holds.get(number)?.status()))
    orders = client.send(Server.counter.waiting())
    expect orders.map(order => (order.number, order.customer)) == in_yard.filter_map(
      number => some((number, "{(try @holds.get(number)).project.owner.name}"))
    )

    addresses = client.send(Server.counter.addresses())
    expect orders.all(order => order.stage.label() == @holds[order.number].status())
    expect orders.all(order => addresses.get(order.customer_id) == "{order.customer}@example.com")
  }
}
