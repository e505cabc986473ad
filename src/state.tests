// These tests break each rule on purpose. The mutations never do, so nothing else would notice if a
// rule were weakened or removed.
import ../share/cutting_list { Line }
import ../share/packing { lay_out }
import ../share/samples { birch, birch_piece, birch_sheet }

fn offcut(length: sheet.Length) -> Offcut {
  posted = Sheet { stock: birch, length, width: 600, grain: :along_length }
  Offcut { details: OffcutDetails { sheet: posted }, posted_at: Moment.epoch() }
}

// Offcut 1 has left the yard, and offcut 2 is free. Ann and Bo each need one top, and Ann has
// reserved offcut 3 for hers.
fn sample_state() -> State {
  var sample = State { last_offcut_number: 3 }
  sample.offcuts.insert(2, offcut(1200))
  sample.offcuts.insert(3, offcut(1200))
  for name in ["ann", "bo"] { sample.lists.insert((name, "desk"), desk_for(name)) }
  sample.reservations.insert(3, top_for("ann"))
  sample
}

fn desk_for(owner: Str) -> Private<CuttingList> {
  Private(owner, CuttingList {
    name: "Desk",
    lines: [Line { piece: birch_piece(0, 1000, 500), quantity: 1 }],
  })
}

fn top_for(owner: Str, length: sheet.Length = 1200, blade: BladeWidth = 3) -> Private<Reservation> {
  layout = lay_out(birch_sheet(length, 600), blade, [birch_piece(0, 1000, 500)])
  Private(owner, Reservation { id: "r", list_id: "desk", layout, reserved_at: Moment.epoch() })
}

// Returns the name of the first rule that this edit breaks. The user "sam" is one of the staff.
fn broken_rule(user_id: Str, make_edit: fn(edit State), before: State = sample_state()) -> Text? {
  role = if user_id == "sam" { Role.staff } else { Role.customer }
  var after = copy before, tx = saved_state.fake_tx(user_id, Moment.epoch(), role.rank())
  make_edit(edit after)
  saved_state.run_rules(before, after, edit tx)
  tx.broken_rule.map(rule => "{rule.text()}")
}

test "only staff can set someone else's name" {
  rule = "only staff can set someone else's name"
  expect broken_rule(each("ann", "sam"), db => db.names.put("ann", "Ann")) is none
  expect broken_rule("bo", db => db.names.put("ann", "Ann")) == rule
}

fn post_as(edit db: State, number: Int) {
  db.offcuts.insert(number, offcut(900))
  db.last_offcut_number = max(number, db.last_offcut_number)
}

test "only staff can post, change or remove an offcut" {
  rule = "only staff can post, change or remove an offcut"
  expect broken_rule("sam", db => post_as(edit db, 9)) is none
  expect broken_rule("sam", db => db.offcuts.put(2, offcut(900))) is none
  expect broken_rule("sam", db => db.offcuts.remove(2)) is none
  expect broken_rule("ann", db => post_as(edit db, 9)) == rule
  expect broken_rule("ann", db => db.offcuts.put(2, offcut(900))) == rule
  expect broken_rule("ann", db => db.offcuts.remove(2)) == rule
}

test "only staff can set the blade" {
  expect broken_rule("sam", db => db.blade = 4) is none
  expect broken_rule("ann", db => db.blade = 4) == "only staff can set the blade"
}

test "an offcut's number is never used again" {
  rule = "an offcut's number is never used again"
  expect broken_rule("sam", db => post_as(edit db, 1)) == rule
  expect broken_rule("sam", db => db.offcuts.insert(9, offcut(900))) == rule
  expect broken_rule("sam", db => db.last_offcut_number = 0) == rule
}

test "only its customer can add, change or delete a list" {
  rule = "only its customer can add, change or delete a list"
  expect broken_rule("bo", db => db.lists.put(("bo", "desk"), desk_for("bo"))) is none
  expect broken_rule("bo", db => db.lists.put(("bo", "desk"), desk_for("ann"))) == rule
  expect broken_rule("bo", db => db.lists.put(("ann", "new"), desk_for(each("ann", "bo")))) == rule
  expect broken_rule(each("bo", "sam"), db => db.lists.remove(("ann", "desk"))) == rule
}

test "a reserved offcut never goes to someone else" {
  expect broken_rule("bo", db => db.reservations.put(2, top_for("bo"))) is none
  expect broken_rule(each("ann", "bo", "sam"), db => db.reservations.put(3, top_for("bo")))
    == "a reserved offcut never goes to someone else"
}

test "nobody reserves in someone else's name" {
  expect broken_rule(each("ann", "sam"), db => db.reservations.put(2, top_for("bo")))
    == "nobody reserves in someone else's name"
}

// Bo reserves offcuts, each for a list of its own, until he holds that many.
fn hoard(edit db: State, count: Int) {
  for number in 4..4 + count {
    if db.reservations.has(number) { continue }
    list_id = "desk {number}"
    db.lists.put(("bo", list_id), desk_for("bo"))
    db.reservations.put(number, Private("bo", Reservation { ..opened(top_for("bo")), list_id }))
  }
}

test "nobody reserves their way past the limit, but whoever is past it keeps what they have" {
  rule = "nobody reserves their way past the limit"
  var full = State { ..sample_state(), last_offcut_number: 16 }
  for number in 4..=16 { full.offcuts.insert(number, offcut(1200)) }
  expect broken_rule("bo", db => hoard(edit db, 10), before: full) is none
  expect broken_rule("bo", db => hoard(edit db, 11), before: full) == rule

  hoard(edit full, 12)
  expect full.has_valid_rows()
  expect broken_rule("bo", db => db.reservations.remove(4), before: full) is none
  expect broken_rule("bo", db => hoard(edit db, 13), before: full) == rule
}

test "only its customer or the staff can end a reservation" {
  expect broken_rule(each("ann", "sam"), db => db.reservations.remove(3)) is none
  expect broken_rule("bo", db => db.reservations.remove(3))
    == "only its customer or the staff can end a reservation"
}

test "a list's count of releases only rises, and only its customer or the staff add to it" {
  rule = "a list's count of releases only rises, and only its customer or the staff add to it"
  key: (Text, Text) = ("ann", "desk")
  var later = sample_state()
  later.reservations.remove(3)
  later.release_counts.put(key, 2)
  user = each("ann", "sam")
  expect broken_rule(user, db => db.release_counts.put(key, 3), before: later) is none
  expect broken_rule("bo", db => db.release_counts.put(key, 3), before: later) == rule
  expect broken_rule(user, db => db.release_counts.put(key, 1), before: later) == rule
  expect broken_rule(user, db => db.release_counts.remove(key), before: later) == rule
  expect broken_rule("ann", db => {
    db.lists.remove(key)
    db.release_counts.remove(key)
  }, before: later) is none
}

test "a reservation is laid out for the saw's blade, and then stays as it is" {
  rule = "a reservation is laid out for the saw's blade, and then stays as it is"
  expect broken_rule("bo", db => db.reservations.put(2, top_for("bo", blade: 2))) == rule
  expect broken_rule("ann", db => db.reservations.put(3, top_for("ann", blade: 2))) == rule

  moved = Private("ann", Reservation { ..opened(top_for("ann")), list_id: "shelf" })
  expect broken_rule("ann", db => {
    db.lists.put(("ann", "shelf"), desk_for("ann"))
    db.reservations.put(3, moved)
  }) == rule
}

test "a reserved offcut stays in the yard until it's collected" {
  rule = "a reserved offcut stays in the yard until it's collected"
  expect broken_rule("bo", db => db.reservations.put(1, top_for("bo"))) == rule
  expect broken_rule("bo", db => db.reservations.put(2, top_for("bo", length: 1300))) == rule
  expect broken_rule("sam", db => db.offcuts.put(3, offcut(1100))) == rule
  expect broken_rule("sam", db => db.offcuts.remove(3)) == rule
  expect broken_rule("sam", db => db.reservations.put(3, collected_top())) == rule
}

test "each reserved piece is on its list, and is reserved only once" {
  rule = "each reserved piece is on its list, and is reserved only once"
  expect broken_rule("ann", db => db.reservations.put(2, top_for("ann"))) == rule
  expect broken_rule("cy", db => db.reservations.put(2, top_for("cy"))) == rule
  expect broken_rule("ann", db => db.lists.remove(("ann", "desk"))) == rule
  emptied = Private("ann", CuttingList { name: "Desk" })
  expect broken_rule("ann", db => db.lists.put(("ann", "desk"), emptied)) == rule
}

fn noted_top(owner: Str, note: Note) -> Private<Reservation> {
  Private(owner, Reservation { ..opened(top_for(owner)), note })
}

fn set_note(edit db: State, number: Int, note: Note) {
  _ = db.offcuts.update(number, it => { it.details.note = note })
}

test "a reservation keeps the note that its offcut had, even one from before notes were kept" {
  rule = "a reservation keeps the note that its offcut had"
  var older = sample_state()
  for number in 2..=3 { set_note(edit older, number, "$24") }
  expect broken_rule("bo", db => db.reservations.put(2, noted_top("bo", "$24")), before: older)
    is none
  expect broken_rule("bo", db => db.reservations.put(2, noted_top("bo", "$2")), before: older)
    == rule
  expect broken_rule("sam", db => set_note(edit db, 3, "$30"), before: older) == rule
  expect broken_rule("sam", db => collect(edit db), before: older) == rule

  var newer = copy older
  newer.reservations.put(3, noted_top("ann", "$24"))
  expect broken_rule("sam", db => set_note(edit db, 3, "$30"), before: newer) is none
  expect broken_rule(
    each("ann", "sam"),
    db => db.reservations.put(3, noted_top("ann", "$30")),
    before: newer,
  ) == rule
}

fn collected_top() -> Private<Reservation> {
  Private("ann", Reservation { ..opened(top_for("ann")), collected_at: Moment.epoch() })
}

fn collect(edit db: State) {
  db.reservations.put(3, collected_top())
  db.offcuts.remove(3)
}

test "only staff can mark an offcut as collected, and that's final" {
  expect broken_rule("sam", db => collect(edit db)) is none
  expect broken_rule("ann", db => collect(edit db)) is not none
  expect broken_rule("ann", db => db.reservations.put(each(1, 3), collected_top()))
    == "only staff can mark an offcut as collected"

  var later = sample_state()
  collect(edit later)
  rule = "a collection is final"
  expect broken_rule(each("ann", "sam"), db => db.reservations.remove(3), before: later) == rule
  expect broken_rule("sam", db => db.reservations.put(3, top_for("ann")), before: later) == rule
}

fn cut_top() -> Private<Reservation> {
  Private("ann", Reservation { ..opened(top_for("ann")), is_cut: true })
}

test "only staff can mark an offcut as cut, and it then never returns to the board" {
  expect broken_rule("sam", db => db.reservations.put(3, cut_top())) is none
  expect broken_rule("ann", db => db.reservations.put(each(2, 3), cut_top()))
    == "only staff can mark an offcut as cut"

  var later = sample_state()
  later.reservations.put(3, cut_top())
  (user, rule) = (each("ann", "sam"), "a cut offcut never returns to the board")
  expect broken_rule(user, db => db.reservations.remove(3), before: later) == rule
  expect broken_rule(user, db => db.reservations.put(3, top_for("ann")), before: later) == rule
  expect broken_rule("sam", db => release_and_remove(edit db), before: later) is none
}

fn release_and_remove(edit db: State) {
  db.reservations.remove(3)
  db.offcuts.remove(3)
}

test "only staff write a notice, and only its customer dismisses it" {
  rule = "only staff write a notice, and only its customer dismisses it"
  key: (Text, Text) = ("ann", "n")
  notice = Private("ann", ReleaseNotice { number: 1, reason: "" })
  expect broken_rule("sam", db => db.notices.put(key, notice)) is none
  expect broken_rule(each("ann", "bo"), db => db.notices.put(key, notice)) == rule

  var later = sample_state()
  later.notices.put(key, notice)
  expect broken_rule("ann", db => db.notices.remove(key), before: later) is none
  expect broken_rule(each("bo", "sam"), db => db.notices.remove(key), before: later) == rule
}

test "a server starts on valid rows, and on no others" {
  var saved = sample_state()
  expect saved.has_valid_rows()
  match each("offcut's number", "collected number", "missing offcut", "missing list", "twice") {
    "offcut's number" => saved.offcuts.put(4, offcut(900))
    "collected number" => {
      collect(edit saved)
      saved.last_offcut_number = 2
    }
    "missing offcut" => saved.offcuts.remove(3)
    "missing list" => saved.lists.remove(("ann", "desk"))
    else => saved.reservations.put(2, top_for("ann"))
  }

  expect not saved.has_valid_rows()
}
