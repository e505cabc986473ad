// These tests break each rule on purpose. The mutations never do, so nothing else would notice if a
// rule were weakened or removed.
import ../share/samples { birch }

fn offcut(length: sheet.Length) -> Offcut {
  posted = Sheet { stock: birch, length, width: 600, grain: :along_length }
  Offcut { details: OffcutDetails { sheet: posted }, posted_at: Moment.epoch() }
}

// Offcut 1 has left the yard, and offcut 2 is free. Ann has a list.
fn sample_state() -> State {
  var sample = State { last_offcut_number: 2 }
  sample.offcuts.insert(2, offcut(1200))
  sample.lists.insert(("ann", "desk"), desk_for("ann"))
  sample
}

fn desk_for(owner: Str) -> Private<CuttingList> { Private(owner, CuttingList { name: "Desk" }) }

// Returns the name of the first rule that this edit breaks. The user "sam" is one of the staff.
fn broken_rule(user_id: Str, make_edit: fn(edit State)) -> Text? {
  before = sample_state()
  role = if user_id == "sam" { Role.staff } else { Role.customer }
  var after = copy before, tx = saved_state.fake_tx(user_id, Moment.epoch(), role.rank())
  make_edit(edit after)
  saved_state.run_rules(before, after, edit tx)
  tx.broken_rule.map(rule => "{rule.text()}")
}

test "only staff can set someone else's name" {
  rule = "only staff can set someone else's name"
  expect broken_rule(each("ann", "sam"), db => db.names.put("ann", "Ann")) is none
  expect broken_rule("bo", db => db.names.put("ann", "Ann")) == rule
}

fn post_as(edit db: State, number: Int) {
  db.offcuts.insert(number, offcut(900))
  db.last_offcut_number = max(number, db.last_offcut_number)
}

test "only staff can post, change or remove an offcut" {
  rule = "only staff can post, change or remove an offcut"
  expect broken_rule("sam", db => post_as(edit db, 9)) is none
  expect broken_rule("sam", db => db.offcuts.put(2, offcut(900))) is none
  expect broken_rule("sam", db => db.offcuts.remove(2)) is none
  expect broken_rule("ann", db => post_as(edit db, 9)) == rule
  expect broken_rule("ann", db => db.offcuts.put(2, offcut(900))) == rule
  expect broken_rule("ann", db => db.offcuts.remove(2)) == rule
}

test "only staff can set the blade" {
  expect broken_rule("sam", db => db.blade = 4) is none
  expect broken_rule("ann", db => db.blade = 4) == "only staff can set the blade"
}

test "an offcut's number is never used again" {
  rule = "an offcut's number is never used again"
  expect broken_rule("sam", db => post_as(edit db, 1)) == rule
  expect broken_rule("sam", db => db.offcuts.insert(9, offcut(900))) == rule
  expect broken_rule("sam", db => db.last_offcut_number = 0) == rule
}

test "only its customer can add, change or delete a list" {
  rule = "only its customer can add, change or delete a list"
  expect broken_rule("bo", db => db.lists.put(("bo", "desk"), desk_for("bo"))) is none
  expect broken_rule("bo", db => db.lists.put(("bo", "desk"), desk_for("ann"))) == rule
  expect broken_rule("bo", db => db.lists.put(("ann", "new"), desk_for(each("ann", "bo")))) == rule
  expect broken_rule(each("bo", "sam"), db => db.lists.remove(("ann", "desk"))) == rule
}
