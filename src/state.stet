// What the server saves, and the rules that it follows. Rows are held in memory, and each change is
// synced to a log on disk before the reply is sent.
import server/members
import server/private_rows { Private }
import server/saved_state
import server/store
import ../share/cutting_list { CuttingList }
import ../share/layout { BladeWidth, Layout }
import ../share/sheet { Sheet }
import ./roles { Role }

// A form shows the message that follows each `where`.
pub type UserName = Text
  where not it.is_blank() and it.char_count() <= 100, "Enter a name of up to 100 characters."

pub type Rack = Text where it.char_count() <= 30, "Keep this to 30 characters."
pub type Note = Text where it.char_count() <= 200, "Keep this to 200 characters."

// What staff say about an offcut.
pub data OffcutDetails { sheet: Sheet, rack: Rack = "", note: Note = "" }

pub data Offcut { details: OffcutDetails, posted_at: Moment }

// The layout is kept as the customer saw it, with its own copy of the pieces and the blade's width.
pub data Reservation {
  id: Text,
  list_id: Text,
  layout: Layout,
  reserved_at: Moment,
  collected_at: Moment? = none,
} where layout.is_sound()

// `list` has the same keys as `State.lists`.
pub data ReservationIndexes { list: store.Index<(Text, Text)> }

pub ReservationIndexes is store.Indexes<Int, Private<Reservation>> {
  fn add_keys(edit self, _number: Int, stored: Private<Reservation>) {
    @list.add((stored.owner, stored.read_for_index(@list).list_id))
  }
}

// Staff have released the customer's reservation of this offcut.
pub data ReleaseNotice { number: Int, reason: Note }

pub type State {
  // By user id. Show these to others, and not email addresses.
  pub names: store.Table<Text, UserName> = store.Table(),

  // The offcuts that are in the yard, by the number that staff write on each.
  pub offcuts: store.Table<Int, Offcut> = store.Table(),
  pub last_offcut_number: Int = 0,
  pub blade: BladeWidth = 3,

  // By the customer's id, and then the row's.
  pub lists: store.Table<(Text, Text), Private<CuttingList>> = store.Table(),
  pub notices: store.Table<(Text, Text), Private<ReleaseNotice>> = store.Table(),

  // By the offcut's number, so that an offcut can't have two. The owner is the customer.
  pub reservations: store.Table<Int, Private<Reservation>, store.InMemory, ReservationIndexes> =
    store.Table(),
}

pub State is store.Tables

pub const database = saved_state.Database<State>.new()

// Users sign in with an email address that they've shown is theirs. Their session is in a cookie.
pub const store_options: saved_state.Options = saved_state.Options {
  members: members.Options {
    token_transport: :cookie,
    names: :confirmed_emails,
    // So that an admin who leaves can be removed by another. Any admin can then demote or disable
    // the rest, so say that in your README.
    top_role: Role.admin.rank(),
  },
}

pub State is saved_state.Stored {
  keeps_members = true
  keeps_jobs = true
  staff_role = Role.staff.rank()  // The lowest rank for an export that takes `Staff`.

  // This runs after every change, whichever mutation, job or sign-up made it. If a rule is broken,
  // nothing is saved.
  fn rules(before: State, after: State, edit tx: saved_state.Tx) {
    // A new table won't compile until it's listed here.
    State { names, offcuts, last_offcut_number, blade, lists, notices, reservations } = after
    is_staff = tx.role >= Role.staff.rank()

    only_own_name = names.all_changes(before.names, (member_id, _, _) => member_id == tx.user_id)
    tx.guard_rule("only staff can set someone else's name", only_own_name or is_staff)

    staff_keep_stock = offcuts.all_changes(before.offcuts, (_, _, _) => is_staff)
    kept_stock = tx.keeps_rule("only staff can post, change or remove an offcut", staff_keep_stock)
    proved require kept_stock

    kept_blade = tx.keeps_rule("only staff can set the blade", is_staff or blade == before.blade)
    proved require kept_blade

    numbers_are_new = last_offcut_number >= before.last_offcut_number
      and offcuts.all_changes(before.offcuts, (number, old_offcut, _) => {
        old_offcut is not none or before.last_offcut_number < number <= last_offcut_number
      })

    kept_numbers = tx.keeps_rule("an offcut's number is never used again", numbers_are_new)
    proved require kept_numbers

    only_own_lists = lists.all_changes(before.lists, (key, _, list) => {
      key.0 == tx.user_id and (list is none or list?.owner == tx.user_id)
    })

    kept_lists = tx.keeps_rule("only its customer can add, change or delete a list", only_own_lists)
    proved require kept_lists

    notices_are_real = notices.all_changes(before.notices, (key, _, notice) => {
      if notice is none { key.0 == tx.user_id } else { is_staff }
    })

    kept_notices = tx.keeps_rule(
      "only staff write a notice, and only its customer dismisses it",
      notices_are_real,
    )
    proved require kept_notices

    only_one_customer = reservations.all_changes(before.reservations, (_, was, now) => {
      was is none or now is none or was?.owner == now?.owner
    })

    kept_one = tx.keeps_rule("a reserved offcut never goes to someone else", only_one_customer)
    proved require kept_one

    own_name =
      reservations.all_new_values(before.reservations, it => it.owner, id => id == tx.user_id)
    kept_name = tx.keeps_rule("nobody reserves in someone else's name", own_name)
    proved require kept_name

    may_release =
      reservations.all_old_rows(before.reservations, it => is_staff or it.owner == tx.user_id)
    kept_release =
      tx.keeps_rule("only its customer or the staff can end a reservation", may_release)
    proved require kept_release

    as_agreed = reservations.all_changes(before.reservations, (_, was, now) => {
      agreed = opened(now else return true)
      if was is some(earlier) {
        opened(earlier).layout == agreed.layout
      } else {
        agreed.layout.blade == blade
      }
    })

    tx.guard_rule(
      "a reservation is laid out for the saw's blade, and then stays as it is",
      as_agreed,
    )

    // The row goes only when its list does, so its pieces are never needed again.
    stays_collected = reservations.all_changes(before.reservations, (_, was, now) => {
      stored = was else return true
      opened(stored).collected_at is none
        or (now is none and not lists.has((stored.owner, opened(stored).list_id)))
    })

    tx.guard_rule("a collection is final", stays_collected)
  }

  // These hold of all the rows. Each can be broken from either of two tables, so it looks at both.
  fn invariants(before: State, after: State, edit checks: saved_state.Checks) {
    State { offcuts, lists, reservations, .. } = after

    offcuts_agree = offcuts.all_changes(before.offcuts, (number, _, _) => after.agrees_on(number))
      and reservations.all_changes(before.reservations, (number, _, _) => after.agrees_on(number))
    checks.guard_rule("a reserved offcut stays in the yard until it's collected", offcuts_agree)

    lists_agree = lists.all_changes(before.lists, (key, _, _) => after.has_reserved_pieces(key))
      and reservations.all_changes(before.reservations, (_, _, now) => {
        stored = now else return true
        after.has_reserved_pieces((stored.owner, opened(stored).list_id))
      })

    checks.guard_rule("each reserved piece is on its list, and is reserved only once", lists_agree)
  }
}

fn State.agrees_on(self, number: Int) -> Bool {
  stored = @reservations.get(number) else return true
  reservation = opened(stored)
  if reservation.collected_at is not none { return not @offcuts.has(number) }
  @offcuts.get(number)?.details.sheet == reservation.layout.sheet
}

fn State.has_reserved_pieces(self, list_key: (Text, Text)) -> Bool {
  held = @reservations.all_with_key(it => it.list, list_key).values()
  list = @lists.get(list_key) else return held.is_empty()
  opened(list).has_all(held.flat_map(stored => opened(stored).layout.pieces()))
}

// The rules have to see everyone's rows. A claim in main.stet keeps other code from calling this.
fn opened<T>(stored: Private<T>) -> read T {
  from stored

  stored.read(private_rows.read_as(stored.owner)) else panic("that's its owner")
}
