// What the server saves, and the rules that it follows. Rows are held in memory, and each change is
// synced to a log on disk before the reply is sent. The longer rules are spelled out in rules.stet.
part rules
part tallies

import server/members
import server/private_rows { Private }
import server/saved_state
import server/store
import ../share/cutting_list { CuttingList, copies }
import ../share/holding_limit { max_held }
import ../share/layout { BladeWidth, Layout }
import ../share/piece { Piece }
import ../share/sheet { Sheet }
import ../share/stage { Stage }
import ./roles { Role }

// A form shows the message that follows each `where`.
pub type UserName = Text
  where not it.is_blank() and it.char_count() <= 100, "Enter a name of up to 100 characters."

pub type Rack = Text where it.char_count() <= 30, "Keep this to 30 characters."
pub type Note = Text where it.char_count() <= 200, "Keep this to 200 characters."

// What staff say about an offcut.
pub data OffcutDetails { sheet: Sheet, rack: Rack = "", note: Note = "" }

pub data Offcut { details: OffcutDetails, posted_at: Moment }

// The layout is kept as the customer saw it, with its own copy of the pieces and the blade's width.
//
// `note` is the one that was agreed. It's none in a row from before notes were kept. The offcut's
// note then counts as agreed, and is copied here before it's corrected or the offcut is collected.
pub data Reservation {
  id: Text,
  list_id: Text,
  layout: Layout,
  reserved_at: Moment,
  collected_at: Moment? = none,
  is_cut: Bool = false,
  note: Note? = none,
} where layout.is_sound()

// Apart from the rules and the index, code reads `collected_at` and `is_cut` through this.
pub fn Reservation.stage(self) -> Stage {
  if @collected_at is some(at) { return :collected(at) }
  if @is_cut { :cut } else { :reserved }
}

// `list` has the same keys as `State.lists`. `holder` is the customer, until they've collected it.
pub data ReservationIndexes { list: store.Index<(Text, Text)>, holder: store.Index<Text> }

pub ReservationIndexes is store.Indexes<Int, Private<Reservation>> {
  fn add_keys(edit self, _number: Int, stored: Private<Reservation>) {
    @list.add((stored.owner, stored.read_for_index(@list).list_id))
    if stored.read_for_index(@holder).collected_at is none { @holder.add(stored.owner) }
  }
}

// Staff have released the customer's reservation of this offcut.
pub data ReleaseNotice { number: Int, reason: Note }

pub type State {
  // By user id. Show these to others, and not email addresses.
  pub names: store.Table<Text, UserName> = store.Table(),

  // The offcuts that are in the yard, by the number that staff write on each.
  pub offcuts: store.Table<Int, Offcut> = store.Table(),
  pub last_offcut_number: Int = 0,
  pub blade: BladeWidth = 3,

  // By the customer's id, and then the row's.
  pub lists: store.Table<(Text, Text), Private<CuttingList>> = store.Table(),
  pub notices: store.Table<(Text, Text), Private<ReleaseNotice>> = store.Table(),

  // By the offcut's number, so that an offcut can't have two. The owner is the customer.
  pub reservations: store.Table<Int, Private<Reservation>, store.InMemory, ReservationIndexes> =
    store.Table(),

  // How many offcuts have been released from each list, by the keys of `lists`. A release leaves no
  // reservation behind, so nothing else shows that an offcut has come and gone.
  pub release_counts: store.Table<(Text, Text), Int> = store.Table(),
}

pub State is store.Tables

pub const database = saved_state.Database<State>.new()

// Users sign in with an email address that they've shown is theirs. Their session is in a cookie.
pub const store_options: saved_state.Options = saved_state.Options {
  members: members.Options {
    token_transport: :cookie,
    names: :confirmed_emails,
    // So that an admin who leaves can be removed by another. Any admin can then demote or disable
    // the rest.
    top_role: Role.admin.rank(),
  },
}

pub State is saved_state.Stored {
  keeps_members = true
  keeps_jobs = true
  staff_role = Role.staff.rank()  // The lowest rank for an export that takes `Staff`.

  // This runs after every change, whichever mutation, job or sign-up made it. If a rule is broken,
  // nothing is saved.
  fn rules(before: State, after: State, edit tx: saved_state.Tx) {
    // A new table won't compile until it's listed here.
    State {
      names,
      offcuts,
      last_offcut_number: _,
      blade,
      lists: _,
      notices: _,
      reservations,
      release_counts: _,
    } = after

    (user_id, is_staff) = (copy tx.user_id, tx.role >= Role.staff.rank())

    own_name = names.all_changes(before.names, (member_id, _, _) => member_id == user_id)
    kept_names = tx.keeps_rule("only staff can set someone else's name", own_name or is_staff)
    proved require kept_names

    staff_keep_stock = offcuts.all_changes(before.offcuts, (_, _, _) => is_staff)
    kept_stock = tx.keeps_rule("only staff can post, change or remove an offcut", staff_keep_stock)
    proved require kept_stock

    kept_blade = tx.keeps_rule("only staff can set the blade", is_staff or blade == before.blade)
    proved require kept_blade

    kept_numbers =
      tx.keeps_rule("an offcut's number is never used again", numbers_are_new(before, after))
    proved require kept_numbers

    kept_lists = tx.keeps_rule(
      "only its customer can add, change or delete a list",
      only_own_lists(before, after, user_id),
    )
    proved require kept_lists

    kept_notices = tx.keeps_rule(
      "only staff write a notice, and only its customer dismisses it",
      notices_are_real(before, after, user_id, is_staff),
    )
    proved require kept_notices

    kept_customer =
      tx.keeps_rule("a reserved offcut never goes to someone else", same_customers(before, after))
    proved require kept_customer

    for_oneself =
      reservations.all_new_values(before.reservations, it => it.owner, id => id == user_id)
    kept_name = tx.keeps_rule("nobody reserves in someone else's name", for_oneself)
    proved require kept_name

    // This isn't an invariant, since those who held more before there was a limit keep them.
    kept_limit = tx.keeps_rule(
      "nobody reserves their way past the limit",
      new_holders_are_within_limit(before, after),
    )
    proved require kept_limit

    may_end = reservations.all_old_rows(before.reservations, it => is_staff or it.owner == user_id)
    kept_end = tx.keeps_rule("only its customer or the staff can end a reservation", may_end)
    proved require kept_end

    kept_counts = tx.keeps_rule(
      "a list's count of releases only rises, and only its customer or the staff add to it",
      release_counts_rise(before, after, user_id, is_staff),
    )
    proved require kept_counts

    kept_layout = tx.keeps_rule(
      "a reservation is laid out for the saw's blade, and then stays as it is",
      layouts_are_as_agreed(before, after),
    )
    proved require kept_layout

    kept_note = notes_are_as_agreed(before, after)
    tx.guard_rule("a reservation keeps the note that its offcut had", kept_note)

    kept_counter = tx.keeps_rule(
      "only staff can mark an offcut as collected",
      is_staff or none_collected(before, after),
    )
    proved require kept_counter

    kept_saw =
      tx.keeps_rule("only staff can mark an offcut as cut", is_staff or none_cut(before, after))
    proved require kept_saw

    kept_cut = stay_cut(before, after)
    tx.guard_rule("a cut offcut never returns to the board", kept_cut)

    kept_collected = tx.keeps_rule("a collection is final", stay_collected(before, after))
    proved require kept_collected

    // No mutation even tries to break the invariants below, or the two rules that rest on them.
    if not tx.skips_proof {
      proved require if before.is_valid() { after.is_valid() }
      proved require if before.is_valid() { kept_note }
      proved require if before.is_valid() { kept_cut }

      // What those two are for, whatever series of changes follows.
      proved require if before.is_valid() {
        every number: Int {
          if before.is_spent(number) { after.is_spent(number) }
        }
      }

      proved require if before.is_valid() {
        every number: Int {
          if before.agreed_note(number) is some(was) and after.agreed_note(number) is some(now) {
            now == was
          }
        }
      }
    }
  }

  // These hold of all the rows, and are tested on old ones too when a new release starts.
  fn invariants(before: State, after: State, edit checks: saved_state.Checks) {
    checks.guard_rule(
      "a reserved offcut stays in the yard until it's collected",
      offcuts_agree(before, after),
    )
    checks.guard_rule(
      "each reserved piece is on its list, and is reserved only once",
      lists_agree(before, after),
    )

    // The proof in `rules` begins from valid rows, so a server doesn't start on any others. At a
    // start, `before` is empty.
    checks.guard_rule(
      "the saved rows are valid",
      before.last_offcut_number > 0 or after.has_valid_rows(),
    )
    proved require if before.is_valid() and checks.have_passed() { after.is_valid() }
  }
}
