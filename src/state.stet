// What the server saves, and the rules that it follows. Rows are held in memory, and each change is
// synced to a log on disk before the reply is sent.
import server/members
import server/private_rows { Private }
import server/saved_state
import server/store
import ../share/cutting_list { CuttingList }
import ../share/layout { BladeWidth }
import ../share/sheet { Sheet }
import ./roles { Role }

// A form shows the message that follows each `where`.
pub type UserName = Text
  where not it.is_blank() and it.char_count() <= 100, "Enter a name of up to 100 characters."

pub type Rack = Text where it.char_count() <= 30, "Keep this to 30 characters."
pub type Note = Text where it.char_count() <= 200, "Keep this to 200 characters."

// What staff say about an offcut.
pub data OffcutDetails { sheet: Sheet, rack: Rack = "", note: Note = "" }

pub data Offcut { details: OffcutDetails, posted_at: Moment }

pub type State {
  // By user id. Show these to others, and not email addresses.
  pub names: store.Table<Text, UserName> = store.Table(),

  // The offcuts that are in the yard, by the number that staff write on each.
  pub offcuts: store.Table<Int, Offcut> = store.Table(),
  pub last_offcut_number: Int = 0,
  pub blade: BladeWidth = 3,

  // By the customer's id, and then the list's.
  pub lists: store.Table<(Text, Text), Private<CuttingList>> = store.Table(),
}

pub State is store.Tables

pub const database = saved_state.Database<State>.new()

// Users sign in with an email address that they've shown is theirs. Their session is in a cookie.
pub const store_options: saved_state.Options = saved_state.Options {
  members: members.Options {
    token_transport: :cookie,
    names: :confirmed_emails,
    // So that an admin who leaves can be removed by another. Any admin can then demote or disable
    // the rest, so say that in your README.
    top_role: Role.admin.rank(),
  },
}

pub State is saved_state.Stored {
  keeps_members = true
  keeps_jobs = true
  staff_role = Role.staff.rank()  // The lowest rank for an export that takes `Staff`.

  // This runs after every change, whichever mutation, job or sign-up made it. If a rule is broken,
  // nothing is saved.
  fn rules(before: State, after: State, edit tx: saved_state.Tx) {
    // A new table won't compile until it's listed here.
    State { names, offcuts, last_offcut_number, blade, lists } = after
    is_staff = tx.role >= Role.staff.rank()

    only_own_name = names.all_changes(before.names, (member_id, _, _) => member_id == tx.user_id)
    tx.guard_rule("only staff can set someone else's name", only_own_name or is_staff)

    staff_keep_stock = offcuts.all_changes(before.offcuts, (_, _, _) => is_staff)
    kept_stock = tx.keeps_rule("only staff can post, change or remove an offcut", staff_keep_stock)
    proved require kept_stock

    kept_blade = tx.keeps_rule("only staff can set the blade", is_staff or blade == before.blade)
    proved require kept_blade

    numbers_are_new = last_offcut_number >= before.last_offcut_number
      and offcuts.all_changes(before.offcuts, (number, old_offcut, _) => {
        old_offcut is not none or before.last_offcut_number < number <= last_offcut_number
      })

    kept_numbers = tx.keeps_rule("an offcut's number is never used again", numbers_are_new)
    proved require kept_numbers

    only_own_lists = lists.all_changes(before.lists, (key, _, list) => {
      key.0 == tx.user_id and (list is none or list?.owner == tx.user_id)
    })

    kept_lists = tx.keeps_rule("only its customer can add, change or delete a list", only_own_lists)
    proved require kept_lists
  }
}
