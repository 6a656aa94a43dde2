// What the server saves, and the rules that it follows. Rows are held in memory, and each change is
// synced to a log on disk before the reply is sent.
import server/members
import server/private_rows { Private }
import server/saved_state
import server/store
import ../share/levels { Level }
import ../share/sheets { Sheet }
import ./dragon { Dragon }
import ./roles { Role }

// A form shows the message that follows each `where`.
pub type UserName = Text
  where not it.is_blank() and it.char_count() <= 100, "Enter a name of up to 100 characters."

pub type NoteText = Text where it.char_count() <= 300, "Keep the note to 300 characters."

pub data Note { text: NoteText }
pub data Placement { level: Level }
pub data Assignment { sheet: Sheet, set_at: Moment }

pub type State {
  // By user id. A child is only shown their own, and a tutor everyone's.
  pub names: store.Table<Text, UserName> = store.Table(),

  // By the child's id and the dragon's number. A child's first dragon is number 1.
  pub dragons: store.Table<(Text, Int), Private<Dragon>> = store.Table(),
  pub homework: store.Table<Text, Assignment> = store.Table(),  // by id, so the oldest is first
  pub notes: store.Table<Text, Private<Note>> = store.Table(),  // by the child's id

  // By the child's id. A child from before there were levels has no row.
  pub levels: store.Table<Text, Private<Placement>> = store.Table(),
}

pub State is store.Tables

// A child's dragon as it's saved. Only claims can call this.
pub spec fn State.dragon(self, child_id: Str, number: Int) -> Dragon? {
  stored = try @dragons.row((child_id, number))
  stored.read(private_rows.read_as(child_id))
}

pub spec fn State.newest_number(self, child_id: Str) -> Int { @dragons.count_in(:under(child_id)) }

pub spec fn State.note(self, child_id: Str) -> Text {
  stored = @notes.row(child_id) else return ""
  stored.read(private_rows.read_as(child_id))?.text else ""
}

pub spec fn State.level(self, child_id: Str) -> Level {
  stored = @levels.row(child_id) else return :four_digits
  stored.read(private_rows.read_as(child_id))?.level else :four_digits
}

pub const database = saved_state.Database<State>.new()

// A classroom's devices are shared, so a sign-in lasts this long whether it's in use or not.
pub const sign_in_lifetime = 2h

// People sign in with an email address, and their session is in a cookie.
pub const store_options: saved_state.Options = saved_state.Options {
  members: members.Options {
    token_transport: :cookie,
    names: :confirmed_emails,
    lifetime: sign_in_lifetime,
    // This lets any admin demote or disable another, so that one who leaves can be removed.
    top_role: Role.admin.rank(),
  },
}

pub State is saved_state.Stored {
  keeps_members = true
  keeps_jobs = true
  staff_role = Role.tutor.rank()  // The lowest rank for an export that takes `Staff`.

  // This runs after every change, whichever mutation or job made it. If a rule is broken,
  // nothing is saved. state.tests breaks each one on purpose.
  fn rules(before: State, after: State, edit tx: saved_state.Tx) {
    State { names, dragons, homework, notes, levels } = after
    is_tutor = tx.role >= Role.tutor.rank()

    only_own_name = names.all_changes(before.names, (member_id, _, _) => member_id == tx.user_id)
    tx.guard_rule("only a tutor can set someone else's name", only_own_name or is_tutor)

    only_own_dragons = dragons.all_changes(before.dragons, (key, _, stored) => {
      key.0 == tx.user_id and stored?.owner == tx.user_id
    })

    kept_own_dragons = tx.keeps_rule("only its own child can change a dragon", only_own_dragons)
    proved require kept_own_dragons

    // A child who has been made a tutor still owns their dragons.
    is_childs_change = dragons.all_changes(before.dragons, (_, _, _) => not is_tutor)
    kept_childs_change = tx.keeps_rule("a tutor can't change a dragon", is_childs_change)
    proved require kept_childs_change

    remembers = dragons.all_changes(before.dragons, (_, old_row, new_row) => {
      earlier = old_row else return true
      later = new_row else return false
      earlier.read(private_rows.read_as(earlier.owner)) is some(old_dragon)
        and later.read(private_rows.read_as(later.owner)) is some(new_dragon)
        and new_dragon.level == old_dragon.level
        and new_dragon.remembers_all_of(old_dragon)
        and new_dragon.keeps_cure_cards_of(old_dragon)
    })

    kept_examples =
      tx.keeps_rule("a dragon keeps its level, its examples and its cures' cards", remembers)
    proved require kept_examples

    is_tutors_homework = homework.all_changes(before.homework, (_, _, _) => is_tutor)
    kept_homework = tx.keeps_rule("only a tutor can change the homework", is_tutors_homework)
    proved require kept_homework

    is_tutors_note = notes.all_changes(before.notes, (child_id, _, stored) => {
      is_tutor and (stored is none or stored?.owner == child_id)
    })

    kept_notes = tx.keeps_rule("only a tutor can leave a child a note", is_tutors_note)
    proved require kept_notes

    is_tutors_level = levels.all_changes(before.levels, (child_id, _, stored) => {
      is_tutor and (stored is none or stored?.owner == child_id)
    })

    kept_levels = tx.keeps_rule("only a tutor can set a child's level", is_tutors_level)
    proved require kept_levels
  }

  // This is tested on all the rows too, when the server starts on data that another build saved.
  fn invariants(before: State, after: State, edit checks: saved_state.Checks) {
    // A child's newest dragon is found by counting them.
    has_no_gaps = after.dragons.all_changes(before.dragons, (key, old_row, new_row) => {
      new_row is not none
        and (old_row is not none or 1 <= key.1 <= after.dragons.count_under(key.0))
    })

    kept_numbers = checks.keeps_rule("a child's dragons are numbered from 1", has_no_gaps)
    proved require kept_numbers
  }
}
