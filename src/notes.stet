// A note that a tutor leaves beside a child's dragon, such as a hint or a "well done".
import calls { Edit }
import server/backend { Staff, User }
import server/private_rows { Private }
import ./access
import ./roles { Role }
import ./state { Note, State }

pub type NoteText = state.NoteText

// These are blank if there's no note.
export query mine(user: User, db: State) -> NoteText {
  claim succeeds and result == db.note(user.id)

  access.note(db, user, user.id)
}

export query for_child(staff: Staff, db: State, child_id: Text) -> NoteText {
  claim if staff.role >= Role.tutor.rank() { succeeds and result == db.note(child_id) }

  access.note(db, User.of_staff(staff), child_id)
}

// A blank note takes the last one away.
export mutation write(
  staff: Staff,
  edit db: State,
  child_id: Text,
  text: Edit<NoteText>,
) -> NoteText {
  // What the form goes on from is what the child will read.
  claim if succeeds { db.note(child_id) == result }
  claim db.notes.differs_only_at((old db).notes, child_id)

  tutor = User.of_staff(staff)
  if access.newest_dragon(db, tutor, child_id) is none {
    fail calls.not_found("That child has no dragon to leave a note with.")
  }

  new_text = text.over(access.note(db, tutor, child_id))
  db.notes.put(child_id, Private(child_id, Note { text: new_text }))
  new_text
}
