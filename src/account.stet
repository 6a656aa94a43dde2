// Signing in, and a user's own account. Accounts come from the invitations in people.stet.
import calls
import time
import server/backend { Now, Password, Session, User }
import ./access
import ./state { database, State }

pub type UserName = state.UserName

pub fn name_of(db: State, user_id: Str) -> Text { db.names.get(user_id) else "" }

export query my_name(user: User, db: State) -> Text { name_of(db, user.id) }

export query is_tutor(user: User) -> Bool { access.is_tutor(user) }
export query check_is_tutor(user: User) { access.check_is_tutor(user) }
export query is_admin(user: User) -> Bool { access.is_admin(user) }

// Nobody can create their own account. No screen calls this, and it only tells a caller why not.
export mutation join(
  edit _session: Session,
  name: UserName,
  email: Text,
  password: Password,
  code: Text?,
) by anyone {
  safe to repeat

  claim fails and backend.sign_up_with_code never called

  _ = (name, email, password, code)  // These name the call's fields, so they can't begin with _.
  fail calls.forbidden("You need an invitation to join.")
}

export mutation sign_in(edit session: Session, email: Text, password: Password) by anyone {
  safe to repeat

  backend.sign_in(edit session, email, password, database)
}

// How much longer the caller's sign-in will last.
export query time_left(user: User, now: Now) -> time.Milliseconds {
  sessions = database.members().list_sessions(user.actor())
  current = sessions.first_where(it => it.is_current) else fail calls.refusal(:signed_out)
  current.started_at + state.sign_in_lifetime - now
}

export mutation change_password(
  edit session: Session,
  user: User,
  old_password: Password,
  new_password: Password,
) {
  backend.change_password(edit session, user, old_password, new_password, database, (_, _) => {})
}
