// Signing in, and a user's own account.
import calls { Edit }
import server/backend { Password, Session, User }
import ./naming
import ./roles
import ./state { Call, database, State }

pub type UserName = state.UserName
pub data Me { name: UserName, is_lead: Bool }

pub fn name_of(db: State, user_id: Str) -> UserName { db.names.get(user_id) else "Someone" }

pub fn author_of(db: State, call: Call) -> Text {
  name_of(db, call.agent_id else return state.sample_author)
}

export query me(user: User, db: State) -> Me {
  Me { name: name_of(db, user.id), is_lead: roles.is_lead(user.role) }
}

// A server that was started with no settings has no accounts, and its sign-in form says so.
export query has_accounts(_user: User?, db: State) -> Bool by anyone { db.names.size() > 0 }

export mutation rename(user: User, edit db: State, name: Edit<UserName>) -> UserName {
  new_name = name.over(name_of(db, user.id))
  set_name(edit db, user.id, new_name)
  new_name
}

// A call shows only its author's name, so no two people may share one.
pub fn set_name(edit db: State, user_id: Str, name: UserName) {
  naming.check(name, db.names.get(user_id))
  if not db.is_own_name(user_id, name) {
    fail calls.invalid("That name couldn't be told from another on a call. Please add to it.")
  }

  db.names.put(user_id, name)
}

export mutation sign_in(edit session: Session, email: Text, password: Password) by anyone {
  safe to repeat

  backend.sign_in(edit session, email, password, database)
}

export mutation change_password(
  edit session: Session,
  user: User,
  old_password: Password,
  new_password: Password,
) {
  backend.change_password(edit session, user, old_password, new_password, database, (_, _) => {})
}
