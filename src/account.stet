// Signing in, and a user's own account.
import calls { Edit }
import server/backend { Password, Session, User }
import ./naming { namesake }
import ./roles
import ./state { database, State }

pub type UserName = state.UserName

pub fn name_of(db: State, user_id: Str) -> UserName { db.names.get(user_id) else "Someone" }

pub data Profile { name: UserName, is_head: Bool }

export query me(user: User, db: State) -> Profile {
  Profile { name: name_of(db, user.id), is_head: roles.with_rank(user.role) is :head }
}

export mutation rename(user: User, edit db: State, change: Edit<UserName>) -> UserName {
  set_name(edit db, user.id, change.over(name_of(db, user.id)))
  name_of(db, user.id)
}

// A post is signed with its author's name, so nobody may take a colleague's.
pub fn set_name(edit db: State, user_id: Str, typed: UserName) {
  name = naming.tidy(typed)
  if namesake(name, ["You"]) is not none {
    fail calls.invalid("The board uses that word for a reader's own posts.")
  }

  colleagues = db.names.all().keys().filter(id => id != user_id)
  if namesake(name, colleagues.map(id => name_of(db, id))) is not none {
    fail calls.invalid("A colleague already goes by that name.")
  }

  // allow(slow-guard): a name has at most 100 characters.
  db.names.put(user_id, name)
}

// This only refuses, and no screen calls it. The desk's prices are confidential, so the one way to
// get an account is `people.invite`.
export mutation join(name: UserName, email: Text, password: Password, code: Text?) by anyone {
  safe to repeat

  _ = (name, email, password, code)
  fail calls.forbidden("You need an invitation to join.")
}

export mutation sign_in(edit session: Session, email: Text, password: Password) by anyone {
  safe to repeat

  backend.sign_in(edit session, email, password, database)
}

export mutation change_password(
  edit session: Session,
  user: User,
  old_password: Password,
  new_password: Password,
) {
  backend.change_password(edit session, user, old_password, new_password, database, (_, _) => {})
}
