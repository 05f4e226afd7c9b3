// Signing in, and a user's own account.
import calls { Edit }
import server/backend { Password, Session, User }
import ../share/inputs { Name }
import ./names
import ./roles { Role }
import ./state { database, State }

pub fn name_of(db: State, user_id: Str) -> Text { db.names.get(user_id) else "" }

pub data Me { id: Text, name: Name, role: Role }

export query me(user: User, db: State) -> Me {
  name = db.names.get(user.id) else panic("every account is given a name")
  Me { id: user.id, name, role: roles.with_rank(user.role) }
}

export mutation rename(user: User, edit db: State, change: Edit<Name>) -> Name {
  name = change.over(me(user, db).name)
  set_name(edit db, user.id, name)
  name
}

pub fn set_name(edit db: State, user_id: Str, name: Name) {
  names.check_for_person(db, user_id, name)
  db.names.put(user_id, name)
}

export mutation sign_in(edit session: Session, email: Text, password: Password) by anyone {
  safe to repeat

  backend.sign_in(edit session, email, password, database)
}

export mutation change_password(
  edit session: Session,
  user: User,
  old_password: Password,
  new_password: Password,
) {
  backend.change_password(edit session, user, old_password, new_password, database, (_, _) => {})
}
