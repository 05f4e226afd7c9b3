// Signing in, and a user's own account.
import calls { Edit }
import unicode
import server/backend { Password, Session, User }
import ../share/inputs
import ./names
import ./roles { Role }
import ./state { database, State }

pub type UserName = inputs.Name

pub fn name_of(db: State, user_id: Str) -> Text { db.names.get(user_id) else "" }

pub data Me { id: Text, name: UserName, role: Role }

export query me(user: User, db: State) -> Me {
  name = db.names.get(user.id) else panic("every account is given a name")
  Me { id: user.id, name, role: roles.with_rank(user.role) }
}

export mutation rename(user: User, edit db: State, change: Edit<UserName>) -> UserName {
  name = change.over(me(user, db).name)
  set_name(edit db, user.id, name)
  name
}

// Hours are shown and added up by name, so two people with the same one would be taken for one.
pub fn set_name(edit db: State, user_id: Str, name: UserName) {
  names.check_new(name, db.names.get(user_id))
  if as_read(name).is_empty() { fail calls.invalid("Enter a name that people can read.") }
  if is_taken(db, user_id, name) {
    fail calls.invalid("Someone in the lab already has that name. Add a surname or an initial.")
  }

  db.names.put(user_id, name)
}

// Whether anyone but `user_id` has a name that reads the same.
pub fn is_taken(db: State, user_id: Str, name: Str) -> Bool {
  key = as_read(name)
  db.names.all().to_list().any(((id, other)) => id != user_id and as_read(other) == key)
}

// Leaves out what a reader wouldn't go by: case, invisible marks and the amount of space.
pub fn as_read(name: Str) -> Text {
  var visible = ""
  for letter in name.chars {
    if not unicode.is_default_ignorable(letter) { visible.push_char(letter) }
  }

  unicode.name_key(unicode.words(visible).join(" "))
}

export mutation sign_in(edit session: Session, email: Text, password: Password) by anyone {
  safe to repeat

  backend.sign_in(edit session, email, password, database)
}

export mutation change_password(
  edit session: Session,
  user: User,
  old_password: Password,
  new_password: Password,
) {
  backend.change_password(edit session, user, old_password, new_password, database, (_, _) => {})
}
