// Signing in, and a user's own account. Nobody joins by themselves, since a manager invites them.
import calls { Edit }
import server/backend { Password, Session, User }
import ./access
import ./naming { name_key }
import ./state { database, State, UserName }

pub fn name_of(db: State, user_id: Str) -> Text { db.names.get(user_id) else "" }

// The page goes by this in what it offers.
pub data Me { name: UserName, may_count: Bool, may_manage: Bool }

export query me(user: User, db: State) -> Me {
  Me {
    name: own_name(db, user),
    may_count: access.may(user.role, :count),
    may_manage: access.may(user.role, :manage),
  }
}

export mutation rename(user: User, edit db: State, change: Edit<UserName>) -> UserName {
  name = change.over(own_name(db, user))
  set_name(edit db, user.id, name)
  name
}

// Someone who already shares their name may keep it, and change its capitals.
pub fn set_name(edit db: State, user_id: Str, name: UserName) {
  is_own = db.names.get(user_id) is some(had) and name_key(had) == name_key(name)
  if not is_own and is_taken(db, name) { fail calls.invalid("Someone already has that name.") }

  db.names.put(user_id, name)
}

pub fn is_taken(db: State, name: Str) -> Bool {
  db.names.count_by(it => it.name, name_key(name)) > 0
}

fn own_name(db: State, user: User) -> UserName {
  db.names.get(user.id) else panic("each account is made with a name")
}

export mutation sign_in(edit session: Session, email: Text, password: Password) by anyone {
  safe to repeat

  backend.sign_in(edit session, email, password, database)
}

export mutation change_password(
  edit session: Session,
  user: User,
  old_password: Password,
  new_password: Password,
) {
  backend.change_password(edit session, user, old_password, new_password, database, (_, _) => {})
}
