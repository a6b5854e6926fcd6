// Signing in, and a user's own account. Accounts come from invitations, which are in people.stet.
import calls { Edit }
import server/backend { Password, Session, User }
import ./access
import ../share/roles { Role }
import ./state { database, State }

pub type UserName = state.UserName

pub fn name_of(db: State, user_id: Str) -> Text { db.names.get(user_id) else "" }

const name_is_taken = "Someone already has this name. Add an initial or a surname."

pub fn save_name(edit db: State, user_id: Str, name: UserName) {
  claim succeeds == (old db).is_name_free(name, user_id)
  claim if succeeds { db.names.row(user_id) == name }

  if not db.is_name_free(name, user_id) { fail calls.invalid(name_is_taken, field: "name") }

  db.names.put(user_id, name)
}

pub data Me {
  id: Text,
  name: UserName,
  role: Role,
  is_singing: Bool,
  may_arrange: Bool,
  may_direct: Bool,
}

export query me(user: User, db: State) -> Me {
  Me {
    id: user.id,
    name: own_name(db, user),
    role: roles.with_rank(user.role),
    is_singing: db.roster.has(user.id),
    may_arrange: access.may_arrange(user),
    may_direct: access.may_direct(user),
  }
}

export mutation rename(user: User, edit db: State, change: Edit<UserName>) -> UserName {
  name = change.over(own_name(db, user))
  save_name(edit db, user.id, name)
  name
}

fn own_name(db: State, user: User) -> UserName {
  db.names.get(user.id) else panic("an account is saved together with its name")
}

// Nobody can create her own account. The page never calls this, and it only tells anyone who calls
// it directly why not.
// allow(unread): without these, such a call could be refused as malformed or signed out instead.
export mutation join(
  edit session: Session,
  name: UserName,
  email: Text,
  password: Password,
  code: Text?,
) by anyone {
  fail calls.forbidden("You need an invitation to join.")
}

export mutation sign_in(edit session: Session, email: Text, password: Password) by anyone {
  safe to repeat

  backend.sign_in(edit session, email, password, database)
}

export mutation change_password(
  edit session: Session,
  user: User,
  old_password: Password,
  new_password: Password,
) {
  backend.change_password(edit session, user, old_password, new_password, database, (_, _) => {})
}
