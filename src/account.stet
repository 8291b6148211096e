// Signing in, and a user's own account. Nobody joins without an invitation (people.stet).
import calls { Edit }
import server/backend { Password, Session, Tx, User }
import ../share/roles
import ../share/roles { Duty, Role }
import ./state { database, State }

pub type UserName = state.UserName

pub fn name_of(db: State, user_id: Str) -> Text { db.names.get(user_id) else "" }

fn own_name(db: State, user: User) -> UserName {
  db.names.get(user.id) else panic("every account has a name")
}

// The page offers what `duties` allows, and the server checks each call again.
pub data Me { name: UserName, role: Role, duties: List<Duty> }

export query me(user: User, db: State) -> Me {
  Me {
    name: own_name(db, user),
    role: roles.with_rank(user.role),
    duties: Duty.all.filter(duty => roles.has_duty(user.role, duty)),
  }
}

export mutation rename(
  user: User,
  edit db: State,
  edit tx: Tx,
  change: Edit<UserName>,
) -> UserName {
  name = change.over(own_name(db, user))
  db.names.put(tx.user_id, name)
  name
}

// A server that has no accounts yet says how to add the first.
export query has_accounts(db: State) -> Bool by anyone { db.names.size() > 0 }

export mutation sign_in(edit session: Session, email: Text, password: Password) by anyone {
  safe to repeat

  backend.sign_in(edit session, email, password, database)
}

export mutation change_password(
  edit session: Session,
  user: User,
  old_password: Password,
  new_password: Password,
) {
  backend.change_password(edit session, user, old_password, new_password, database, (_, _) => {})
}
