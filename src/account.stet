// Signing in, and a user's own account. Nobody joins without an invitation (people.stet).
import calls { Edit }
import server/backend { Password, Session, Tx, User }
import ../share/roles
import ../share/roles { Duty, Role }
import ./spelling
import ./state { database, State }

pub type UserName = state.UserName

pub fn name_of(db: State, user_id: Str) -> Text { db.names.get(user_id) else "" }

fn own_name(db: State, user: User) -> UserName {
  db.names.get(user.id) else panic("every account has a name")
}

// The page offers what `duties` allows, and the server checks each call again.
pub data Me { name: UserName, role: Role, duties: List<Duty> }

export query me(user: User, db: State) -> Me {
  Me {
    name: own_name(db, user),
    role: roles.with_rank(user.role),
    duties: Duty.all.filter(duty => roles.has_duty(user.role, duty)),
  }
}

export mutation rename(
  user: User,
  edit db: State,
  edit tx: Tx,
  change: Edit<UserName>,
) -> UserName {
  name = change.over(own_name(db, user))
  set_name(edit db, tx.user_id, name)
  name
}

// Anyone may restyle their name, even one that an earlier release let them share.
pub fn set_name(edit db: State, user_id: Text, name: UserName) {
  // The store's rule would hold if every name were refused, so this says exactly which are.
  claim succeeds
    == ((old db).names.row(user_id) == name
      or (spelling.is_visible(name)
        and (not (old db).has_namesake(user_id, name)
          or ((old db).names.row(user_id) is some(own)
            and spelling.key(own) == spelling.key(name)))))
  claim if succeeds { db.names.row(user_id) == name }

  saved = db.names.get(user_id)
  if saved == name { return }
  spelling.check_visible(name, "name", "Enter a name of up to 100 characters.")
  is_own = saved is some(own) and spelling.key(own) == spelling.key(name)
  if not is_own and db.has_namesake(user_id, name) {
    fail calls.invalid("Someone else already has that name.", field: "name")
  }

  db.names.put(user_id, name)
}

// A server that has no accounts yet says how to add the first.
export query has_accounts(db: State) -> Bool by anyone { db.names.size() > 0 }

export mutation sign_in(edit session: Session, email: Text, password: Password) by anyone {
  safe to repeat

  backend.sign_in(edit session, email, password, database)
}

export mutation change_password(
  edit session: Session,
  user: User,
  old_password: Password,
  new_password: Password,
) {
  backend.change_password(edit session, user, old_password, new_password, database, (_, _) => {})
}
