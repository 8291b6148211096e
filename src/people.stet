// What coordinators do to other people's accounts, including each other's. Nobody can change their
// own, so a coordinator is always left. An export that takes `Staff` is for coordinators alone.
//
// Nothing here sets a password or an address, since whoever can do that can sign in as anyone, and
// read what's private to them. People choose their own passwords, by a link that's mailed to them.
import server/backend { After, Staff, Tx }
import server/members
import server/password_reset
import ./account
import ./account { UserName }
import ./account_mail
import ../share/roles { Role }
import ./state { database, State }
import ./work

// If the role went to whoever joined first, a stranger could take over a new server. If no
// coordinator can sign in, a new ADMIN_EMAIL adds another, who can then disable the old ones.
pub fn add_first_coordinator() {
  members.add_admin_from_env_with(
    "ADMIN_EMAIL",
    "ADMIN_PASSWORD",
    database,
    Role.coordinator.rank,
    (draft, admin) => {
      name = free_name(draft.state, admin.id)
      account.set_name(edit draft.state, admin.id, name) catch _ { panic("it's free and visible") }
    },
  )
}

fn free_name(db: State, user_id: Text) -> UserName {
  claim not db.has_namesake(user_id, result)

  var name: UserName = "Coordinator", number = 1
  while db.has_namesake(user_id, name) {
    number += 1
    name = "Coordinator {number}"
  }

  name
}

pub data Person {
  key id: Text,
  name: Text,
  email: Text,
  role: Role,
  is_invited: Bool,
  is_disabled: Bool,
  may_change: Bool,
}

export query list(staff: Staff) -> List<Person> {
  database.members().list().items.map(member => Person {
    id: member.id,
    name: account.name_of(database.state(), member.id),
    email: member.name,
    role: roles.with_rank(member.role),
    is_invited: member.invited,
    is_disabled: member.disabled,
    may_change: member.id != staff.id,
  })
}

// Adds a member, and mails them a link. Until they've used it, inviting them again sends a new one.
// Checking the mail settings needs a port, which a transaction can't use. So this returns `After`,
// and Invitation's `save` is the transaction.
export mutation invite(_: Staff, name: UserName, email: Text, role: Role) -> After<Invitation, ()> {
  account_mail.check_can_send()
  After(Invitation { name, email, role })
}

data Invitation { name: UserName, email: Text, role: Role }

Invitation is backend.Change {
  fn save(self, staff: Staff, edit db: State, edit tx: Tx) {
    member = password_reset.invite(edit tx, @email, members.as_staff(staff), database)
    give_role(staff, edit db, edit tx, member.id, @role)
    account.set_name(edit db, member.id, @name)
  }
}

// Removes someone who hasn't accepted, which ends their link and frees their address and name.
export mutation withdraw(staff: Staff, edit db: State, edit tx: Tx, id: Text) {
  members.withdraw_invitation(edit tx, id, members.as_staff(staff), database)
  db.names.remove(id)
}

export mutation set_role(staff: Staff, edit db: State, edit tx: Tx, id: Text, role: Role) {
  give_role(staff, edit db, edit tx, id, role)
}

fn give_role(staff: Staff, edit db: State, edit tx: Tx, id: Text, role: Role) {
  claim if succeeds and role is :driver { work.holds_nothing(db, id) }
  claim if succeeds and role is :driver { work.are_released(id, old db, db) }
  claim if role is not :driver { identical(db, old db) }

  members.set_role(edit tx, id, role.rank, members.as_staff(staff), database)
  if not roles.has_duty(role.rank, :packing) { work.release_all(edit db, edit tx, id) }
}

// For someone who has left. They're signed out and can't sign in, and their history stays.
export mutation set_disabled(
  staff: Staff,
  edit db: State,
  edit tx: Tx,
  id: Text,
  is_disabled: Bool,
) {
  claim if succeeds and is_disabled { work.holds_nothing(db, id) }
  claim if succeeds and is_disabled { work.are_released(id, old db, db) }
  claim if not is_disabled { identical(db, old db) }

  if is_disabled {
    members.disable(edit tx, id, members.as_staff(staff), database)
    work.release_all(edit db, edit tx, id)
  } else {
    members.enable(edit tx, id, members.as_staff(staff), database)
  }
}
