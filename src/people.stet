// What managers do to other people's accounts. They can demote or disable each other, but nobody
// can change their own, so a manager is always left.
//
// Nothing here sets a password or an address, since whoever can do that can sign in as anyone, and
// count in their name. People choose their own passwords, by a link that's mailed to them.
import fields
import server/backend { After, Staff, Tx }
import server/members
import server/password_reset
import ./access
import ./account
import ./account_mail
import ./roles { Role }
import ./state { database, State, UserName }

// If the role went to whoever joined first, a stranger could take over a new server. If no manager
// can sign in, a new ADMIN_EMAIL adds another, who can then disable the old ones.
pub fn add_first_admin() {
  members.add_admin_from_env_with(
    "ADMIN_EMAIL",
    "ADMIN_PASSWORD",
    database,
    Role.manager.rank(),
    (draft, manager) => {
      draft.state.names.insert(manager.id, free_manager_name(draft.state))
    },
  )
}

fn free_manager_name(db: State) -> UserName {
  claim not account.is_taken(db, result)

  var name: UserName = "Manager", number = 1
  while account.is_taken(db, name) {
    number += 1
    name = "Manager {number}"
  }

  name
}

pub data Person {
  key id: Text,
  name: Text,
  email: Text,
  role: Role,
  invited_by: Text,  // It's blank if that isn't known.
  is_invited: Bool,
  is_disabled: Bool,
  may_change: Bool,
}

pub Person is fields.Fields

export query list(staff: Staff) -> List<Person> {
  access.permit(staff.role, :manage)
  db = database.state()
  database.members().list().items.map(member => Person {
    id: member.id,
    name: account.name_of(db, member.id),
    email: member.name,
    role: roles.with_rank(member.role),
    invited_by: db.inviters.get(member.id).map(id => account.name_of(db, id)) else "",
    is_invited: member.invited,
    is_disabled: member.disabled,
    may_change: member.id != staff.id,
  })
}

// Adds a member, and mails them a link. Until they've used it, inviting them again sends a new one.
// Checking the mail settings needs a port, which a transaction can't use. So this returns `After`,
// and Invitation's `save` is the transaction.
export mutation invite(
  staff: Staff,
  name: UserName,
  email: Text,
  role: Role,
) -> After<Invitation, ()> {
  access.permit(staff.role, :manage)
  account_mail.check_can_send()
  After(Invitation { name, email, role })
}

data Invitation { name: UserName, email: Text, role: Role }

Invitation is backend.Change {
  fn save(self, staff: Staff, edit db: State, edit tx: Tx) {
    access.permit(tx.role, :manage)
    member = password_reset.invite(edit tx, @email, members.as_staff(staff), database)
    members.set_role(edit tx, member.id, @role.rank(), members.as_staff(staff), database)
    account.set_name(edit db, member.id, @name)
    db.inviters.put(member.id, tx.user_id)
  }
}

export mutation withdraw(staff: Staff, edit db: State, edit tx: Tx, id: Text) {
  access.permit(tx.role, :manage)
  remove_invitee(staff, edit db, edit tx, id)
}

export mutation set_role(staff: Staff, edit db: State, edit tx: Tx, id: Text, role: Role) {
  access.permit(tx.role, :manage)
  was_manager = is_manager(tx, id)
  members.set_role(edit tx, id, role.rank(), members.as_staff(staff), database)
  if was_manager and not is_manager(tx, id) { withdraw_sent_by(staff, edit db, edit tx, id) }
}

// For someone who has left. They're signed out and can't sign in, and their counts stay.
export mutation set_disabled(
  staff: Staff,
  edit db: State,
  edit tx: Tx,
  id: Text,
  is_disabled: Bool,
) {
  access.permit(tx.role, :manage)
  if is_disabled {
    members.disable(edit tx, id, members.as_staff(staff), database)
    if is_manager(tx, id) { withdraw_sent_by(staff, edit db, edit tx, id) }
  } else {
    members.enable(edit tx, id, members.as_staff(staff), database)
  }
}

// Someone who's invited as a manager isn't one until they accept. One who's disabled still is.
fn is_manager(tx: Tx, id: Str) -> Bool {
  tx.members.get(id) is some(member) and not member.invited and access.may(member.role, :manage)
}

// Otherwise a manager who's removed could come back, by inviting another address of their own. An
// invitation with no known sender may be theirs, so that goes too.
fn withdraw_sent_by(staff: Staff, edit db: State, edit tx: Tx, manager_id: Str) {
  for member in tx.members.list().items {
    // This gives nobody a new name, which the proof of `State.rules` needs to know.
    invariant every id: Text {
      db.names.row(id) is none or db.names.row(id) == (old db).names.row(id)
    }

    sender_id = db.inviters.get(member.id)
    if member.invited and (sender_id is none or sender_id == manager_id) {
      remove_invitee(staff, edit db, edit tx, member.id)
    }
  }
}

// Removes someone who hasn't accepted, which ends their link and frees their address.
fn remove_invitee(staff: Staff, edit db: State, edit tx: Tx, id: Str) {
  members.withdraw_invitation(edit tx, id, members.as_staff(staff), database)
  db.names.remove(id)
  db.inviters.remove(id)
}
