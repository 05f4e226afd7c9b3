// What curators do to other people's accounts. They can demote or disable each other, but nobody
// can change their own, so a curator is always left.
//
// Nothing here sets a password or an address, since whoever can do that can sign in as anyone, and
// read what's private to them. People choose their own passwords, by a link that's mailed to them.
import fields
import server/backend { After, Staff, Tx }
import server/members
import server/password_reset
import ../share/inputs { Name }
import ./account
import ./account_mail
import ./curation
import ./invitations
import ./names
import ./roles { Role }
import ./state { database, State }

// If the role went to whoever joined first, a stranger could take over a new server. If no
// curator can sign in, a new ADMIN_EMAIL adds another, who can then disable the old ones.
pub fn add_first_curator() {
  members.add_admin_from_env_with(
    "ADMIN_EMAIL",
    "ADMIN_PASSWORD",
    database,
    Role.curator.rank(),
    (draft, curator) => { name_curator(edit draft.state, curator.id) },
  )
}

// An earlier curator may never have put in their own name.
fn name_curator(edit db: State, id: Str) {
  var name = "Curator", number = 1
  while names.is_taken(db, id, name) {
    number += 1
    name = "Curator {number}"
  }

  db.names.insert(id, name)
}

pub data Person {
  key id: Text,
  name: Text,
  email: Text,
  role: Role,
  is_invited: Bool,
  is_disabled: Bool,
  may_change: Bool,
}

pub Person is fields.Fields

export query list(staff: Staff) -> List<Person> {
  // Someone whose invitation is void is still a member until it's withdrawn, which can take a few
  // seconds. They have to leave this list at once.
  listed =
    database.members().list().items.filter(it => not database.state().has_void_invitation(it.id))
  listed.map(member => Person {
    id: member.id,
    name: account.name_of(database.state(), member.id),
    email: member.name,
    role: roles.with_rank(member.role),
    is_invited: member.invited,
    is_disabled: member.disabled,
    may_change: member.id != staff.id,
  })
}

// Adds a member, and mails them a link. Until they've used it, inviting them again sends a new one.
// Checking the mail settings needs a port, which a transaction can't use. So this returns `After`,
// and Newcomer's `save` is the transaction.
export mutation invite(_: Staff, name: Name, email: Text, role: Role) -> After<Newcomer, ()> {
  account_mail.check_can_send()
  After(Newcomer { name, email, role })
}

data Newcomer { name: Name, email: Text, role: Role }

Newcomer is backend.Change {
  fn save(self, staff: Staff, edit db: State, edit tx: Tx) {
    member = password_reset.invite(edit tx, @email, members.as_staff(staff), database)
    members.set_role(edit tx, member.id, @role.rank(), members.as_staff(staff), database)
    account.set_name(edit db, member.id, @name)
    invitations.record(edit db, tx, member.id)
  }
}

// Removes someone who hasn't accepted, which ends their link and frees their address.
export mutation withdraw(staff: Staff, edit db: State, edit tx: Tx, id: Text) {
  invitations.withdraw(edit db, edit tx, id, members.as_staff(staff))
}

export mutation set_role(staff: Staff, edit db: State, edit tx: Tx, id: Text, role: Role) {
  change_access(staff, edit db, edit tx, id, :give_role(role))
}

// For someone who has left. They're signed out and can't sign in, and their rows stay.
export mutation set_disabled(
  staff: Staff,
  edit db: State,
  edit tx: Tx,
  id: Text,
  is_disabled: Bool,
) {
  change_access(staff, edit db, edit tx, id, if is_disabled { :disable } else { :enable })
}

type AccessChange = give_role(Role) | disable | enable

// Whatever demotes or disables someone goes through here, so that it's saved with what they lose.
fn change_access(staff: Staff, edit db: State, edit tx: Tx, id: Str, change: AccessChange) {
  permission = members.as_staff(staff)
  match change {
    :give_role(role) => members.set_role(edit tx, id, role.rank(), permission, database)
    :disable => members.disable(edit tx, id, permission, database)
    :enable => members.enable(edit tx, id, permission, database)
  }

  // Neither their bench nor their invitations come back if their access does.
  (loses_bench, loses_invitations) = match change {
    :enable | :give_role(:curator) => (false, false)
    :give_role(:preparator) => (false, true)
    :disable | :give_role(:researcher) => (true, true)
  }

  if loses_bench { curation.clear_bench(edit db, tx, id) }
  if loses_invitations { invitations.void_all_from(edit db, edit tx, id, permission) }
}
