// What the engineer does to other people's accounts. She can make someone else an engineer, as
// before a holiday. Nobody can change their own account, so an engineer is always left.
//
// Nothing here sets a password or an address, since whoever can do that can sign in as anyone, and
// read what's private to them. People choose their own passwords, by a link that's mailed to them.
import error
import fields
import server/backend { After, Staff, Tx }
import server/members
import server/password_reset
import ../share/customers { ShownEmail, ShownName, shown_email }
import ./account
import ./account { UserName }
import ./account_mail
import ./email_addresses { mailbox_key, read_account_address }
import ./roles
import ./roles { Role }
import ./state { database, State, holder_id }

// If the role went to whoever joined first, a stranger could take over a new server. If no engineer
// can sign in, a new ADMIN_EMAIL adds another, who can then disable the old ones.
pub fn add_first_engineer() {
  members.add_admin_from_env_with(
    "ADMIN_EMAIL",
    "ADMIN_PASSWORD",
    database,
    Role.engineer.rank(),
    (draft, engineer) => {
      // The library only refuses an address that's spelled as an account's is.
      everyone = draft.tx.members.list().items
      if everyone.count(member => mailbox_key(member.name) == mailbox_key(engineer.name)) > 1 {
        fail error.other("ADMIN_EMAIL already has an account, under its domain's other spelling")
      }

      draft.state.names.insert(engineer.id, "Network engineer")
      draft.state.hand_over_to_caller(draft.tx)
    },
  )
}

pub data Person {
  key id: Text,
  name: ShownName,
  email: ShownEmail,
  role: Role,
  is_invited: Bool,
  is_invited_holder: Bool,  // Routes were entered for them, and they haven't accepted yet.
  is_disabled: Bool,
  set_aside: Int,  // how many of their waiting requests are off the desk
  may_change: Bool,
}

pub Person is fields.Fields

export query list(staff: Staff) -> List<Person> {
  database.members().list().items.map(member => Person {
    id: member.id,
    name: account.name_of(database.state(), member.id),
    email: shown_email(member.name),
    role: roles.with_rank(member.role),
    is_invited: member.invited,
    is_invited_holder: member.invited and has_routes(staff, member.name),
    is_disabled: member.disabled,
    set_aside: if member.disabled { database.state().count_waiting(staff, member.id) } else { 0 },
    may_change: member.id != staff.id,
  })
}

fn has_routes(staff: Staff, email: Str) -> Bool {
  database.state().email_of(staff, holder_id(database.members(), email)) is not none
}

// Adds a member, and mails them a link. Until they've used it, inviting them again sends a new one.
// Checking the mail settings needs a port, which a transaction can't use. So this returns `After`,
// and Invitation's `save` is the transaction.
export mutation invite(_: Staff, name: UserName, email: Text, role: Role) -> After<Invitation, ()> {
  account_mail.check_can_send()
  After(Invitation { name, email, role })
}

data Invitation { name: UserName, email: Text, role: Role }

Invitation is backend.Change {
  fn save(self, staff: Staff, edit db: State, edit tx: Tx) {
    address = read_account_address(tx.members, @email)
    member = password_reset.invite(edit tx, address, members.as_staff(staff), database)
    members.set_role(edit tx, member.id, @role.rank(), members.as_staff(staff), database)
    db.names.put(member.id, @name)
  }
}

// Removes someone who hasn't accepted, which ends their link and frees their address.
export mutation withdraw(staff: Staff, edit db: State, edit tx: Tx, id: Text) {
  members.withdraw_invitation(edit tx, id, members.as_staff(staff), database)
  db.names.remove(id)
}

export mutation set_role(staff: Staff, edit _db: State, edit tx: Tx, id: Text, role: Role) {
  members.set_role(edit tx, id, role.rank(), members.as_staff(staff), database)
}

// For someone who has left, or isn't trusted. They're signed out and can't sign in. Their requests
// stay as they are, and the desk leaves out those that are waiting.
export mutation set_disabled(
  staff: Staff,
  edit _db: State,
  edit tx: Tx,
  id: Text,
  is_disabled: Bool,
) {
  claim identical(_db, old _db)

  if is_disabled {
    members.disable(edit tx, id, members.as_staff(staff), database)
  } else {
    members.enable(edit tx, id, members.as_staff(staff), database)
  }
}
