// Joining, signing in, and a user's own account.
import unicode
import server/backend { Password, Session, User }
import ../share/customers { Customer, ShownName, shown_email, shown_name }
import ./account_mail
import ./email_addresses { account_address, read_account_address }
import ./roles { Role }
import ./state { database, State, is_unjoined }

pub type UserName = state.UserName

pub fn name_of(db: State, user_id: Str) -> ShownName { shown_name(db.names.get(user_id) else "") }

// A customer as the engineer is told of them.
pub fn customer(db: State, id: Str, email: Str) -> Customer {
  shown_customer(id, db.names.get(id) else "", email)
}

pub fn shown_customer(id: Str, name: Str, email: Str) -> Customer {
  Customer { id, name: shown_name(name), email: shown_email(email), is_unjoined: is_unjoined(id) }
}

pub data Me { name: ShownName, role: Role }

export query me(user: User, db: State) -> Me {
  Me { name: name_of(db, user.id), role: roles.with_rank(user.role) }
}

// The page calls this twice: the first call mails a code, and the second brings it. Without that, a
// stranger could take someone's address, and be given their records by an engineer who goes by it.
// The function that's passed last runs in the transaction that adds the user. It can refuse them or
// save rows.
export mutation join(
  edit session: Session,
  name: UserName,
  email: Text,
  password: Password,
  code: Text?,
) by anyone {
  safe to repeat

  account_mail.check_can_send()
  address = read_account_address(database.members(), email)
  backend.sign_up_with_code(edit session, address, password, code, database, (draft, user) => {
    draft.state.names.insert(user.id, name)
    draft.state.hand_over_to_caller(draft.tx)
  })
}

export mutation sign_in(edit session: Session, email: Text, password: Password) by anyone {
  safe to repeat

  // This doesn't check the address first, since ADMIN_EMAIL may be one that a list wouldn't take.
  address = account_address(database.members(), unicode.trim(email))
  backend.sign_in(edit session, address, password, database)
}

export mutation change_password(
  edit session: Session,
  user: User,
  old_password: Password,
  new_password: Password,
) {
  backend.change_password(edit session, user, old_password, new_password, database, (_, _) => {})
}
