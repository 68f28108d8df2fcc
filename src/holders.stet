// Who holds an entered route. Someone who hasn't joined has no account, not even a hidden one, so
// joining, signing in and resetting a password treat their address like any other. Their routes are
// saved under an id that's made from that address. One that's revoked there stays there for good,
// so no account ever owns it. handing_over.stet says how the others reach an account.
part of state

// Accounts' ids don't begin like this, but the rules don't rely on that.
const unjoined_prefix = "unjoined-"

pub fn is_unjoined(customer_id: Str) -> Bool { customer_id.starts_with(unjoined_prefix) }

fn unjoined_id(email: Str) -> Text { "{unjoined_prefix}{shown_email(mailbox_key(email))}" }

// The customer who has this address. An invitee hasn't joined, and their account may yet be
// withdrawn, so nothing is saved under it.
pub fn holder_id(accounts: Members, email: Str) -> Text {
  if account_for(accounts, email) is some(account) and not account.invited { return account.id }
  unjoined_id(email)
}

// Whether the engineer may add this row. It's never a waiting request.
fn is_entry(accounts: Members, key: Key, added: Private<Request>) -> Bool {
  Request { status, reason, email, .. } = peek(added)
  status is :approved
    and reason == entered_reason
    and added.owner == key.0
    and may_hold(accounts, key.0, email)
}

// Whether a route can be entered under this id, with this email address.
fn may_hold(accounts: Members, id: Str, email: Str) -> Bool {
  id == holder_id(accounts, email)
    and account_for(accounts, email)?.disabled != true
    and accounts.get(id).map(account => account.name == email and not account.disabled) != false
}

// Whether no other request of this customer's has that very block approved.
fn State.is_only_approval(self, key: Key, block: Block) -> Bool {
  claim result == @has_no_other_approval(key, block)

  for other in @requests.all_with_key(it => it.approved, block.first).keys() {
    held = @requests.get(other) else continue
    Request { block: theirs, status, .. } = peek(held)
    if other != key and other.0 == key.0 and status is :approved and theirs == block {
      return false
    }
  }

  true
}
