// Who holds an entered route. Someone who hasn't joined has no account, not even a hidden one, so
// joining, signing in and resetting a password treat their address like any other. Their routes are
// saved under an id that's made from that address.
part of state

// Accounts' ids don't begin like this, but the rules don't rely on that.
const unjoined_prefix = "unjoined-"

pub fn is_unjoined(customer_id: Str) -> Bool { customer_id.starts_with(unjoined_prefix) }

fn unjoined_id(email: Str) -> Text { "{unjoined_prefix}{shown_email(sign_in_key(email))}" }

// The customer who has this address. An invitee hasn't joined, and their account may yet be
// withdrawn, so nothing is saved under it.
pub fn holder_id(accounts: Members, email: Str) -> Text {
  if accounts.by_name(email) is some(account) and not account.invited { return account.id }
  unjoined_id(email)
}
