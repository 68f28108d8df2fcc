// Who holds an entered route. Someone who hasn't joined has no account, not even a hidden one, so
// joining, signing in and resetting a password treat their address like any other. Their routes are
// saved under an id that's made from that address. One that's revoked there stays there for good,
// so no account ever owns it.
part of state

// Accounts' ids don't begin like this, but the rules don't rely on that.
const unjoined_prefix = "unjoined-"

pub fn is_unjoined(customer_id: Str) -> Bool { customer_id.starts_with(unjoined_prefix) }

fn unjoined_id(email: Str) -> Text { "{unjoined_prefix}{shown_email(mailbox_key(email))}" }

// The customer who has this address. An invitee hasn't joined, and their account may yet be
// withdrawn, so nothing is saved under it.
pub fn holder_id(accounts: Members, email: Str) -> Text {
  if account_for(accounts, email) is some(account) and not account.invited { return account.id }
  unjoined_id(email)
}

// Whether the engineer may add this row. It's never a waiting request.
fn is_entry(accounts: Members, key: Key, added: Private<Request>) -> Bool {
  Request { status, reason, email, .. } = peek(added)
  status is :approved
    and reason == entered_reason
    and added.owner == key.0
    and may_hold(accounts, key.0, email)
}

// Whether a route can be entered under this id, with this email address.
fn may_hold(accounts: Members, id: Str, email: Str) -> Bool {
  id == holder_id(accounts, email)
    and account_for(accounts, email)?.disabled != true
    and accounts.get(id).map(account => account.name == email and not account.disabled) != false
}

// Whether no other request of this customer's has that very block approved.
fn State.is_only_approval(self, key: Key, block: Block) -> Bool {
  claim result == @has_no_other_approval(key, block)

  for other in @requests.all_with_key(it => it.approved, block.first).keys() {
    held = @requests.get(other) else continue
    Request { block: theirs, status, .. } = peek(held)
    if other != key and other.0 == key.0 and status is :approved and theirs == block {
      return false
    }
  }

  true
}

// Whether this is a route that's in use and that no account has, and this customer is the holder of
// its email address.
fn is_due_to(accounts: Members, id: Str, key: Key, stored: Private<Request>) -> Bool {
  Request { status, is_entered, email, .. } = peek(stored)
  is_entered
    and status is :approved
    and accounts.get(key.0) is none
    and id != key.0
    and id == holder_id(accounts, email)
    and not is_disabled(accounts, id)
}

// A route as this customer receives it. Only the spelling of its address can differ.
fn as_received(accounts: Members, id: Str, route: Request) -> Request {
  Request { ..route, email: accounts.get(id)?.name else route.email }
}

// Whether a route has left the one place since `before`, and reached its holder at the other.
fn State.has_passed(self, before: State, accounts: Members, from: Key, to: Key) -> Bool {
  before.requests.get(from) is some(previous)
    and not before.requests.has(to)
    and not @requests.has(from)
    and @requests.get(to) is some(current)
    and is_due_to(accounts, to.0, from, previous)
    and current.owner == to.0
    and peek(current) == as_received(accounts, to.0, peek(previous))
}

// Whether the row at `key` is either end of such a passing. A route gets a new number on the way,
// so the other end is found by its block.
fn State.is_handed_over(self, before: State, accounts: Members, key: Key) -> Bool {
  claim result == @is_end_of_passing(before, accounts, key)

  if before.requests.get(key) is some(previous) {
    return @approved_at(peek(previous).block.first)
      .any(to => @has_passed(before, accounts, key, to))
  }

  current = @requests.get(key) else return false
  before.approved_at(peek(current).block.first)
    .any(from => @has_passed(before, accounts, from, key))
}

fn State.approved_at(self, first: Address) -> List<Key> {
  claim every key: Key {
    if @request_at(key) is some(held) and held.status is :approved and held.block.first == first {
      result.has(key)
    }
  }

  @requests.all_with_key(it => it.approved, first).keys()
}
