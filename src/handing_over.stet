// Hands the routes that were entered for an email address over to its holder. Each is the same
// route afterward, saved under another key. A move, in moving.stet, is another thing: it revokes a
// route, and gives its block to someone else.
part of state

// Hands an account the routes that were entered for its address, in the change that confirms that
// address. This tells its caller nothing.
pub fn State.hand_over_to_caller(edit self, tx: saved_state.Tx) {
  claim tx.members.get(tx.user_id) is some(joined)
    and @has_left_none_behind(old self, tx.members, unjoined_id(joined.name), tx.user_id)

  // Nothing changes but that holder's routes, and each of those only by being handed over.
  claim tx.members.get(tx.user_id) is some(joined)
    and @has_changed_only_under(old self, unjoined_id(joined.name), tx.user_id)
  claim @has_handed_over_only(old self, tx.members)
  claim @has_room_for_changes(old self)
  claim if (old self).gives_no_address_twice() { @gives_no_address_twice() }

  account = tx.members.get(tx.user_id) else panic("whoever has just joined has an account")
  @hand_over(tx.members, unjoined_id(account.name), tx.user_id)
}

// Hands over the routes that are still approved. They're numbered afresh, since a gap would tell
// their holder of one that was revoked.
fn State.hand_over(edit self, accounts: Members, former_id: Str, id: Str) {
  claim @has_handed_over_only(old self, accounts)
    and @has_changed_only_under(old self, former_id, id)
  claim @has_left_none_behind(old self, accounts, former_id, id)
  claim @has_room_for_changes(old self)
  claim if (old self).gives_no_address_twice() { @gives_no_address_twice() }

  routes = @rows_under(former_id).filter(((_, stored)) => peek(stored).status is :approved)

  // A route isn't due if its holder is disabled, or if an earlier release made two accounts for one
  // mailbox and it's the other's. Then they all stay, since one may lie inside another, and parting
  // them would give an address to two customers. That's no failure, as it mustn't stop a start or a
  // new password, or tell the caller that there are such routes.
  if not routes.all(((key, stored)) => is_due_to(accounts, id, key, stored)) { return }

  first = @requests.count_under(id) + 1
  for at, (key, stored) in routes {
    invariant identical(@names, (old self).names)
    invariant every i in 0..at {
      @requests.row(routes[i].0) is none
        and (old self).requests.row((id, first + i)) is none
        and @request_of(id, first + i) == as_handed_over(accounts, id, peek(routes[i].1))
    }

    invariant every other: Key {
      @requests.row(other) == (old self).requests.row(other)
        or (any i in 0..at { other == routes[i].0 or other == (id, first + i) })
    }

    prove former_id != id
    @requests.remove(key)
    @requests.insert((id, first + at), Private(id, as_handed_over(accounts, id, peek(stored))))
  }

  prove every i in 0..routes.size {
    @has_handed_over(old self, accounts, routes[i].0, (id, first + i))
  }

  // A proof starts from any saved rows at all, so it doesn't know that these had room before.
  for at, (_, stored) in routes {
    invariant every i in 0..at {
      @has_room_for(id, peek(routes[i].1).block)
        and @has_no_other_approval((id, first + i), peek(routes[i].1).block)
    }

    block = peek(stored).block
    if not @is_free_for(id, block) or not @is_only_approval((id, first + at), block) {
      panic("an entered route overlaps no other customer's, and isn't approved twice")
    }
  }

  proof room_keeps_customers_apart(old self, self)
}

// Whether this is a route that's in use and that no account has, and this customer is the holder of
// its email address.
fn is_due_to(accounts: Members, id: Str, key: Key, stored: Private<Request>) -> Bool {
  Request { status, is_entered, email, .. } = peek(stored)
  is_entered
    and status is :approved
    and accounts.get(key.0) is none
    and id != key.0
    and id == holder_id(accounts, email)
    and not is_disabled(accounts, id)
}

// A route as this customer gets it. Only the spelling of its address can differ.
fn as_handed_over(accounts: Members, id: Str, route: Request) -> Request {
  Request { ..route, email: accounts.get(id)?.name else route.email }
}

// ## For the rules

// Whether a route has left the one place since `before`, and reached its holder at the other.
fn State.has_handed_over(self, before: State, accounts: Members, from: Key, to: Key) -> Bool {
  before.requests.get(from) is some(previous)
    and not before.requests.has(to)
    and not @requests.has(from)
    and @requests.get(to) is some(current)
    and is_due_to(accounts, to.0, from, previous)
    and current.owner == to.0
    and peek(current) == as_handed_over(accounts, to.0, peek(previous))
}

// Whether the row at `key` is either end of a hand-over. A route gets a new number on the way, so
// the other end is found by its block.
fn State.is_in_hand_over(self, before: State, accounts: Members, key: Key) -> Bool {
  claim result == @is_end_of_hand_over(before, accounts, key)

  if before.requests.get(key) is some(previous) {
    return @approved_at(peek(previous).block.first)
      .any(to => @has_handed_over(before, accounts, key, to))
  }

  current = @requests.get(key) else return false
  before.approved_at(peek(current).block.first)
    .any(from => @has_handed_over(before, accounts, from, key))
}

fn State.approved_at(self, first: Address) -> List<Key> {
  claim every key: Key {
    if @request_at(key) is some(held) and held.status is :approved and held.block.first == first {
      result.has(key)
    }
  }

  @requests.all_with_key(it => it.approved, first).keys()
}

// ## For the proofs

spec fn State.is_end_of_hand_over(self, before: State, accounts: Members, key: Key) -> Bool {
  any other: Key {
    @has_handed_over(before, accounts, key, other) or @has_handed_over(before, accounts, other, key)
  }
}

// Whether only hand-overs have changed the requests since `before`, and none has doubled a route.
spec fn State.has_handed_over_only(self, before: State, accounts: Members) -> Bool {
  every key: Key {
    @requests.row(key) == before.requests.row(key)
      or (@is_end_of_hand_over(before, accounts, key)
        and if @request_at(key) is some(handed) { @has_no_other_approval(key, handed.block) })
  }
}

// Whether every name, and every request under any other id, is as it was.
spec fn State.has_changed_only_under(self, before: State, former_id: Str, id: Str) -> Bool {
  identical(@names, before.names)
    and (every key: Key {
      key.0 == former_id or key.0 == id or @requests.row(key) == before.requests.row(key)
    })
}

// Whether each approved route under the one id was handed to the other, provided that all were due.
spec fn State.has_left_none_behind(
  self,
  before: State,
  accounts: Members,
  former_id: Str,
  id: Str,
) -> Bool {
  if before.are_all_due(accounts, former_id, id) {
    every key: Key {
      if key.0 == former_id and before.request_at(key)?.status == some(Status.approved) {
        any number: Int { @has_handed_over(before, accounts, key, (id, number)) }
      }
    }
  }
}

spec fn State.are_all_due(self, accounts: Members, former_id: Str, id: Str) -> Bool {
  every key: Key {
    if key.0 == former_id
        and @requests.row(key) is some(stored)
        and peek(stored).status is :approved {
      is_due_to(accounts, id, key, stored)
    }
  }
}
