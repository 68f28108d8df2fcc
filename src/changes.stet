// What the mutations' claims say of the saved requests. None of this is compiled.
part of state

pub spec fn State.request_at(self, key: Key) -> Request? { peek(try @requests.row(key)) }

// A customer's request, if it's saved under their id and is theirs.
pub spec fn State.request_of(self, customer_id: Str, number: Int) -> Request? {
  stored = try @requests.row((customer_id, number))
  if stored.owner == customer_id { peek(stored) } else { none }
}

// Whether all that's happened since `before` is that this request has been sent.
pub spec fn State.has_added_only(self, before: State, key: Key, block: Block, reason: Str) -> Bool {
  @differs_only_at(before, key)
    and before.request_at(key) is none
    and @request_at(key) is some(added)
    and added.block == block
    and added.reason == reason
    and added.status is :waiting
}

// Whether all that's happened since `before` is that this request has reached this status.
pub spec fn State.has_changed_status_only(self, before: State, key: Key, status: Status) -> Bool {
  @differs_only_at(before, key)
    and before.requests.row(key) is some(previous)
    and @requests.row(key) is some(current)
    and is_same_request(previous, current)
    and peek(current).status == status
}

// Whether every request that has changed since `before` is a new sample.
pub spec fn State.has_added_only_samples(self, before: State) -> Bool {
  every key: Key {
    @requests.row(key) == before.requests.row(key)
      or (before.requests.row(key) is none
        and is_sample(key.0)
        and @request_at(key)?.is_entered == false)
  }
}

// Whether every other request, and every other table, is as it was.
spec fn State.differs_only_at(self, before: State, key: Key) -> Bool {
  identical(self, State { ..before, requests: @requests })
    and (every other: Key {
      other == key or @requests.row(other) == before.requests.row(other)
    })
}

// Whether this customer has a request for that very block, with this status.
pub spec fn State.has_block(self, customer_id: Str, block: Block, status: Status) -> Bool {
  any key: Key {
    key.0 == customer_id
      and @request_at(key) is some(request)
      and request.block == block
      and request.status == status
  }
}

// ## Entered routes

pub spec fn State.has_no_other_approval(self, key: Key, block: Block) -> Bool {
  every other: Key {
    if other != key and other.0 == key.0 and @request_at(other) is some(held) {
      held.status is not :approved or held.block != block
    }
  }
}

// Whether the row at `key` is a route that has been entered since `before`, or a request that has
// been approved since.
pub spec fn State.has_granted(self, before: State, accounts: Members, key: Key) -> Bool {
  current = @requests.row(key) else return false
  previous = before.requests.row(key)
    else return peek(current).is_entered
      and is_entry(accounts, key, current) returns _
      and is_entry(accounts, key, current)
  is_same_request(previous, current)
    and current.owner == key.0
    and peek(previous).status is :waiting
    and peek(current).status is :approved
    and not is_disabled(accounts, key.0)
}

// Whether the only request that has changed since `before` gives this customer this block.
pub spec fn State.has_granted_only(
  self,
  before: State,
  accounts: Members,
  key: Key,
  block: Block,
) -> Bool {
  @has_granted(before, accounts, key)
    and @request_at(key)?.block == block
    and (every other: Key {
      other == key or @requests.row(other) == before.requests.row(other)
    })
}

// Whether every request that has changed since `before` was entered or approved, with room for it,
// and is its customer's only approval of that block.
pub spec fn State.has_granted_fairly(self, before: State, accounts: Members) -> Bool {
  every key: Key {
    @requests.row(key) == before.requests.row(key)
      or (@has_granted(before, accounts, key)
        and @request_at(key) is some(granted)
        and @has_room_for(key.0, granted.block)
        and @has_no_other_approval(key, granted.block))
  }
}

pub proof fn granting_stays_fair(
  start: State,
  before: State,
  after: State,
  accounts: Members,
  key: Key,
  block: Block,
) {
  require before.has_granted_fairly(start, accounts)
  require after.has_granted_only(before, accounts, key, block)
  require before.has_room_for(key.0, block), not before.has_block(key.0, block, :approved)
  claim after.has_granted_fairly(start, accounts)
}

// Whether the only requests that have changed since `before` are a route that's been revoked at
// `from`, and the approval of its block at `to`. If that customer had the block waiting, that's the
// request that was approved.
pub spec fn State.has_moved_route_only(
  self,
  before: State,
  accounts: Members,
  from: Key,
  to: Key,
) -> Bool {
  before.requests.row(from) is some(previous)
    and @requests.row(from) is some(current)
    and is_same_request(previous, current)
    and peek(previous).status is :approved
    and peek(current).status is :revoked
    and @has_granted(before, accounts, to)
    and @request_at(to)?.block == peek(previous).block
    and @has_no_other_approval(to, peek(previous).block)
    and (before.request_at(to) is not none)
      == before.has_block(to.0, peek(previous).block, :waiting)
    and (every other: Key {
      other == from or other == to or @requests.row(other) == before.requests.row(other)
    })
}
