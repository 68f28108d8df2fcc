// What the mutations' claims say of the saved requests. None of this is compiled.
part of state

pub spec fn State.request_at(self, key: Key) -> Request? { peek(try @requests.row(key)) }

// A customer's request, if it's saved under their id and is theirs.
pub spec fn State.request_of(self, customer_id: Str, number: Int) -> Request? {
  stored = try @requests.row((customer_id, number))
  if stored.owner == customer_id { peek(stored) } else { none }
}

// Whether all that's happened since `before` is that this request has been sent.
pub spec fn State.has_added_only(self, before: State, key: Key, block: Block, reason: Str) -> Bool {
  @differs_only_at(before, key)
    and before.request_at(key) is none
    and @request_at(key) is some(added)
    and added.block == block
    and added.reason == reason
    and added.status is :waiting
}

// Whether all that's happened since `before` is that this request has reached this status.
pub spec fn State.has_moved_only(self, before: State, key: Key, status: Status) -> Bool {
  @differs_only_at(before, key)
    and before.requests.row(key) is some(previous)
    and @requests.row(key) is some(current)
    and is_same_request(previous, current)
    and peek(current).status == status
}

// Whether every request that has changed since `before` is a new sample.
pub spec fn State.has_added_only_samples(self, before: State) -> Bool {
  every key: Key {
    @requests.row(key) == before.requests.row(key)
      or (before.requests.row(key) is none and is_sample(key.0))
  }
}

// Whether every other request, and every other table, is as it was.
spec fn State.differs_only_at(self, before: State, key: Key) -> Bool {
  identical(self, State { ..before, requests: @requests })
    and (every other: Key {
      other == key or @requests.row(other) == before.requests.row(other)
    })
}
