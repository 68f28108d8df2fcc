// What it means for two customers' blocks to be kept apart. rules.stet holds every change to this.
part of state

// The harm that this app exists to prevent, stated without any of the code that prevents it.
pub spec fn State.gives_no_address_twice(self) -> Bool {
  every address: Address {
    every one: Key {
      every other: Key {
        if @holder_by(one, address) is some(first) and @holder_by(other, address) is some(second) {
          first == second
        }
      }
    }
  }
}

// The customer for whom this request has the address approved, if it does.
spec fn State.holder_by(self, key: Key, address: Address) -> Text? {
  stored = try @requests.row(key)
  if peek(stored).status is :approved and peek(stored).block.has(address) {
    stored.owner
  } else {
    none
  }
}

// The rule above goes by a row's owner, and the desk by its key, so the two have to agree.
pub spec fn State.is_filed_by_owner(self) -> Bool {
  every key: Key {
    if @requests.row(key) is some(stored) { stored.owner == key.0 }
  }
}

pub proof fn new_state_gives_no_address_twice() {
  claim State {}.gives_no_address_twice() and State {}.is_filed_by_owner()
}

pub proof fn approvals_are_apart(db: State) {
  claim every one: Key {
    every other: Key {
      if db.gives_no_address_twice()
          and db.is_filed_by_owner()
          and db.request_at(one) is some(first)
          and db.request_at(other) is some(second)
          and first.status is :approved
          and second.status is :approved
          and first.block.overlaps(second.block) {
        one.0 == other.0
      }
    }
  }
}

// Whether no block that's approved for another customer overlaps this one.
pub spec fn State.has_room_for(self, customer_id: Str, block: Block) -> Bool {
  every key: Key {
    if @requests.row(key) is some(held) and held.owner != customer_id {
      peek(held).status is not :approved or not peek(held).block.overlaps(block)
    }
  }
}

// Whether every approval that's new since `before` has room.
pub spec fn State.has_room_for_changes(self, before: State) -> Bool {
  every key: Key {
    if @requests.row(key) is some(held)
        and before.requests.row(key) != held
        and peek(held).status is :approved {
      @has_room_for(held.owner, peek(held).block)
    }
  }
}

pub proof fn room_keeps_customers_apart(before: State, after: State) {
  require after.has_room_for_changes(before)
  claim if before.gives_no_address_twice() { after.gives_no_address_twice() }
}

// Overlapping is mutual, so a request that had room doesn't take the room of an earlier one.
pub proof fn adding_keeps_room(
  start: State,
  before: State,
  after: State,
  key: Key,
  customer_id: Str,
  block: Block,
) {
  require before.has_room_for_changes(start), after.requests.differs_only_at(before.requests, key)
  require after.requests.row(key) is some(added)
    and added.owner == customer_id
    and peek(added).block == block
    and (peek(added).status is not :approved or before.has_room_for(customer_id, block))
  claim after.has_room_for_changes(start)
}

pub spec fn State.can_approve(self, accounts: Members, key: Key) -> Bool {
  @requests.row(key) is some(stored)
    and peek(stored).status is :waiting
    and not is_disabled(accounts, key.0)
    and @has_room_for(stored.owner, peek(stored).block)
}

fn State.is_free_for(self, customer_id: Str, block: Block) -> Bool {
  claim result == @has_room_for(customer_id, block)

  for key in @approved_near(block) {
    if @requests.get(key) is some(held) and is_in_the_way(held, customer_id, block) { return false }
  }

  true
}

// Finds the approvals that could overlap this block without reading the rest, since one change may
// have to ask about thousands. Each begins inside it, or where a larger block around it would.
fn State.approved_near(self, block: Block) -> List<Key> {
  claim every key: Key {
    if @request_at(key) is some(held) and held.status is :approved and held.block.overlaps(block) {
      result.has(key)
    }
  }

  var near = @approved_beginning_in(block)
  for length in 0..block.length {
    invariant every key: Key {
      if @request_at(key) is some(held)
          and held.status is :approved
          and (block.has(held.block.first)
            or (held.block.length < length and held.block.has(block.first))) {
        near.has(key)
      }
    }

    proof blocks.one_of_each_length(block.first, length)
    near.append(@requests.all_with_key(it => it.approved, around(block.first, length).first).keys())
  }

  prove every key: Key {
    if @request_at(key) is some(held) and held.block.overlaps(block) {
      block.has(held.block.first) or held.block.length < block.length
    }
  } by {
    if @request_at(key) is some(held) { blocks.nest_or_are_apart(held.block, block) }
  }

  near
}

fn State.approved_beginning_in(self, block: Block) -> List<Key> {
  claim every key: Key {
    if @request_at(key) is some(held) and held.status is :approved and block.has(held.block.first) {
      result.has(key)
    }
  }

  found = @requests.all_by(it => it.approved).from(block.first).through(block.last()).keys()
  prove every key: Key {
    if @request_at(key) is some(held) and held.status is :approved {
      @requests.rows_with(it => it.approved, held.block.first).get(key) is not none
    }
  }

  found
}

fn is_in_the_way(held: Private<Request>, customer_id: Str, block: Block) -> Bool {
  held.owner != customer_id and peek(held).status is :approved and peek(held).block.overlaps(block)
}
