// What each line of a list has to come to, in the order that NOTES.md gives. None of this is
// compiled.
part of list_plan

// Whether the route has that line's own block, and the holder of its email address.
pub spec fn is_from(route: Route, listed: Listed, accounts: Members) -> Bool {
  route.line == listed.line
    and route.block == listed.block
    and route.mistakes == listed.mistakes
    and match (listed.email, route.holder) {
      (some(email), some(holder)) => holder.id == holder_id(accounts, email)
        and holder.is_disabled
          == (account_for(accounts, email)?.disabled == true or is_disabled(accounts, holder.id))
      (none, none) => true
      else => false
    }
}

pub spec fn fits(outcome: Outcome, db: State, routes: [Route], at: Int) -> Bool {
  Route { block: some(block), holder: some(holder), mistakes: [], .. } =
    routes[at] else return outcome is :problem(_)

  if db.has_block(holder.id, block, :approved)
      or (any i in 0..at { routes[i].gives(holder.id, block) }) {
    outcome is :already_here(_)
  } else if holder.is_disabled
      or not db.has_room_for(holder.id, block)
      or (any other in routes { other.is_rival(holder.id, block) }) {
    outcome is :problem(_)
  } else if db.has_block(holder.id, block, :waiting) {
    outcome is :approves(number)
      and db.request_at((holder.id, number)) is some(request)
      and request.block == block
      and request.status is :waiting
  } else {
    outcome is :new(was_revoked) and was_revoked == was_revoked_from(holder, block, db)
  }
}

// That may have been before they joined, when all they had was an email address.
spec fn was_revoked_from(holder: Holder, block: Block, db: State) -> Bool {
  any key: Key {
    db.request_at(key) is some(request)
      and request.status is :revoked
      and request.block == block
      and (key.0 == holder.id
        or (is_unjoined(key.0) and mailbox_key(request.email) == mailbox_key(holder.email)))
  }
}

pub spec fn Route.gives(self, customer_id: Str, block: Block) -> Bool {
  @block == block and @holder is some(holder) and holder.id == customer_id
}

pub spec fn Route.is_rival(self, customer_id: Str, block: Block) -> Bool {
  @block is some(wanted)
    and wanted.overlaps(block)
    and @holder is some(holder)
    and holder.id != customer_id
}

// Whether these are just the saved requests that have the status.
spec fn are_all(found: [(Key, Request)], db: State, status: Status) -> Bool {
  (every (key, request) in found { db.request_at(key) == request and request.status == status })
    and (every key: Key {
      if db.request_at(key)?.status == some(status) {
        any row in found { row.0 == key }
      }
    })
}
