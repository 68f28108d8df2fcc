// Who may see what. The table of requests is private to this module, so queries and mutations can
// only read it through the functions here. That covers its keys, counts and index as well as its
// rows.
part of state

// ## A customer

// Returns none if the request is someone else's.
fn own(user: User, stored: Private<Request>) -> Request? {
  claim if result is not none { stored.owner == user.id }

  stored.read(private_rows.read_as(user.id))
}

// The user's requests with their numbers, newest first.
pub fn State.own_requests(self, user: User) -> List<(Int, Request)> {
  claim every (number, request) in result { @request_of(user.id, number) == request }
  claim every number: Int {
    if @request_of(user.id, number) is not none {
      any row in result { row.0 == number }
    }
  }

  newest_first = @rows_under(user.id).reversed()
  newest_first.filter_map(((key, stored)) => own(user, stored).map(request => (key.1, request)))
}

// These claims leave only one possible answer, which other customers' rows play no part in.
fn State.rows_under(self, customer_id: Str) -> List<(Key, Private<Request>)> {
  claim every i in 1..result.size { result[i - 1].0 < result[i].0 }
  claim every (key, stored) in result {
    key.0 == customer_id and identical(@requests.row(key), some(stored))
  }

  claim every key: Key {
    if key.0 == customer_id and @requests.row(key) is some(stored) {
      any row in result { identical(row, (key, stored)) }
    }
  }

  @requests.all().under(customer_id).to_list()
}

// Whether two States have the same requests for this customer, whatever they have for any other.
pub spec fn State.agrees_with(self, other: State, customer_id: Str) -> Bool {
  every key: Key {
    if key.0 == customer_id { identical(@requests.row(key), other.requests.row(key)) }
  }
}

pub proof fn own_requests_ignore_others(one: State, other: State, user: User) {
  require one.agrees_with(other, user.id)
  claim identical(one.own_requests(user), other.own_requests(user))

  same_members_sorted(one.rows_under(user.id), other.rows_under(user.id), (a, b) => a.0 < b.0)
}

// A number only ever names one of the user's own requests, so there's no way to ask about
// another's.
pub fn State.own_request(self, user: User, number: Int) -> Request {
  found = if @requests.get((user.id, number)) is some(stored) { own(user, stored) } else { none }
  found else fail calls.not_found("You have no request with that number.")
}

pub fn State.add_own_request(edit self, tx: saved_state.Tx, number: Int, take request: Request) {
  @requests.insert((tx.user_id, number), Private(tx.user_id, request))
}

// This tells its caller nothing, and the rules say who may change what.
pub fn State.replace_request(edit self, key: Key, take request: Request) {
  claim @differs_only_at(old self, key)
  claim @requests.row(key) is some(saved) and saved.owner == key.0 and peek(saved) == old request

  @requests.put(key, Private(key.0, request))
}

// ## The engineer

fn anyones(staff: Staff, stored: Private<Request>) -> Request {
  claim if succeeds { is_engineer(staff) }

  if staff.role < Role.engineer.rank() { fail calls.forbidden("Only the engineer can see that.") }
  stored.read(private_rows.read_as(stored.owner)) else panic("an owner can read their own row")
}

pub fn State.request(self, staff: Staff, key: Key) -> Request {
  claim succeeds == (is_engineer(staff) and @requests.row(key) is not none)
  claim if succeeds {
    @requests.row(key) is some(row) and row.owner == key.0 and peek(row) == result
  }

  stored = @requests.get(key) else fail calls.not_found("That request doesn't exist.")
  if stored.owner != key.0 { panic("a request is saved under its customer's id") }
  anyones(staff, stored)
}

// Every customer's requests that have this status.
pub fn State.requests_with(self, staff: Staff, status: Status) -> List<(Key, Request)> {
  claim if is_engineer(staff) { succeeds }
  claim if succeeds {
    every (key, request) in result { @request_at(key) == request and request.status == status }
  }

  claim if succeeds {
    every key: Key {
      if @request_at(key)?.status == some(status) {
        any row in result { row.0 == key }
      }
    }
  }

  rows = @requests.all_with_key(it => it.status, status.name).to_list()
  prove every key: Key {
    if @request_at(key)?.status == some(status) { rows.map(row => row.0).has(key) }
  }

  prove every key: Key {
    if @request_at(key)?.status == some(status) {
      any row in rows { row.0 == key }
    }
  }

  found = rows.map(((key, stored)) => (key, anyones(staff, stored)))
  prove every i in 0..rows.size { found[i].0 == rows[i].0 }
  found
}

pub fn State.count_waiting(self, staff: Staff, customer_id: Str) -> Int {
  @rows_under(customer_id).count(((_, stored)) => anyones(staff, stored).status is :waiting)
}

// The email address in a customer's requests, if they have any.
pub fn State.email_of(self, staff: Staff, customer_id: Str) -> Text? {
  anyones(staff, try @requests.get((customer_id, 1))).email
}

// Finds a request that's approved for another customer and overlaps this block, with its holder's
// id.
pub fn State.clash(self, staff: Staff, customer_id: Str, block: Block) -> (Text, Request)? {
  claim if is_engineer(staff) { succeeds }
  claim if succeeds { (result is none) == @has_room_for(customer_id, block) }

  for key in @approved_near(block).sorted() {
    stored = @requests.get(key) else continue
    held = anyones(staff, stored)
    if stored.owner != customer_id and held.status is :approved and held.block.overlaps(block) {
      return (stored.owner, held)
    }
  }

  none
}

// Something of another customer's that's in a note.
pub type Secret = block(Block) | email(customer_id: Text, email: Text)

// Finds the other customers' blocks and email addresses that this customer can't be told in a note
// about `block`.
pub fn State.secrets_in(
  self,
  staff: Staff,
  accounts: Members,
  customer_id: Str,
  block: Block,
  note: Wording,
) -> List<Secret> {
  claim if is_engineer(staff) { succeeds }
  claim if succeeds {
    result.is_empty() == @keeps_secrets(accounts, customer_id, block, note)
  }

  var found = List<Secret>()
  keys = @open_keys()
  for at, key in keys {
    invariant found.is_empty() == (every i in 0..at {
      if @requests.row(keys[i]) is some(earlier) and earlier.owner != customer_id {
        not gives_away(note, earlier, block, accounts)
      }
    })

    stored = @requests.get(key) else continue
    if stored.owner == customer_id { continue }
    theirs = anyones(staff, stored)
    if theirs.status is :approved and theirs.block != block and note.has_block(theirs.block) {
      found.push_unique(:block(theirs.block))
    }

    if theirs.status.is_open()
        and secret_email(note, accounts, stored.owner, theirs.email) is some(secret) {
      found.push_unique(secret)
    }
  }

  found
}

// This customer's email address, if the note has it. An engineer's is no secret.
pub fn secret_email(note: Wording, accounts: Members, customer_id: Str, email: Str) -> Secret? {
  if is_engineer_account(accounts, customer_id) or not note.has_email(email) { return none }
  :email(customer_id, email)
}

// Adds an approved route after the holder's other requests, and returns its number.
pub fn State.enter(
  edit self,
  _: Staff,
  tx: saved_state.Tx,
  id: Str,
  email: Str,
  block: Block,
) -> Int {
  claim @has_granted_only(old self, tx.members, (id, result), block)
  claim (old self).request_at((id, result)) is none and @request_at((id, result))?.email == email

  if not may_hold(tx.members, id, email) { panic("a holder is found by their own email address") }

  // allow(slow-guard): The note that it checks is empty.
  request = Request {
    block,
    reason: entered_reason,
    email,
    sent_at: tx.now,
    status: :approved,
    status_since: tx.now,
    is_entered: true,
  }

  number = @requests.count_under(id) + 1
  @requests.insert((id, number), Private(id, request))
  number
}

pub fn State.add_sample(edit self, _: Staff, key: Key, take request: Request) {
  @requests.insert(key, Private(key.0, request))
}

pub fn State.remove_samples(edit self, _: Staff, tx: saved_state.Tx) {
  for key in @requests.all().keys() {
    invariant every other: Key {
      @requests.row(other) is none or @requests.row(other) == (old self).requests.row(other)
    }

    if is_sample(key.0) and tx.members.get(key.0) is none { @requests.remove(key) }
  }
}
