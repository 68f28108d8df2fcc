// What it means for a note to give another customer away. rules.stet holds every change to this.
part of state

// Whether this customer can be told `note` about their request for `block`.
pub spec fn State.keeps_secrets(
  self,
  accounts: Members,
  customer_id: Str,
  block: Block,
  note: Wording,
) -> Bool {
  every key: Key {
    if @requests.row(key) is some(held) and held.owner != customer_id {
      not gives_away(note, held, block, accounts)
    }
  }
}

fn State.is_discreet(
  self,
  accounts: Members,
  customer_id: Str,
  block: Block,
  note: Wording,
) -> Bool {
  claim result == @keeps_secrets(accounts, customer_id, block, note)

  for key in @open_keys() {
    held = @requests.get(key) else continue
    if held.owner != customer_id and gives_away(note, held, block, accounts) { return false }
  }

  true
}

// The keys of the requests that are approved or waiting.
fn State.open_keys(self) -> List<Key> {
  claim every key: Key {
    if @request_at(key)?.status is some(:approved) | some(:waiting) { result.has(key) }
  }

  @requests.all_with_key(it => it.status, Status.approved.name).keys()
    + @requests.all_with_key(it => it.status, Status.waiting.name).keys()
}

// The customer already knows the block that's being decided, so a note may name that.
fn gives_away(note: Wording, held: Private<Request>, decided: Block, accounts: Members) -> Bool {
  Request { block, email, status, .. } = peek(held)
  (status is :approved and block != decided and note.has_block(block))
    or (status is :waiting | :approved
      and not is_engineer_account(accounts, held.owner)
      and note.has_email(email))
}

pub fn is_engineer_account(accounts: Members, id: Str) -> Bool {
  accounts.get(id) is some(account) and account.role >= Role.engineer.rank()
}
