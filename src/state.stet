// What the server saves, and the rules that it follows. Rows are held in memory, and each change is
// synced to a log on disk before the reply is sent.
import server/members
import server/private_rows { Private }
import server/saved_state
import server/store
import ../share/blocks { Block }
import ../share/statuses { Status }
import ./roles { Role }

// A form shows the message that follows each `where`.
pub type UserName = Text
  where not it.is_blank() and it.char_count() <= 100, "Enter a name of up to 100 characters."

pub type Reason = Text
  where not it.is_blank() and it.char_count() <= 500, "Give a reason of up to 500 characters."

pub data Request {
  block: Block,
  reason: Reason,
  // Anyone can give any name when they join, so the engineer goes by this confirmed address.
  email: Text,
  sent_at: Moment,
  status: Status = :waiting,
  status_since: Moment,
  note: Text = "",  // from the engineer to the customer
} where status.needs_note() != note.is_blank()

// The customer's id and the request's number.
pub type Key = (Text, Int)

pub data RequestIndexes { status: store.Index<Text> }

pub RequestIndexes is store.Indexes<Key, Private<Request>> {
  fn add_keys(edit self, _key: Key, stored: Private<Request>) {
    status = stored.read_for_index(@status).status
    @status.add(status.name)
  }
}

pub type State {
  pub names: store.Table<Text, UserName> = store.Table(),  // by account id

  // Only access.stet and the rules below can look inside a request.
  pub requests: store.Table<Key, Private<Request>, store.InMemory, RequestIndexes> = store.Table(),
}

pub State is store.Tables

pub const database = saved_state.Database<State>.new()

// Users sign in with an email address that they've shown is theirs. Their session is in a cookie.
pub const store_options: saved_state.Options = saved_state.Options {
  members: members.Options {
    token_transport: :cookie,
    names: :confirmed_emails,
    // So that an engineer who leaves can be removed by another.
    top_role: Role.engineer.rank(),
  },
}

pub State is saved_state.Stored {
  keeps_members = true
  keeps_jobs = true
  staff_role = Role.engineer.rank()  // The lowest rank for an export that takes `Staff`.

  // This runs after every change, whichever mutation, job or sign-up made it. If a rule is broken,
  // nothing is saved.
  fn rules(before: State, after: State, edit tx: saved_state.Tx) {
    // A new table won't compile until it's listed here. Give it a rule, or write `name: _`.
    State { names, requests } = after

    only_own_name = names.all_changes(before.names, (member_id, _, _) => member_id == tx.user_id)
    tx.guard_rule(
      "only the engineer can set someone else's name",
      only_own_name or tx.role >= Role.engineer.rank(),
    )

    in_own_name = requests.all_changes(before.requests, (key, old_row, new_row) => {
      old_row is not none or (key.0 == tx.user_id and new_row?.owner == tx.user_id)
    })

    tx.guard_rule("nobody sends a request in another customer's name", in_own_name)

    is_as_sent = requests.all_changes(before.requests, (_, old_row, new_row) => {
      previous = old_row else return true
      new_row is some(current) and is_same_request(previous, current)
    })

    tx.guard_rule("a request is never changed or removed once it's sent", is_as_sent)

    is_allowed_step = requests.all_changes(before.requests, (_, old_row, new_row) => {
      current = new_row else return true
      may_move(
        old_row.map(previous => peek(previous).status),
        peek(current).status,
        is_owner: current.owner == tx.user_id,
        is_engineer: tx.role >= Role.engineer.rank(),
      )
    })

    tx.guard_rule("a status only moves on, and only by the right person", is_allowed_step)
  }

  // A new release also tests this on all the rows that it starts with.
  fn invariants(before: State, after: State, edit checks: saved_state.Checks) {
    is_exclusive = after.requests.all_changes(before.requests, (_, _, new_row) => {
      stored = new_row else return true
      peek(stored).status is not :approved or after.is_free_for(stored.owner, peek(stored).block)
    })

    checks.guard_rule("no address is approved for two different customers", is_exclusive)
  }
}

// Whether none of a block's addresses is approved for anyone but this customer.
fn State.is_free_for(self, customer_id: Str, block: Block) -> Bool {
  approved = @requests.all_with_key(it => it.status, Status.approved.name).values()
  approved.all(held => held.owner == customer_id or not peek(held).block.overlaps(block))
}

// `from` is none for a request that's being sent.
table may_move(from: Status?, to: Status, is_owner: Bool, is_engineer: Bool) -> Bool {
  none            | :waiting               | _    | _    => true
  some(:waiting)  | :withdrawn             | true | _    => true
  some(:waiting)  | :approved or :declined | _    | true => true
  some(:approved) | :revoked               | _    | true => true
  _               | _                      | _    | _    => false
}

fn is_same_request(previous: Private<Request>, current: Private<Request>) -> Bool {
  Request { status, status_since, note, .. } = peek(current)
  previous.owner == current.owner
    and peek(current) == Request { ..peek(previous), status, status_since, note }
}

// The rules have to read every customer's requests. A claim in main.stet keeps this from other
// code.
fn peek(stored: Private<Request>) -> Request {
  stored.read(private_rows.read_as(stored.owner)) else panic("an owner can read their own row")
}
