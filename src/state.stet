// What the server saves. Rows are held in memory, and each change is synced to a log on disk before
// the reply is sent.
part access
part changes
part handing_over
part holders
part misfiled_routes
part overlaps
part rules
part secrets

import calls
import server/backend { Staff, User }
import server/members { Members }
import server/private_rows { Private }
import server/rules
import server/saved_state
import server/store
import ../share/blocks { Address, Block, around }
import ../share/customers { shown_email }
import ../share/statuses { Status }
import ./email_addresses { account_for, mailbox_key }
import ./mentions { Wording }
import ./roles { Role, is_engineer }

// A form shows the message that follows each `where`.
pub type UserName = Text
  where not it.is_blank() and it.char_count() <= 100, "Enter a name of up to 100 characters."

pub type Reason = Text
  where not it.is_blank() and it.char_count() <= 500, "Give a reason of up to 500 characters."

pub data Request {
  block: Block,
  reason: Reason,
  // Anyone can give any name when they join, so the engineer goes by this address. It's confirmed,
  // unless its holder hasn't joined.
  email: Text,
  sent_at: Moment,
  status: Status = :waiting,
  status_since: Moment,
  note: Text = "",           // from the engineer to the customer
  is_entered: Bool = false,  // The engineer brought it in from a list, and nobody asked for it.
} where status.needs_note() != note.is_blank()

pub const entered_reason = "Entered by our engineer"

// The customer's id and the request's number.
pub type Key = (Text, Int)

// The sample customers' ids begin like this. Accounts' ids don't, but the rules don't rely on that.
pub const sample_prefix = "sample-"

pub fn is_sample(customer_id: Str) -> Bool { customer_id.starts_with(sample_prefix) }

// A sample customer has no account, and so is never disabled.
pub fn is_disabled(accounts: Members, customer_id: Str) -> Bool {
  accounts.get(customer_id) is some(account) and account.disabled
}

pub data RequestIndexes {
  status: store.Index<Text>,
  approved: store.Index<Int>,  // by the block's first address
}

pub RequestIndexes is store.Indexes<Key, Private<Request>> {
  fn add_keys(edit self, _key: Key, stored: Private<Request>) {
    Request { status, block, .. } = stored.read_for_index(@status)
    @status.add(status.name)
    if status is :approved { @approved.add(block.first) }
  }
}

pub type State {
  pub names: store.Table<Text, UserName> = store.Table(),  // by account id

  // This isn't `pub`, since even a key or a count would tell one customer of another's requests.
  // Other modules go through access.stet.
  requests: store.Table<Key, Private<Request>, store.InMemory, RequestIndexes> = store.Table(),
}

pub State is store.Tables

pub const database = saved_state.Database<State>.new()

// Users sign in with an email address that they've shown is theirs. Their session is in a cookie.
pub const store_options: saved_state.Options = saved_state.Options {
  members: members.Options {
    token_transport: :cookie,
    names: :confirmed_emails,
    // So that an engineer who leaves can be removed by another.
    top_role: Role.engineer.rank(),
  },
}
