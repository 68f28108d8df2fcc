// Finds the holder of an email address, and gives them a block. A list and a move both do that.
import server/backend { Staff, Tx }
import server/members { Member, Members }
import ../share/blocks { Block }
import ../share/customers { Customer }
import ./account
import ./decisions
import ./email_addresses { account_for }
import ./roles { is_engineer }
import ./state { Key, Request, State, UserName, holder_id, is_disabled }

// The name and the email address are the customer's own, whatever the engineer has just typed.
pub data Holder { id: Text, name: UserName, email: Text, is_disabled: Bool }

pub fn Holder.shown(self) -> Customer { account.shown_customer(@id, @name, @email) }

// What the engineer calls a holder, and how she spells their address.
pub data Naming { name: UserName, email: Text }

// A holder keeps the first name and spelling that they were given, so `if_new` is only for someone
// who has none saved.
pub fn find_holder(
  db: State,
  staff: Staff,
  accounts: Members,
  email: Str,
  if_new: Naming,
) -> Holder {
  claim if is_engineer(staff) { succeeds }
  claim if succeeds {
    result.id == holder_id(accounts, email)
      and result.is_disabled
        == (account_for(accounts, email)?.disabled == true or is_disabled(accounts, result.id))
  }

  (id, member) = (holder_id(accounts, email), account_for(accounts, email))
  Holder {
    id,
    name: saved_name(db, id, member) else if_new.name,
    email: saved_spelling(db, staff, id, member) else if_new.email,
    // An invitee's id isn't their account's.
    is_disabled: is_disabled(accounts, id) or member?.disabled == true,
  }
}

// The name of their account or of their earlier routes, or else the one in their invitation.
fn saved_name(db: State, id: Str, member: Member?) -> UserName? {
  if db.names.get(id) is some(name) { return name }
  invitee = try member
  db.names.get(invitee.id)
}

// The spelling in their earlier requests or routes, or else in their account or invitation.
fn saved_spelling(db: State, staff: Staff, id: Str, member: Member?) -> Text? {
  if db.email_of(staff, id) is some(email) { return email }
  member?.name
}

// The number of the holder's request for that very block, if it's among these.
pub fn number_in(requests: [(Key, Request)], holder: Holder, block: Block) -> Int? {
  found =
    try requests.first_where(((key, request)) => request.block == block and key.0 == holder.id)
  found.0.1
}

// Approves the holder's request with the number `waiting`, or enters a route if they have none for
// this block. Returns the number of the request that now gives it to them.
pub fn give_block(
  staff: Staff,
  edit db: State,
  edit tx: Tx,
  holder: Holder,
  block: Block,
  waiting: Int?,
) -> Int {
  proved require is_ready(db, holder, block, waiting) and not is_disabled(tx.members, holder.id)
  claim if is_engineer(staff) and (old db).is_filed_by_owner() { succeeds }
  claim is_same_call(tx, old tx)
  claim if succeeds {
    db.has_granted_only(old db, tx.members, (holder.id, result), block)
  }

  claim if succeeds {
    if waiting is some(number) {
      result == number
    } else {
      (old db).request_at((holder.id, result)) is none
        and db.request_at((holder.id, result))?.email == holder.email
    }
  }

  if waiting is some(number) {
    decisions.approve(staff, edit db, edit tx, holder.id, number)
    return number
  }

  if not db.names.has(holder.id) { db.names.put(holder.id, holder.name) }
  db.enter(staff, tx, holder.id, holder.email, block)
}

// ## For the proofs

// Whether the holder can be given this block, by approving that request if there is one.
pub spec fn is_ready(db: State, holder: Holder, block: Block, waiting: Int?) -> Bool {
  db.has_room_for(holder.id, block)
    and not db.has_block(holder.id, block, :approved)
    and if waiting is some(number) {
      db.request_at((holder.id, number)) is some(request)
        and request.block == block
        and request.status is :waiting
    }
}

pub spec fn is_same_call(one: Tx, other: Tx) -> Bool {
  identical(one.members, other.members) and one.user_id == other.user_id and one.role == other.role
}
