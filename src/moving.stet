// Lets the engineer move a route to another holder, so that its block never belongs to nobody.
import calls
import server/backend { Staff, Tx }
import server/members { Members }
import ../share/blocks { Block }
import ../share/customers { Customer, marked }
import ./decisions { Note, label_of }
import ./entering
import ./list_plan { Holder, Outcome, holder_named, number_in }
import ./mentions { Wording }
import ./route_list { read_email, read_name }
import ./state { Key, Request, State, is_engineer_account }

// Revokes the route, and gives its block to the holder of `email`, who is returned. Everything is
// checked first, in the same change.
export mutation move(
  staff: Staff,
  edit db: State,
  edit tx: Tx,
  customer_id: Text,
  number: Int,
  email: Text,
  name: Text,
  note: Note,
) -> Customer {
  key: Key = (customer_id, number)
  block = route_to_move(db, staff, key).block
  holder = holder_named(db, staff, tx.members, read_email(email), read_name(name))
  check_holder(customer_id, block, holder)
  check_room(db, staff, key, block)
  check_note(db, staff, tx.members, customer_id, block, holder, note)

  decisions.revoke(staff, edit db, edit tx, customer_id, number, note)
  _ = entering.give_block(
    staff,
    edit db,
    edit tx,
    holder,
    block,
    outcome_for(db, staff, holder, block),
  )
  holder.shown()
}

fn route_to_move(db: State, staff: Staff, key: Key) -> Request {
  decisions.request_to_decide(db, staff, key, :approved) catch refusal {
    if refusal.kind is not :not_found { fail refusal }

    // A route gets another key when it passes to an account.
    fail calls.invalid(
      "That route is no longer listed under this holder, who may have just joined. Look for it in the table again."
    )
  }
}

fn check_holder(present_id: Str, block: Block, holder: Holder) {
  if holder.id == present_id {
    fail calls.invalid("{holder.shown().label()} already has {block.text()}.", field: "email")
  }

  if holder.is_disabled {
    fail calls.invalid("The account of {holder.shown().label()} is disabled.", field: "email")
  }
}

// The present holder may have another route inside this one or around it, which would stay theirs.
fn check_room(db: State, staff: Staff, key: Key, block: Block) {
  for (other, held) in db.requests_with(staff, :approved) {
    if other != key and held.block.overlaps(block) {
      fail calls.invalid(
        "{block.text()} wasn't moved, because it overlaps {held.block.text()}, which would stay approved for {label_of(db, other.0, held)}. Nothing has changed."
      )
    }
  }
}

// The move makes the new holder another customer, even if they have no request yet.
fn check_note(
  db: State,
  staff: Staff,
  accounts: Members,
  present_id: Str,
  block: Block,
  holder: Holder,
  note: Str,
) {
  wording = Wording(note)
  var found = db.secrets_in(staff, accounts, present_id, block, wording)
  if not is_engineer_account(accounts, holder.id) and wording.has_email(holder.email) {
    shown = holder.shown()
    found.push_unique(marked(shown.email, shown.is_unjoined))
  }

  decisions.refuse_any_secrets(found)
}

fn outcome_for(db: State, staff: Staff, holder: Holder, block: Block) -> Outcome {
  waiting = number_in(db.requests_with(staff, :waiting), holder, block)
  if waiting is some(number) { :approves(number) } else { :new(was_revoked: false) }
}
