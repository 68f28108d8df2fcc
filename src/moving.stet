// Lets the engineer move a route to another holder, so that its block never belongs to nobody.
import calls
import server/backend { Staff, Tx }
import server/members { Members }
import ../share/blocks { Block }
import ../share/customers { Customer }
import ./decision_mail
import ./decisions { Note, label_of }
import ./email_addresses { read_email }
import ./giving { Holder, Naming, find_holder, give_block, number_in }
import ./mentions { Wording }
import ./notes { check_note }
import ./roles { is_engineer }
import ./route_list { read_name }
import ./state { Key, Request, State, holder_id, is_engineer_account }

// Revokes the route, and gives its block to the holder of `email`, who is returned. Everything is
// checked first, in the same change.
export mutation move(
  staff: Staff,
  edit db: State,
  edit tx: Tx,
  customer_id: Text,
  number: Int,
  email: Text,
  name: Text,
  note: Note,
) -> Customer {
  spec chosen = (customer_id, number)

  // The route is revoked with her note, its block is approved for the holder of that email address,
  // and no other request has changed.
  claim if succeeds {
    read_email(email) returns address and result.id == holder_id(tx.members, address)
  }

  claim if succeeds { is_engineer(staff) and result.id != customer_id }
  claim if succeeds { db.request_at(chosen)?.note == note }
  claim if succeeds {
    any given: Int {
      db.has_moved_route_only(old db, tx.members, chosen, (result.id, given))
    }
  }

  // Mail is asked for about the revocation, and about the approval only if a request was waiting.
  claim if succeeds {
    db.request_at(chosen) is some(revoked)
      and decision_mail.queue.calls.size
        == if (old db).has_block(result.id, revoked.block, :waiting) { 2 } else { 1 }
  }

  // Her note doesn't give the new holder away either, and no address has two holders.
  claim if succeeds {
    db.request_of(customer_id, number) is some(revoked)
      and db.keeps_secrets(tx.members, customer_id, revoked.block, Wording(note))
  }

  claim if succeeds { db.has_room_for_changes(old db) }
  claim if succeeds and (old db).gives_no_address_twice() { db.gives_no_address_twice() }

  // The harm that moving is there to prevent: a block that was in use belongs to nobody.
  claim every key: Key {
    if succeeds and (old db).request_at(key) is some(held) and held.status is :approved {
      db.has_block(key.0, held.block, :approved) or db.has_block(result.id, held.block, :approved)
    }
  }

  // It's refused just when it has to be, and before anything is changed or any mail is queued.
  claim if is_engineer(staff) and (old db).is_filed_by_owner() {
    succeeds
      == (read_email(email) returns address
        and read_name(name) returns given_name
        and find_holder(old db, staff, (old tx).members, address, Naming {
          name: given_name,
          email: address,
        }) returns named
        and can_move(old db, (old tx).members, chosen, named, note))
  }

  claim if fails and (old db).is_filed_by_owner() {
    identical(db, old db) and identical(tx, old tx)
  }

  key: Key = (customer_id, number)
  block = route_to_move(db, staff, key).block
  typed = Naming { email: read_email(email), name: read_name(name) }
  holder = find_holder(db, staff, tx.members, typed.email, if_new: typed)
  check_holder(customer_id, block, holder)
  check_room(db, staff, key, block)
  check_note(db, staff, tx.members, customer_id, block, note, new_holders: [holder])

  waiting = waiting_request(db, staff, holder, block)
  decisions.revoke(staff, edit db, edit tx, customer_id, number, note)
  given = give_block(staff, edit db, edit tx, holder, block, waiting)
  prove db.has_granted(old db, tx.members, (holder.id, given))
  prove db.has_no_other_approval((holder.id, given), block)
  prove db.has_moved_route_only(old db, tx.members, key, (holder.id, given))
  proof state.room_keeps_customers_apart(old db, db)
  holder.shown()
}

fn route_to_move(db: State, staff: Staff, key: Key) -> Request {
  decisions.request_to_decide(db, staff, key, :approved) catch refusal {
    if refusal.kind is not :not_found { fail refusal }

    // A route gets another key when it's handed over to an account.
    fail calls.invalid(
      "That route is no longer listed under this holder, who may have just joined. Look for it in the table again."
    )
  }
}

fn check_holder(present_id: Str, block: Block, holder: Holder) {
  if holder.id == present_id {
    fail calls.invalid("{holder.shown().label()} already has {block.text()}.", field: "email")
  }

  if holder.is_disabled {
    fail calls.invalid("The account of {holder.shown().label()} is disabled.", field: "email")
  }
}

// The present holder may have another route inside this one or around it, which would stay theirs.
fn check_room(db: State, staff: Staff, key: Key, block: Block) {
  claim if is_engineer(staff) { succeeds == overlaps_no_other(db, key, block) }

  for (other, held) in db.requests_with(staff, :approved) {
    if other != key and held.block.overlaps(block) {
      fail calls.invalid(
        "{block.text()} wasn't moved, because it overlaps {held.block.text()}, which would stay approved for {label_of(db, other.0, held)}. Nothing has changed."
      )
    }
  }
}

// The number of the request that the holder has waiting for that very block.
fn waiting_request(db: State, staff: Staff, holder: Holder, block: Block) -> Int? {
  claim if is_engineer(staff) { succeeds }
  claim if succeeds {
    if result is some(number) {
      db.request_at((holder.id, number)) is some(request)
        and request.block == block
        and request.status is :waiting
    } else {
      not db.has_block(holder.id, block, :waiting)
    }
  }

  number_in(db.requests_with(staff, :waiting), holder, block)
}

// ## For the proofs

spec fn can_move(db: State, accounts: Members, key: Key, holder: Holder, note: Str) -> Bool {
  db.request_at(key) is some(route)
    and route.status is :approved
    and holder.id != key.0
    and not holder.is_disabled
    and overlaps_no_other(db, key, route.block)
    and db.keeps_secrets(accounts, key.0, route.block, Wording(note))
    and (is_engineer_account(accounts, holder.id) or not Wording(note).has_email(holder.email))
}

spec fn overlaps_no_other(db: State, key: Key, block: Block) -> Bool {
  every other: Key {
    if other != key and db.request_at(other) is some(held) and held.status is :approved {
      not held.block.overlaps(block)
    }
  }
}
