// The engineer's decisions. A request never changes once it's sent, and never returns to an earlier
// status, so its customer and number are enough to say what she saw.
import calls
import server/backend { Staff, Tx }
import server/members { Members }
import ../share/statuses { Status }
import ./account
import ./decision_mail
import ./mentions { Wording }
import ./notes { check_note }
import ./roles { is_engineer }
import ./state { Key, Request, State, is_disabled }

pub type Note = Text
  where not it.is_blank() and it.char_count() <= 500, "Write a note of up to 500 characters."

// The rules would all hold if every decision were refused or dropped. So each of these claims
// exactly when it succeeds, and what it has saved then.
export mutation approve(staff: Staff, edit db: State, edit tx: Tx, customer_id: Text, number: Int) {
  spec chosen = (customer_id, number)
  claim succeeds == (is_engineer(staff) and (old db).can_approve((old tx).members, chosen))
  claim if succeeds { db.has_changed_status_only(old db, chosen, :approved) }
  claim if succeeds { db.request_of(customer_id, number) is not none }
  claim if succeeds { has_told_only(db, chosen) }
  claim if fails { identical(db, old db) and identical(tx, old tx) }

  key: Key = (customer_id, number)
  request = request_to_approve(db, staff, tx.members, key)
  record(edit db, edit tx, key, Request { ..request, status: :approved, status_since: tx.now })
}

export mutation decline(
  staff: Staff,
  edit db: State,
  edit tx: Tx,
  customer_id: Text,
  number: Int,
  note: Note,
) {
  spec chosen = (customer_id, number)
  claim succeeds
    == (is_engineer(staff) and can_explain(old db, (old tx).members, chosen, :waiting, note))
  claim if succeeds { db.has_changed_status_only(old db, chosen, :declined) }
  claim if succeeds { db.request_at(chosen)?.note == note }
  claim if succeeds { has_told_only(db, chosen) }
  claim if fails { identical(db, old db) and identical(tx, old tx) }

  key: Key = (customer_id, number)
  request = request_to_decide(db, staff, key, :waiting)
  check_note(db, staff, tx.members, key.0, request.block, note)
  record(edit db, edit tx, key, Request {
    ..request,
    status: :declined,
    status_since: tx.now,
    note,
  })
}

export mutation revoke(
  staff: Staff,
  edit db: State,
  edit tx: Tx,
  customer_id: Text,
  number: Int,
  note: Note,
) {
  spec chosen = (customer_id, number)
  claim succeeds
    == (is_engineer(staff) and can_explain(old db, (old tx).members, chosen, :approved, note))
  claim if succeeds { db.has_changed_status_only(old db, chosen, :revoked) }
  claim if succeeds { db.request_at(chosen)?.note == note }
  claim if succeeds { has_told_only(db, chosen) }
  claim if fails { identical(db, old db) and identical(tx, old tx) }

  key: Key = (customer_id, number)
  request = request_to_decide(db, staff, key, :approved)
  check_note(db, staff, tx.members, key.0, request.block, note)
  record(edit db, edit tx, key, Request { ..request, status: :revoked, status_since: tx.now, note })
}

// Whether the request has this status, and the note gives its customer nobody else's secret.
spec fn can_explain(db: State, accounts: Members, key: Key, status: Status, note: Str) -> Bool {
  db.request_at(key) is some(request)
    and request.status == status
    and db.keeps_secrets(accounts, key.0, request.block, Wording(note))
}

// Whether one mail was asked for, about this request as it's now saved.
spec fn has_told_only(db: State, key: Key) -> Bool {
  decision_mail.queue.calls.size == 1
    and (every decision_mail.queue(_, customer_id, told) returned _ {
      customer_id == key.0 and db.request_at(key) == told
    })
}

// Her screen may be out of date, so this refuses a request that doesn't have the expected status.
pub fn request_to_decide(db: State, staff: Staff, key: Key, expected: Status) -> Request {
  request = db.request(staff, key)
  if request.status == expected { return request }

  message: Text = match request.status {
    :waiting => "{request.block.text()} hasn't been approved."
    else => "The request for {request.block.text()} has already been {request.status.name}."
  }

  fail calls.invalid(message)
}

// This runs in the same transaction as the approval, so no other change can come between them.
fn request_to_approve(db: State, staff: Staff, accounts: Members, key: Key) -> Request {
  claim if is_engineer(staff) { succeeds == db.can_approve(accounts, key) }

  request = request_to_decide(db, staff, key, :waiting)
  if is_disabled(accounts, key.0) {
    fail calls.invalid(
      "{request.block.text()} wasn't approved, because the account of {label_of(db, key.0, request)} is disabled. Nothing has changed."
    )
  }

  (holder_id, held) = db.clash(staff, key.0, request.block) else return request
  fail calls.invalid(
    "{request.block.text()} wasn't approved, because it overlaps {held.block.text()}, which is approved for {label_of(db, holder_id, held)}. Nothing has changed."
  )
}

pub fn label_of(db: State, id: Str, theirs: Request) -> Text {
  account.customer(db, id, theirs.email).label()
}

fn record(edit db: State, edit tx: Tx, key: Key, decided: Request) {
  db.replace_request(key, decided)
  decision_mail.queue(edit tx, key.0, decided)
}
