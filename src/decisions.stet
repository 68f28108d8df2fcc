// The engineer's decisions. A request never changes once it's sent, and never returns to an earlier
// status, so its customer and number are enough to say what she saw.
import calls
import server/backend { Staff, Tx }
import server/private_rows { Private }
import ../share/statuses { Status }
import ./access
import ./account
import ./decision_mail
import ./roles { Role }
import ./state { Key, Request, State }

pub type Note = Text
  where not it.is_blank() and it.char_count() <= 500, "Write a note of up to 500 characters."

export mutation approve(staff: Staff, edit db: State, edit tx: Tx, customer_id: Text, number: Int) {
  key: Key = (customer_id, number)
  request = request_to_approve(db, staff, key)
  record(edit db, edit tx, key, Request { ..request, status: :approved, status_since: tx.now })
}

export mutation decline(
  staff: Staff,
  edit db: State,
  edit tx: Tx,
  customer_id: Text,
  number: Int,
  note: Note,
) {
  key: Key = (customer_id, number)
  request = request_to_decide(db, staff, key, :waiting)
  record(edit db, edit tx, key, Request {
    ..request,
    status: :declined,
    status_since: tx.now,
    note,
  })
}

export mutation revoke(
  staff: Staff,
  edit db: State,
  edit tx: Tx,
  customer_id: Text,
  number: Int,
  note: Note,
) {
  key: Key = (customer_id, number)
  request = request_to_decide(db, staff, key, :approved)
  record(edit db, edit tx, key, Request { ..request, status: :revoked, status_since: tx.now, note })
}

// Her screen may be out of date, so this refuses a request that doesn't have the expected status.
fn request_to_decide(db: State, staff: Staff, key: Key, expected: Status) -> Request {
  request = access.request(db, staff, key)
  if request.status == expected { return request }

  message: Text = match request.status {
    :waiting => "{request.block.text()} hasn't been approved."
    else => "The request for {request.block.text()} has already been {request.status.name}."
  }

  fail calls.invalid(message)
}

// This runs in the same transaction as the approval, so no other can come between them.
fn request_to_approve(db: State, staff: Staff, key: Key) -> Request {
  // The rules would all hold if every approval were refused, so this claims exactly when one is.
  claim if staff.role >= Role.engineer.rank() { succeeds == db.can_approve(key) }

  request = request_to_decide(db, staff, key, :waiting)
  (holder_id, held) = access.clash(db, staff, key.0, request.block) else return request
  holder = account.name_of(db, holder_id)
  fail calls.invalid(
    "{request.block.text()} wasn't approved, because it overlaps {held.text()}, which is approved for {holder}. Nothing has changed."
  )
}

fn record(edit db: State, edit tx: Tx, key: Key, decided: Request) {
  db.requests.put(key, Private(key.0, decided))
  decision_mail.queue(edit tx, key.0, decided)
}
