// A customer's own requests. Nothing here looks at anyone else's, so no reply or refusal can reveal
// another customer's blocks.
import calls
import server/backend { Tx, User }
import ../share/blocks { Block }
import ../share/statuses { Status }
import ./state { Request, State }

pub type Reason = state.Reason

pub data OwnRequest {
  key number: Int,
  block: Block,
  reason: Text,
  status: Status,
  status_since: Moment,
  note: Text,
}

// Anyone can join, so these keep one account from burying the engineer or filling the server.
const max_waiting = 50
const max_per_day = 200

export query mine(user: User, db: State) -> List<OwnRequest> {
  // The privacy proof would hold of a list that left requests out, or had them wrong.
  claim succeeds and every listed in result {
    db.request_of(user.id, listed.number) is some(saved) and shows(listed, saved)
  }

  claim succeeds and every number: Int {
    if db.request_of(user.id, number) is not none {
      any listed in result { listed.number == number }
    }
  }

  db.own_requests(user).map(((number, request)) => {
    Request { block, reason, status, status_since, note, .. } = request
    OwnRequest { number, block, reason, status, status_since, note }
  })
}

spec fn shows(listed: OwnRequest, saved: Request) -> Bool {
  listed.block == saved.block
    and listed.reason == saved.reason
    and listed.status == saved.status
    and listed.note == saved.note
}

export mutation send(user: User, edit db: State, edit tx: Tx, block: Block, reason: Reason) {
  // Refusing everything would keep every secret too, so this claims exactly when it's accepted.
  claim succeeds
    == (tx.members.get(tx.user_id) is not none
      and may_send((old db).own_requests(user).map(((_, request)) => request), block, tx.now))
  claim if succeeds {
    any number: Int {
      db.has_added_only(old db, (tx.user_id, number), block, reason)
    }
  }

  earlier = db.own_requests(user).map(((_, request)) => request)
  check_is_new(block, earlier)
  check_limits(earlier, tx.now)

  // Each customer's requests are numbered from 1. One count for everyone would tell a customer how
  // many the others have sent.
  number = earlier.size + 1
  email = tx.members.get(tx.user_id)?.name else fail calls.forbidden("Your account has gone.")
  request = Request { block, reason, email, sent_at: tx.now, status_since: tx.now }
  db.add_own_request(tx, number, request)
}

spec fn may_send(earlier: [Request], block: Block, now: Moment) -> Bool {
  (every request in earlier {
    request.block != block or request.status is not :waiting | :approved
  })
    and earlier.count(request => request.status is :waiting) < 50
    and earlier.count(request => not request.is_entered and now - request.sent_at < 24h) < 200
}

fn check_is_new(block: Block, earlier: [Request]) {
  same =
    earlier.first_where(request => request.block == block and request.status.is_open()) else return
  message: Text = match same.status {
    :approved => "{block.text()} is already approved for you."
    else => "You've already asked for {block.text()}, and it's waiting for our engineer."
  }

  fail calls.invalid(message, field: "block")
}

fn check_limits(earlier: [Request], now: Moment) {
  if earlier.count(request => request.status is :waiting) >= max_waiting {
    fail calls.invalid(
      "You have {max_waiting} requests waiting. Withdraw one, or wait for an answer."
    )
  }

  if earlier.count(request => not request.is_entered and now - request.sent_at < 24h)
      >= max_per_day {
    fail calls.invalid("You've sent {max_per_day} requests in a day. Try again tomorrow.")
  }
}

export mutation withdraw(user: User, edit db: State, edit tx: Tx, number: Int) {
  claim succeeds
    == ((old db).request_of(user.id, number)?.status is some(:waiting) | some(:withdrawn))
  claim if succeeds and user.id == tx.user_id {
    db.has_changed_status_only(old db, (user.id, number), :withdrawn)
  }

  request = db.own_request(user, number)
  if request.status is :withdrawn { return }
  if request.status is not :waiting {
    fail calls.invalid("Our engineer has already {request.status.name} {request.block.text()}.")
  }

  withdrawn = Request { ..request, status: :withdrawn, status_since: tx.now }
  db.replace_request((tx.user_id, number), withdrawn)
}
