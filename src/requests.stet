// A customer's own requests. Nothing here looks at anyone else's, so no reply or refusal can reveal
// another customer's blocks.
import server/backend { Tx, User }
import server/private_rows { Private }
import ../share/blocks { Block }
import ./access
import ./state { Request, State }

pub type Reason = state.Reason

pub data OwnRequest { key number: Int, block: Block, reason: Text, sent_at: Moment }

export query mine(user: User, db: State) -> List<OwnRequest> {
  access.own_requests(db, user).map(((number, request)) => OwnRequest {
    number,
    block: request.block,
    reason: request.reason,
    sent_at: request.sent_at,
  })
}

export mutation send(edit db: State, edit tx: Tx, block: Block, reason: Reason) {
  // Each customer's requests are numbered from 1. One count for everyone would tell a customer how
  // many the others have sent.
  number = db.requests.count_under(tx.user_id) + 1
  request = Request { block, reason, sent_at: tx.now }
  db.requests.insert((tx.user_id, number), Private(tx.user_id, request))
}
