// Who may see what. Requests are private rows, so queries and mutations can only get them from the
// functions here.
import calls
import server/backend { Staff, User }
import server/private_rows { Private }
import ../share/blocks { Block }
import ../share/statuses { Status }
import ./roles { Role }
import ./state { Key, Request, State }

// ## A customer

// Returns none if the request is someone else's.
fn own(user: User, stored: Private<Request>) -> Request? {
  claim if result is not none { stored.owner == user.id }

  stored.read(private_rows.read_as(user.id))
}

// The user's requests with their numbers, newest first.
pub fn own_requests(db: State, user: User) -> List<(Int, Request)> {
  newest_first = db.requests.all().under(user.id).reversed().to_list()
  newest_first.filter_map(((key, stored)) => own(user, stored).map(request => (key.1, request)))
}

// A number only ever names one of the user's own requests, so there's no way to ask about
// another's.
pub fn own_request(db: State, user: User, number: Int) -> Request {
  found = if db.requests.get((user.id, number)) is some(stored) { own(user, stored) } else { none }
  found else fail calls.not_found("You have no request with that number.")
}

// ## The engineer

fn anyones(staff: Staff, stored: Private<Request>) -> Request {
  claim if succeeds { staff.role >= Role.engineer.rank() }

  if staff.role < Role.engineer.rank() { fail calls.forbidden("Only the engineer can see that.") }
  stored.read(private_rows.read_as(stored.owner)) else panic("an owner can read their own row")
}

pub fn request(db: State, staff: Staff, key: Key) -> Request {
  stored = db.requests.get(key) else fail calls.not_found("That request doesn't exist.")
  if stored.owner != key.0 { panic("a request is saved under its customer's id") }
  anyones(staff, stored)
}

// Every customer's requests that have this status.
pub fn requests_with(db: State, staff: Staff, status: Status) -> List<(Key, Request)> {
  rows = db.requests.all_with_key(it => it.status, status.name).to_list()
  rows.map(((key, stored)) => (key, anyones(staff, stored)))
}

// Finds a block that's approved for another customer and overlaps this one, with its holder's id.
pub fn clash(db: State, staff: Staff, customer_id: Str, block: Block) -> (Text, Block)? {
  claim if succeeds { (result is none) == db.has_room_for(customer_id, block) }

  for key in db.requests.all_with_key(it => it.status, Status.approved.name).keys() {
    stored = db.requests.get(key) else continue
    held = anyones(staff, stored)
    if stored.owner != customer_id and held.status is :approved and held.block.overlaps(block) {
      return (stored.owner, held.block)
    }
  }

  none
}
