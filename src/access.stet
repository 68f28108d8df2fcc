// Who may see what. Requests are private rows, so queries and mutations can only get them from the
// functions here.
import calls
import server/backend { User }
import server/private_rows { Private }
import ./state { Request, State }

// Returns none if the request is someone else's.
pub fn own(user: User, stored: Private<Request>) -> Request? {
  claim if result is not none { stored.owner == user.id }

  stored.read(private_rows.read_as(user.id))
}

// The user's requests with their numbers, newest first.
pub fn own_requests(db: State, user: User) -> List<(Int, Request)> {
  newest_first = db.requests.all().under(user.id).reversed().to_list()
  newest_first.filter_map(((key, stored)) => own(user, stored).map(request => (key.1, request)))
}

// A number only ever names one of the user's own requests, so there's no way to ask about
// another's.
pub fn own_request(db: State, user: User, number: Int) -> Request {
  found = if db.requests.get((user.id, number)) is some(stored) { own(user, stored) } else { none }
  found else fail calls.not_found("You have no request with that number.")
}
