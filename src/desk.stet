// What the engineer reads.
import server/backend { Request, Staff }
import server/members { Members }
import server/saved_state
import ../share/blocks { Block }
import ../share/customers { Customer, shown_email }
import ../share/statuses { Status }
import ./account
import ./samples
import ./state { Key, State, database, is_disabled, is_unjoined }

pub data Entry {
  customer: Customer,
  number: Int,
  block: Block,
  reason: Text,
  status: Status,
  status_since: Moment,
  note: Text,
}

// The two lists are read together, so that no request is in both or in neither.
pub data Overview { waiting: List<Entry>, approved: List<Entry>, has_samples: Bool }

// A query that takes `db` can't read the accounts. So this one doesn't, and an open desk has it run
// every two seconds, and not after each save.
export query overview(staff: Staff, request: Request) -> Overview {
  // The reply is just what `overview_of` made, so its claims hold of what the page gets.
  claim if succeeds {
    any overview_of(_, _, _) returned made { identical(made, result) }
  }

  // It's given the accounts and the requests as the store handed them over.
  claim before overview_of(_, _, given) {
    any saved_state.Database<State>.members(_) returned current { identical(given, current.value) }
  }

  accounts = database.members()
  database.read(request, db => {
    claim before overview_of(given, _, _) { identical(given, db) }

    overview_of(db, staff, accounts)
  })
}

// Those who have waited longest come first. A disabled account's waiting requests are set aside.
fn overview_of(db: State, staff: Staff, accounts: Members) -> Overview {
  // What the page proves of a request's impact is only as good as the lists that it's given.
  claim if succeeds {
    are_all_with(:waiting, result.waiting, db, id => not is_disabled(accounts, id))
  }

  claim if succeeds { are_all_with(:approved, result.approved, db, _ => true) }
  claim if succeeds and db.gives_no_address_twice() and db.is_filed_by_owner() {
    every one in result.approved {
      every other in result.approved {
        one.customer.id == other.customer.id or not one.block.overlaps(other.block)
      }
    }
  }

  proof state.approvals_are_apart(db)
  waiting =
    entries(db, staff, :waiting).filter(entry => not is_disabled(accounts, entry.customer.id))
  Overview {
    waiting: waiting.sorted_by(entry => entry.status_since),
    approved: entries(db, staff, :approved),
    has_samples: samples.are_loaded(db),
  }
}

export query routes(staff: Staff, db: State) -> List<Entry> { entries(db, staff, :approved) }

export query history(staff: Staff, db: State) -> List<Entry> {
  [Status.approved, :declined, :revoked].flat_map(status => entries(db, staff, status))
}

fn entries(db: State, staff: Staff, status: Status) -> List<Entry> {
  claim if succeeds { are_all_with(status, result, db, _ => true) }

  db.requests_with(staff, status).map((((id, number), request)) => Entry {
    customer: account.customer(db, id, request.email),
    number,
    block: request.block,
    reason: request.reason,
    status: request.status,
    status_since: request.status_since,
    note: request.note,
  })
}

// Whether these are just the included customers' requests that have the status, each with its own
// block and customer.
spec fn are_all_with(
  status: Status,
  listed: [Entry],
  db: State,
  is_included: fn(Str) -> Bool,
) -> Bool {
  (every entry in listed {
    db.request_at((entry.customer.id, entry.number)) is some(request)
      and is_included(entry.customer.id)
      and request.status == status
      and request.block == entry.block
      and entry.customer.email == shown_email(request.email)
      and entry.customer.name == account.name_of(db, entry.customer.id)
      and entry.customer.is_unjoined == is_unjoined(entry.customer.id)
  })
    and (every key: Key {
      if db.request_at(key)?.status == some(status) and is_included(key.0) {
        any entry in listed { entry.customer.id == key.0 and entry.number == key.1 }
      }
    })
}
