// What the engineer reads.
import server/backend { Staff }
import ../share/blocks { Block }
import ../share/statuses { Status }
import ./account
import ./samples
import ./state { State }

pub data Customer { id: Text, name: Text, email: Text }

pub data Entry {
  customer: Customer,
  number: Int,
  block: Block,
  reason: Text,
  status: Status,
  status_since: Moment,
  note: Text,
}

// The two lists are read together, so that no request is in both or in neither.
pub data Overview { waiting: List<Entry>, approved: List<Entry>, has_samples: Bool }

// Those who have waited longest come first.
export query overview(staff: Staff, db: State) -> Overview {
  Overview {
    waiting: entries(db, staff, :waiting).sorted_by(entry => entry.status_since),
    approved: entries(db, staff, :approved),
    has_samples: samples.are_loaded(db),
  }
}

export query routes(staff: Staff, db: State) -> List<Entry> { entries(db, staff, :approved) }

export query history(staff: Staff, db: State) -> List<Entry> {
  [Status.approved, :declined, :revoked].flat_map(status => entries(db, staff, status))
}

fn entries(db: State, staff: Staff, status: Status) -> List<Entry> {
  db.requests_with(staff, status).map((((id, number), request)) => Entry {
    customer: Customer { id, name: account.name_of(db, id), email: request.email },
    number,
    block: request.block,
    reason: request.reason,
    status: request.status,
    status_since: request.status_since,
    note: request.note,
  })
}
