// The rows of the engineer's two tables. A table sorts and searches by a row's plain fields.
import fields
import ../../share/statuses { Status }
import ../../src/desk { Entry }
import ./words

pub data EntryRow {
  id: Text,
  block: Text,
  range: Text,
  customer: Text,
  email: Text,
  reason: Text,
  status: Status,
  since: Moment,
  note: Text,
}

pub EntryRow is fields.Fields

pub fn row_id(entry: Entry) -> Text { "{entry.customer.id}/{entry.number}" }

pub fn row_for(entry: Entry) -> EntryRow {
  EntryRow {
    id: row_id(entry),
    block: entry.block.text(),
    range: words.range(entry.block),
    customer: entry.customer.name,
    email: entry.customer.marked_email(),
    reason: entry.reason,
    status: entry.status,
    since: entry.status_since,
    note: entry.note,
  }
}
