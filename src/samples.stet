// Lets the engineer try the desk with made-up customers, and then remove them. They have no
// accounts, so nobody can sign in as one.
import calls
import server/backend { Staff, Tx }
import ./sample_data { Sample, samples }
import ./state { Key, Request, State, sample_prefix }

pub fn are_loaded(db: State) -> Bool { db.names.all().with_prefix(sample_prefix).count() > 0 }

export mutation load(staff: Staff, edit db: State, edit tx: Tx) {
  if are_loaded(db) { return }

  for index, sample in samples {
    invariant db.has_room_for_changes(old db) and db.has_added_only_samples(old db)

    id: Text = "{sample_prefix}{sample.company.name}"
    if tx.members.get(id) is not none {
      fail calls.invalid("The samples weren't loaded, because an account has one of their ids.")
    }

    if sample.status is :approved and db.clash(staff, id, sample.block) is not none {
      fail calls.invalid(
        "The samples weren't loaded, because their {sample.block.text()} overlaps a real customer's block."
      )
    }

    key: Key = (id, index + 1)
    spec before = db
    db.names.put(id, sample.company.title)
    db.add_sample(staff, key, request_for(sample, tx.now))
    proof state.adding_keeps_room(old db, before, db, key, id, sample.block)
  }

  proof state.room_keeps_customers_apart(old db, db)
}

fn request_for(sample: Sample, now: Moment) -> Request {
  Request {
    block: sample.block,
    reason: sample.reason,
    email: "network@{sample.company.name}.example",
    sent_at: now - sample.age,
    status: sample.status,
    status_since: now - sample.age,
    note: if sample.status.needs_note() {
      "Please send us proof that this block is yours."
    } else {
      ""
    },
  }
}

export mutation remove(staff: Staff, edit db: State, edit tx: Tx) {
  db.remove_samples(staff, tx)
  for id in db.names.all().with_prefix(sample_prefix).keys() {
    if tx.members.get(id) is none { db.names.remove(id) }
  }
}
