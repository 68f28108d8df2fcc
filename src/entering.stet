// Lets the engineer bring in a list of the routes that are already carried.
import calls
import server/backend { Request, Staff, Tx }
import ../share/blocks { Block }
import ../share/customers { Customer }
import ./giving { give_block, is_ready, is_same_call }
import ./list_plan { Outcome, Step, fits, steps_for }
import ./roles { is_engineer }
import ./route_list { read_list }
import ./state { Key, State, database, holder_id, is_disabled }

export query max_routes(_: Staff) -> Int { route_list.max_routes }

// Only a line that has a problem can lack its block or its holder.
pub data Line { number: Int, block: Block?, holder: Customer?, outcome: Outcome }

export query preview(staff: Staff, request: Request, text: Text) -> List<Line> {
  (listed, accounts) = (read_list(text), database.members())
  database.read(request, db => steps_for(db, staff, accounts, listed)).map(step => Line {
    number: step.route.line,
    block: step.route.block,
    holder: step.route.holder.map(holder => holder.shown()),
    outcome: step.outcome,
  })
}

// How many routes were new, and how many waiting requests were approved.
pub data Saved { entered: Int, approved: Int }

// This checks the list again in the change that saves it, so no other change can come between them.
export mutation save(staff: Staff, edit db: State, edit tx: Tx, text: Text) -> Saved {
  // The whole list is then approved, each block for the holder of its line's email address.
  claim if succeeds {
    every listed in read_list(text) {
      listed.block is some(block)
        and listed.email is some(email)
        and db.has_block(holder_id(tx.members, email), block, :approved)
    }
  }

  // Nothing else has changed, and nothing is doubled or given to two customers.
  claim if succeeds { db.has_granted_fairly(old db, tx.members) }
  claim if succeeds {
    every key: Key {
      db.request_at(key) == (old db).request_at(key)
        or (any listed in read_list(text) {
          listed.block == db.request_at(key)?.block
            and listed.email.map(email => holder_id(tx.members, email)) == key.0
        })
    }
  }

  // It's refused just when a preview would have a problem, and before anything is changed.
  claim if is_engineer(staff)
      and (old db).is_filed_by_owner()
      and read_list(text) returns listed
      and steps_for(old db, staff, (old tx).members, listed) returns planned {
    succeeds == (every step in planned { step.outcome is not :problem(_) })
  }

  claim if fails and is_engineer(staff) and (old db).is_filed_by_owner() {
    identical(db, old db) and identical(tx, old tx)
  }

  steps = steps_for(db, staff, tx.members, read_list(text))
  refuse_any_problems(steps)
  take_steps(staff, edit db, edit tx, steps)
  Saved {
    entered: steps.count(step => step.outcome is :new(_)),
    approved: steps.count(step => step.outcome is :approves(_)),
  }
}

fn take_steps(staff: Staff, edit db: State, edit tx: Tx, steps: [Step]) {
  spec routes = steps.map(step => step.route)
  proved require every at in 0..steps.size {
    fits(steps[at].outcome, db, routes, at) and steps[at].outcome is not :problem(_)
  }

  proved require every step in steps {
    if step.route.holder is some(holder) {
      holder.is_disabled or not is_disabled(tx.members, holder.id)
    }
  }

  claim if is_engineer(staff) and (old db).is_filed_by_owner() { succeeds }
  claim is_same_call(tx, old tx)
  claim if succeeds {
    every step in steps { is_done(step, db) }
  }

  claim if succeeds {
    db.has_granted_fairly(old db, tx.members) and has_only(steps, db, old db)
  }

  for at, step in steps {
    invariant is_same_call(tx, old tx)
    invariant if (old db).is_filed_by_owner() { db.is_filed_by_owner() }
    invariant db.has_granted_fairly(old db, tx.members) and has_only(steps, db, old db)
    invariant every i in 0..at { is_done(steps[i], db) }

    // The steps that have been taken so far leave the rest as they were planned.
    invariant every i in at..steps.size {
      if steps[i].outcome is not :already_here(_)
          and steps[i].route.block is some(later)
          and steps[i].route.holder is some(theirs) {
        is_ready(db, theirs, later, steps[i].outcome.waiting_number())
      }
    }

    if step.outcome is :already_here(_) { continue }

    (some(block), some(holder)) =
      (step.route.block, step.route.holder) else panic("a line that lacks a field has a problem")
    spec before = db
    number = give_block(staff, edit db, edit tx, holder, block, step.outcome.waiting_number())
    proof state.granting_stays_fair(old db, before, db, tx.members, (holder.id, number), block)
  }
}

// A refusal is one message, so the page asks for a new preview to show all the problems.
fn refuse_any_problems(steps: [Step]) {
  claim succeeds == (every step in steps { step.outcome is not :problem(_) })

  for step in steps {
    :problem(message) = step.outcome else continue
    count = steps.count(other => other.outcome is :problem(_))
    fail calls.invalid(
      "Nothing was saved, because the list has {count.with_noun("problem", "problems")}. Line {step.route.line}: {message}"
    )
  }
}

// ## For the proofs

spec fn is_done(step: Step, db: State) -> Bool {
  step.route.block is some(block)
    and step.route.holder is some(holder)
    and db.has_block(holder.id, block, :approved)
}

// Whether each request that has changed since `before` is one of these steps'.
spec fn has_only(steps: [Step], db: State, before: State) -> Bool {
  every key: Key {
    db.request_at(key) == before.request_at(key)
      or (db.request_at(key) is some(request)
        and (any step in steps { step.route.gives(key.0, request.block) }))
  }
}
