// Lets the engineer bring in a list of the routes that are already carried.
import calls
import server/backend { Request, Staff, Tx }
import ../share/blocks { Block }
import ../share/customers { Customer }
import ./decisions
import ./list_plan { Outcome, Step, steps_for }
import ./route_list { read_list }
import ./state { State, database }

export query max_routes(_: Staff) -> Int { route_list.max_routes }

// Only a line that has a problem can lack its block or its holder.
pub data Line { number: Int, block: Block?, holder: Customer?, outcome: Outcome }

export query preview(staff: Staff, request: Request, text: Text) -> List<Line> {
  (listed, accounts) = (read_list(text), database.members())
  database.read(request, db => steps_for(db, staff, accounts, listed)).map(step => Line {
    number: step.route.line,
    block: step.route.block,
    holder: step.route.holder.map(holder => holder.shown()),
    outcome: step.outcome,
  })
}

// How many routes were new, and how many waiting requests were approved.
pub data Saved { entered: Int, approved: Int }

// This checks the list again in the change that saves it, so no other change can come between them.
export mutation save(staff: Staff, edit db: State, edit tx: Tx, text: Text) -> Saved {
  steps = steps_for(db, staff, tx.members, read_list(text))
  refuse_any_problems(steps)
  for step in steps {
    (some(block), some(holder)) =
      (step.route.block, step.route.holder) else panic("a line that lacks a field has a problem")
    match step.outcome {
      :problem(_) | :already_here(_) => {}
      :approves(number) => decisions.approve(staff, edit db, edit tx, holder.id, number)
      :new(_) => {
        if not db.names.has(holder.id) { db.names.put(holder.id, holder.name) }
        db.enter(staff, tx.now, holder.id, holder.email, block)
      }
    }
  }

  Saved {
    entered: steps.count(step => step.outcome is :new(_)),
    approved: steps.count(step => step.outcome is :approves(_)),
  }
}

// A refusal is one message, so the page asks for a new preview to show all the problems.
fn refuse_any_problems(steps: [Step]) {
  for step in steps {
    :problem(message) = step.outcome else continue
    count = steps.count(other => other.outcome is :problem(_))
    fail calls.invalid(
      "Nothing was saved, because the list has {count.with_noun("problem", "problems")}. Line {step.route.line}: {message}"
    )
  }
}
