// Lets the engineer bring in a list of the routes that are already carried.
import server/backend { Request, Staff }
import ../share/blocks { Block }
import ../share/customers { Customer }
import ./list_plan { Outcome, steps_for }
import ./route_list { read_list }
import ./state { database }

// Only a line that has a problem can lack its block or its holder.
pub data Line { number: Int, block: Block?, holder: Customer?, outcome: Outcome }

export query preview(staff: Staff, request: Request, text: Text) -> List<Line> {
  (listed, accounts) = (read_list(text), database.members())
  database.read(request, db => steps_for(db, staff, accounts, listed)).map(step => Line {
    number: step.route.line,
    block: step.route.block,
    holder: step.route.holder.map(holder => holder.shown()),
    outcome: step.outcome,
  })
}
