// Works out what saving a list would do with each of its lines. This changes nothing.
part list_rules

import server/backend { Staff }
import server/members { Members }
import ../share/blocks { Block }
import ../share/statuses { Status }
import ./account
import ./email_addresses { account_for, mailbox_key }
import ./giving { Holder, Naming, find_holder, number_in }
import ./roles { is_engineer }
import ./route_list { Listed }
import ./state { Key, Request, State, holder_id, is_disabled, is_unjoined }

pub data Route { line: Int, block: Block?, holder: Holder?, mistakes: List<Text> }

pub type Outcome =
  | problem(Text)
  | already_here(earlier_line: Int?)  // It's none if the block is approved.
  | approves(number: Int)
  | new(was_revoked: Bool)

// The number of the request that the line approves, if it does.
pub fn Outcome.waiting_number(self) -> Int? {
  if self is :approves(number) { number } else { none }
}

pub data Step { route: Route, outcome: Outcome }

// The saved requests that a line is compared with, which are read once for the whole list.
data RequestsByStatus {
  approved: List<(Key, Request)>,
  waiting: List<(Key, Request)>,
  revoked: List<(Key, Request)>,
}

pub fn steps_for(db: State, staff: Staff, accounts: Members, listed: [Listed]) -> List<Step> {
  claim if is_engineer(staff) { succeeds }
  claim if succeeds {
    result.size == listed.size
      and (every at in 0..listed.size {
        is_from(result[at].route, listed[at], accounts)
          and fits(result[at].outcome, db, result.map(step => step.route), at)
      })
  }

  routes = with_holders(db, staff, accounts, listed)
  saved = RequestsByStatus {
    approved: db.requests_with(staff, :approved),
    waiting: db.requests_with(staff, :waiting),
    revoked: db.requests_with(staff, :revoked),
  }

  var steps = List<Step>()
  for at, route in routes {
    invariant steps.size == at
    invariant every i in 0..at {
      steps[i].route == routes[i] and fits(steps[i].outcome, db, routes, i)
    }

    steps.push(Step { route, outcome: outcome_of(db, staff, saved, routes, at) })
  }

  steps
}

// The first of these that fits is the line's outcome.
fn outcome_of(
  db: State,
  staff: Staff,
  saved: RequestsByStatus,
  routes: [Route],
  at: Int,
) -> Outcome {
  proved require 0 <= at < routes.size
  proved require are_all(saved.approved, db, :approved)
    and are_all(saved.waiting, db, :waiting)
    and are_all(saved.revoked, db, :revoked)
  claim if is_engineer(staff) { succeeds }
  claim if succeeds { fits(result, db, routes, at) }

  Route { block: some(block), holder: some(holder), mistakes: [], .. } =
    routes[at] else return :problem(routes[at].mistakes.join(" "))

  if number_in(saved.approved, holder, block) is not none { return :already_here(none) }
  if routes[..at].first_where(other => other.is_for(holder.id, block)) is some(earlier) {
    return :already_here(earlier.line)
  }

  if holder.is_disabled { return :problem("Their account is disabled.") }
  if db.clash(staff, holder.id, block) is some((id, held)) {
    theirs = account.customer(db, id, held.email)
    return :problem("It overlaps {held.block.text()}, which is approved for {theirs.label()}.")
  }

  for other in routes {
    if other.block is some(wanted)
        and wanted.overlaps(block)
        and other.holder is some(rival)
        and rival.id != holder.id {
      return :problem(
        "It overlaps {wanted.text()}, which line {other.line} gives to {rival.shown().label()}."
      )
    }
  }

  if number_in(saved.waiting, holder, block) is some(number) { return :approves(number) }
  :new(was_revoked: saved.revoked.any(((key, request)) => {
    request.block == block and was_theirs(holder, key, request)
  }))
}

// A route that was revoked before its holder joined isn't under their account's id.
fn was_theirs(holder: Holder, key: Key, request: Request) -> Bool {
  key.0 == holder.id
    or (is_unjoined(key.0) and mailbox_key(request.email) == mailbox_key(holder.email))
}

fn Route.is_for(self, customer_id: Str, block: Block) -> Bool {
  @block == block and @holder is some(holder) and holder.id == customer_id
}

fn with_holders(db: State, staff: Staff, accounts: Members, listed: [Listed]) -> List<Route> {
  claim if is_engineer(staff) { succeeds }
  claim if succeeds {
    result.size == listed.size
      and (every at in 0..listed.size { is_from(result[at], listed[at], accounts) })
  }

  namings = namings_in(listed, accounts)
  listed.map(it => Route {
    line: it.line,
    block: it.block,
    holder: it.email.map(email => find_holder(db, staff, accounts, email, namings[email])),
    mistakes: it.mistakes,
  })
}

// What the list calls the holder of each address in it. That's on their first line that has a name.
fn namings_in(listed: [Listed], accounts: Members) -> Map<Text, Naming> {
  var ids = Map<Text, Text>(), first_by_id = Map<Text, Naming>()
  for it in listed {
    email = it.email else continue
    ids[email] = holder_id(accounts, email)
    if it.name is some(name) {
      _ = first_by_id.get_or_insert(ids[email], Naming { name, email })
    }
  }

  // A holder who has no name is only on lines that have a problem, so is never saved.
  Map.of(ids.keys(), email => {
    (email, first_by_id.get(ids[email]) else Naming { name: "No name", email })
  })
}
