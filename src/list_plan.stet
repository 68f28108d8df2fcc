// Works out what saving a list would do with each of its lines. This changes nothing.
part list_rules

import server/backend { Staff }
import server/members { Members }
import ../share/blocks { Block }
import ../share/customers { Customer }
import ../share/statuses { Status }
import ./account
import ./email_addresses { account_for, mailbox_key }
import ./roles { is_engineer }
import ./route_list { Listed }
import ./state { Key, Request, State, UserName, holder_id, is_disabled, is_unjoined }

// The name and the email address are the customer's own, however the line spells them.
pub data Holder { id: Text, name: UserName, email: Text, is_disabled: Bool }

pub fn Holder.shown(self) -> Customer { account.shown_customer(@id, @name, @email) }

// A route that was revoked before its holder joined isn't under their account's id.
fn Holder.has_had(self, key: Key, request: Request) -> Bool {
  key.0 == @id or (is_unjoined(key.0) and mailbox_key(request.email) == mailbox_key(@email))
}

pub data Route { line: Int, block: Block?, holder: Holder?, mistakes: List<Text> }

pub type Outcome =
  | problem(Text)
  | already_here(earlier_line: Int?)  // It's none if the block is approved.
  | approves(number: Int)
  | new(was_revoked: Bool)

pub data Step { route: Route, outcome: Outcome }

// The saved requests that a line is compared with, which are read once for the whole list.
data Saved {
  approved: List<(Key, Request)>,
  waiting: List<(Key, Request)>,
  revoked: List<(Key, Request)>,
}

pub fn steps_for(db: State, staff: Staff, accounts: Members, listed: [Listed]) -> List<Step> {
  claim if is_engineer(staff) { succeeds }
  claim if succeeds {
    result.size == listed.size
      and (every at in 0..listed.size {
        is_from(result[at].route, listed[at], accounts)
          and fits(result[at].outcome, db, result.map(step => step.route), at)
      })
  }

  routes = with_holders(db, staff, accounts, listed)
  saved = Saved {
    approved: db.requests_with(staff, :approved),
    waiting: db.requests_with(staff, :waiting),
    revoked: db.requests_with(staff, :revoked),
  }

  var steps = List<Step>()
  for at, route in routes {
    invariant steps.size == at
    invariant every i in 0..at {
      steps[i].route == routes[i] and fits(steps[i].outcome, db, routes, i)
    }

    steps.push(Step { route, outcome: outcome_of(db, staff, saved, routes, at) })
  }

  steps
}

// The first of these that fits is the line's outcome.
fn outcome_of(db: State, staff: Staff, saved: Saved, routes: [Route], at: Int) -> Outcome {
  proved require 0 <= at < routes.size
  proved require are_all(saved.approved, db, :approved)
    and are_all(saved.waiting, db, :waiting)
    and are_all(saved.revoked, db, :revoked)
  claim if is_engineer(staff) { succeeds }
  claim if succeeds { fits(result, db, routes, at) }

  Route { block: some(block), holder: some(holder), mistakes: [], .. } =
    routes[at] else return :problem(routes[at].mistakes.join(" "))

  if number_in(saved.approved, holder, block) is not none { return :already_here(none) }
  if routes[..at].first_where(other => other.is_for(holder.id, block)) is some(earlier) {
    return :already_here(earlier.line)
  }

  if holder.is_disabled { return :problem("Their account is disabled.") }
  if db.clash(staff, holder.id, block) is some((id, held)) {
    theirs = account.customer(db, id, held.email)
    return :problem("It overlaps {held.block.text()}, which is approved for {theirs.label()}.")
  }

  for other in routes {
    if other.block is some(wanted)
        and wanted.overlaps(block)
        and other.holder is some(rival)
        and rival.id != holder.id {
      return :problem(
        "It overlaps {wanted.text()}, which line {other.line} gives to {rival.shown().label()}."
      )
    }
  }

  if number_in(saved.waiting, holder, block) is some(number) { return :approves(number) }
  :new(was_revoked: saved.revoked.any(((key, request)) => {
    request.block == block and holder.has_had(key, request)
  }))
}

fn Route.is_for(self, customer_id: Str, block: Block) -> Bool {
  @block == block and @holder is some(holder) and holder.id == customer_id
}

// The number of the holder's request for that very block, if it's among these.
pub fn number_in(requests: [(Key, Request)], holder: Holder, block: Block) -> Int? {
  found =
    try requests.first_where(((key, request)) => request.block == block and key.0 == holder.id)
  found.0.1
}

// The holder that a list of one line would have.
pub fn holder_named(
  db: State,
  staff: Staff,
  accounts: Members,
  email: Text,
  name: UserName,
) -> Holder {
  claim if is_engineer(staff) { succeeds }
  claim if succeeds {
    result.id == holder_id(accounts, email)
      and result.is_disabled
        == (account_for(accounts, email)?.disabled == true or is_disabled(accounts, result.id))
  }

  line = Listed { line: 1, block: none, email, name, mistakes: [] }
  with_holders(db, staff, accounts, [line])[0].holder else panic("that line has an email address")
}

fn with_holders(db: State, staff: Staff, accounts: Members, listed: [Listed]) -> List<Route> {
  claim if is_engineer(staff) { succeeds }
  claim if succeeds {
    result.size == listed.size
      and (every at in 0..listed.size { is_from(result[at], listed[at], accounts) })
  }

  var first_named = Map<Text, Listed>()
  for it in listed {
    if it.email is some(email) and it.name is not none {
      _ = first_named.get_or_insert(holder_id(accounts, email), it)
    }
  }

  listed.map(it => Route {
    line: it.line,
    block: it.block,
    holder: it.email.map(email => holder_of(db, staff, accounts, email, first_named)),
    mistakes: it.mistakes,
  })
}

// A holder goes by the first name and spelling that they were given: in an earlier list, in their
// account or invitation, or else in this list.
fn holder_of(
  db: State,
  staff: Staff,
  accounts: Members,
  typed: Str,
  first_named: Map<Text, Listed>,
) -> Holder {
  id = holder_id(accounts, typed)
  member = account_for(accounts, typed)
  first: read Listed? = first_named.get(id)
  invited_as = if member is some(invitee) { db.names.get(invitee.id) } else { none }
  Holder {
    id,
    // A holder who has no name is only on lines that have a problem, so is never saved.
    name: db.names.get(id) else invited_as else first?.name else "No name",
    email: db.email_of(staff, id) else member?.name else first?.email else Text(typed),
    // An invitee's id isn't their account's.
    is_disabled: is_disabled(accounts, id) or member?.disabled == true,
  }
}
