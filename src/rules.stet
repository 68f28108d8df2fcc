// The rules that every change has to follow, whichever mutation, job or sign-up made it. If one is
// broken, nothing is saved. Each `proved require` shows that no mutation would break it.
part of state

pub State is saved_state.Stored {
  keeps_members = true
  keeps_jobs = true
  staff_role = Role.engineer.rank()  // The lowest rank for an export that takes `Staff`.

  fn rules(before: State, after: State, edit tx: saved_state.Tx) {
    State { names, requests } = after
    is_by_engineer = tx.role >= Role.engineer.rank()

    // A holder who has no name yet gets it with the first route that's handed over to them.
    only_own_name = names.all_changes(before.names, (id, old_name, _) => {
      id == tx.user_id or (old_name is none and after.is_in_hand_over(before, tx.members, (id, 1)))
    })

    kept_names = tx.keeps_rule(
      "only the engineer can set someone else's name",
      only_own_name or is_by_engineer,
    )
    proved require kept_names

    // A decision is mailed to the address in its request.
    has_own_address = requests.all_changes(before.requests, (key, old_row, new_row) => {
      account = tx.members.get(key.0) else return true
      added = new_row else return true
      old_row is not none or peek(added).email == account.name
    })

    kept_own_address =
      tx.keeps_rule("a request has the email address of its customer's account", has_own_address)
    proved require kept_own_address

    // Later rules let an entered route be added, so this says when: as the engineer enters it, or
    // as it's handed over to its holder.
    is_fairly_entered = requests.all_changes(before.requests, (key, old_row, new_row) => {
      added = new_row else return true
      if old_row is not none or not peek(added).is_entered { return true }
      ((is_by_engineer and is_entry(tx.members, key, added))
          or after.is_in_hand_over(before, tx.members, key))
        and after.is_only_approval(key, peek(added).block)
    })

    kept_is_fairly_entered = tx.keeps_rule(
      "only the engineer enters a route, once, and for whoever has its email address",
      is_fairly_entered,
    )
    proved require kept_is_fairly_entered

    // This makes no exception for the samples, so it holds whatever an account's id looks like.
    spares_accounts = requests.all_changes(before.requests, (key, old_row, new_row) => {
      tx.members.get(key.0) is none
        or (new_row is some(current)
          and (old_row is not none or key.0 == tx.user_id or peek(current).is_entered))
    })

    kept_spares_accounts = tx.keeps_rule(
      "only its owner adds to an account's requests, and none is removed",
      spares_accounts,
    )
    proved require kept_spares_accounts

    // So an account only has blocks that it asked for or held, however its requests reach it.
    arrives_open = requests.all_changes(before.requests, (key, old_row, new_row) => {
      added = new_row else return true
      old_row is not none or tx.members.get(key.0) is none or peek(added).status.is_open()
    })

    kept_arrives_open =
      tx.keeps_rule("nothing reaches an account that has already ended", arrives_open)
    proved require kept_arrives_open

    // The next three rules let the engineer add and remove the sample customers' requests.
    in_own_name = requests.all_changes(before.requests, (key, old_row, new_row) => {
      added = new_row else return true
      if old_row is not none or peek(added).is_entered { return true }
      added.owner == key.0 and (key.0 == tx.user_id or (is_by_engineer and is_sample(key.0)))
    })

    kept_in_own_name =
      tx.keeps_rule("nobody sends a request in another customer's name", in_own_name)
    proved require kept_in_own_name

    is_as_sent = requests.all_changes(before.requests, (key, old_row, new_row) => {
      previous = old_row else return true
      current = new_row else return (is_by_engineer and is_sample(key.0))
        or after.is_in_hand_over(before, tx.members, key)
      is_same_request(previous, current)
    })

    kept_is_as_sent =
      tx.keeps_rule("a request is never changed or removed once it's sent", is_as_sent)
    proved require kept_is_as_sent

    is_allowed_step = requests.all_changes(before.requests, (key, old_row, new_row) => {
      current = new_row else return true
      if old_row is none and is_by_engineer and is_sample(key.0) { return true }
      if old_row is none and peek(current).is_entered { return true }
      may_change_status(
        old_row.map(previous => peek(previous).status),
        peek(current).status,
        is_owner: current.owner == tx.user_id,
        is_engineer: is_by_engineer,
      )
    })

    kept_is_allowed_step =
      tx.keeps_rule("a status only goes forward, and only by the right person", is_allowed_step)
    proved require kept_is_allowed_step

    // This sees only the rows that changed, so it lets earlier approvals stand.
    approves_only_enabled = requests.all_changes(before.requests, (key, _, new_row) => {
      current = new_row else return true
      peek(current).status is not :approved or not is_disabled(tx.members, key.0)
    })

    kept_approves_only_enabled =
      tx.keeps_rule("no request is approved while its account is disabled", approves_only_enabled)
    proved require kept_approves_only_enabled

    // Nobody can sign in as a sample, so the note that one is loaded with is let off.
    has_discreet_note = requests.all_changes(before.requests, (key, old_row, new_row) => {
      current = new_row else return true
      if old_row is none and is_sample(key.0) { return true }
      Request { block, status, note, .. } = peek(current)
      not status.needs_note() or after.is_discreet(tx.members, current.owner, block, Wording(note))
    })

    kept_has_discreet_note = tx.keeps_rule(
      "no new note has another customer's approved block or email address",
      has_discreet_note,
    )
    proved require kept_has_discreet_note

    if not tx.skips_proof {
      proved require if before.gives_no_address_twice() { after.gives_no_address_twice() }
      proved require if before.is_filed_by_owner() { after.is_filed_by_owner() }
    }
  }

  // A new release also tests this on all the rows that it starts with.
  fn invariants(before: State, after: State, edit checks: saved_state.Checks) {
    is_exclusive = after.requests.all_changes(before.requests, (_, _, new_row) => {
      stored = new_row else return true
      peek(stored).status is not :approved or after.is_free_for(stored.owner, peek(stored).block)
    })

    kept_is_exclusive =
      checks.keeps_rule("no address is approved for two different customers", is_exclusive)
    proved require kept_is_exclusive
  }
}

// `from` is none for a request that's being sent.
table may_change_status(from: Status?, to: Status, is_owner: Bool, is_engineer: Bool) -> Bool {
  none            | :waiting               | _    | _    => true
  some(:waiting)  | :withdrawn             | true | _    => true
  some(:waiting)  | :approved or :declined | _    | true => true
  some(:approved) | :revoked               | _    | true => true
  _               | _                      | _    | _    => false
}

fn is_same_request(previous: Private<Request>, current: Private<Request>) -> Bool {
  Request { status, status_since, note, .. } = peek(current)
  previous.owner == current.owner
    and peek(current) == Request { ..peek(previous), status, status_since, note }
}

// The rules have to read every customer's requests. A claim in main.stet keeps this from other
// code.
fn peek(stored: Private<Request>) -> Request {
  stored.read(private_rows.read_as(stored.owner)) else panic("an owner can read their own row")
}
