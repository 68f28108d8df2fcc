// These tests break each rule in `State.rules` on purpose. The mutations never do, so nothing else
// would notice if a rule were weakened or removed.
import server/scenarios
import ../share/blocks { block }

fn request(text: Str, status: Status = :waiting) -> Request {
  Request {
    block: block(text),
    reason: "For our office",
    email: "someone@example.com",
    sent_at: Moment.epoch(),
    status,
    status_since: Moment.epoch(),
    note: if status.needs_note() { "Sorry" } else { "" },
  }
}

fn put(edit current: State, customer_id: Str, number: Int, row: Request) {
  current.requests.put((customer_id, number), Private(customer_id, row))
}

const engineer_rank = Role.engineer.rank()

// Returns whether the rules let `user_id` make this edit. Cy has an approved block, and both Cy and
// Di are waiting for a part of it. Ann is waiting for one that's free.
fn is_allowed(user_id: Str, role: Int = 0, make_edit: fn(edit State)) -> Bool {
  var before = State {}
  put(edit before, "ann", 1, request("192.0.2.0/24"))
  put(edit before, "cy", 1, request("198.18.0.0/22", :approved))
  put(edit before, "cy", 2, request("198.18.1.0/24"))
  put(edit before, "di", 1, request("198.18.2.0/24"))
  var after = copy before, tx = saved_state.fake_tx(user_id, Moment.epoch(), role)
  make_edit(edit after)
  saved_state.run_rules(before, after, edit tx)
  tx.broken_rule is none  // It's an Error, whose text() is the rule's message, or else its name.
}

test "only the engineer can set someone else's name" {
  expect is_allowed("ann", current => current.names.put("ann", "Ann"))
  expect not is_allowed("bo", current => current.names.put("ann", "Ann"))
  expect is_allowed("eve", engineer_rank, current => current.names.put("ann", "Ann"))
  expect not is_allowed("", current => current.names.put(unjoined_id("cy@example.com"), "Cy"))
}

test "nobody sends a request in another customer's name" {
  expect is_allowed("ann", current => put(edit current, "ann", 2, request("192.0.2.0/25")))
  expect not is_allowed("bo", current => put(edit current, "ann", 2, request("192.0.2.0/25")))
}

test "a request is never changed or removed once it's sent" {
  moved = request("198.51.100.0/24", :withdrawn)
  expect not is_allowed("ann", current => put(edit current, "ann", 1, moved))
  expect not is_allowed("ann", current => current.requests.remove(("ann", 1)))
}

test "only its customer can withdraw a request" {
  withdrawn = request("192.0.2.0/24", :withdrawn)
  expect is_allowed("ann", current => put(edit current, "ann", 1, withdrawn))
  expect not is_allowed(
    "bo",
    each(0, engineer_rank),
    current => put(edit current, "ann", 1, withdrawn),
  )
}

test "only the engineer decides" {
  decided = request("192.0.2.0/24", each(:approved, :declined))
  expect is_allowed("eve", engineer_rank, current => put(edit current, "ann", 1, decided))
  expect not is_allowed(each("ann", "bo"), current => put(edit current, "ann", 1, decided))
  expect not is_allowed("ann", current => put(edit current, "ann", 2, decided))
}

test "all that can happen to an approval is that the engineer revokes it" {
  for status in Status.all.filter(it => it != :approved) {
    changed = request("198.18.0.0/22", status)
    expect is_allowed("eve", engineer_rank, current => put(edit current, "cy", 1, changed))
      == (status is :revoked)
    expect not is_allowed("cy", current => put(edit current, "cy", 1, changed))
  }
}

test "no address is approved for two different customers" {
  (cys, dis) = (request("198.18.1.0/24", :approved), request("198.18.2.0/24", :approved))
  expect is_allowed("eve", engineer_rank, current => put(edit current, "cy", 2, cys))
  expect not is_allowed("eve", engineer_rank, current => put(edit current, "di", 1, dis))
}

test "the index finds a block in the way just when a look at every block would" (
  held: List<(u8, u8)>,
  wanted: (u8, u8),
) {
  var current = State {}
  for number, drawn in held {
    put(edit current, "cy", number, Request {
      ..request("0.0.0.0/0", :approved),
      block: crowded(drawn),
    })
  }

  expect current.is_free_for("di", crowded(wanted))
    == not held.any(drawn => crowded(drawn).overlaps(crowded(wanted)))
}

// Blocks in and around one /24, so that they often overlap.
fn crowded(drawn: (u8, u8)) -> Block {
  around(blocks.from_octets(192, 0, 2, drawn.0), 32 - Int(drawn.1 % 10))
}

test "only the engineer adds a sample, and it can't overlap a real block" {
  (free, taken) = (request("203.0.113.0/24", :approved), request("198.18.0.0/24", :approved))
  expect is_allowed("eve", engineer_rank, current => put(edit current, "sample-radio", 1, free))
  expect not is_allowed(
    "bo",
    current => put(edit current, "sample-radio", 1, request("203.0.113.0/24")),
  )
  expect not is_allowed(
    "eve",
    engineer_rank,
    current => put(edit current, "sample-radio", 1, taken),
  )
}

test "not even the engineer can add or remove a real customer's request" {
  expect not is_allowed(
    "eve",
    engineer_rank,
    current => put(edit current, "ann", 2, request("203.0.113.0/24")),
  )
  expect not is_allowed("eve", engineer_rank, current => current.requests.remove(("ann", 1)))
}

// Returns the rule that this edit breaks. Ann has an account and a request, and the edit is given
// her id. It's made by her, or else by the engineer.
fn broken_rule(is_by_ann: Bool, make_edit: fn(edit State, Str)) -> Text? {
  var tx = saved_state.fake_tx("eve", Moment.epoch(), if is_by_ann { 0 } else { engineer_rank })
  ann = members.add_account(edit tx, "someone@example.com", members.no_password(), database)
  if is_by_ann { saved_state.act_as(edit tx, ann.id) }
  var before = State {}
  put(edit before, ann.id, 1, request("192.0.2.0/24"))
  var after = copy before
  make_edit(edit after, ann.id)
  saved_state.run_rules(before, after, edit tx)
  tx.broken_rule.map(rule => Text(rule.text()))
}

test "a request has the email address of its customer's account" {
  own = request("203.0.113.0/24")
  misaddressed = Request { ..own, email: "someone.else@example.com" }
  expect broken_rule(is_by_ann: true, (current, ann) => put(edit current, ann, 2, own)) is none
  expect broken_rule(is_by_ann: true, (current, ann) => put(edit current, ann, 2, misaddressed))
    == "a request has the email address of its customer's account"
}

// The rule that's named comes before those that go by the samples' ids.
test "whatever its id, the engineer can't add to an account's requests or remove one" {
  rule = "only its owner adds to an account's requests, and none is removed"
  added = request("203.0.113.0/24")
  expect broken_rule(is_by_ann: false, (current, ann) => put(edit current, ann, 2, added)) == rule
  expect broken_rule(each(true, false), (current, ann) => current.requests.remove((ann, 1))) == rule
}

test "nothing reaches an account that has already ended" {
  ended = request("203.0.113.0/24", each(:revoked, :declined, :withdrawn))
  expect broken_rule(is_by_ann: true, (current, ann) => put(edit current, ann, 2, ended))
    == "nothing reaches an account that has already ended"
}

test "no request is approved while its account is disabled" {
  var tx = saved_state.fake_tx("eve", Moment.epoch(), engineer_rank)
  ann = members.add_account(edit tx, "someone@example.com", members.no_password(), database)
  members.disable(edit tx, ann.id, members.allowed_by_app(), database)
  var before = State {}
  put(edit before, ann.id, 1, request("192.0.2.0/24"))
  put(edit before, ann.id, 2, request("198.18.0.0/24", :approved))
  var after = copy before
  status: Status = each(:approved, :declined)
  put(edit after, ann.id, 1, request("192.0.2.0/24", status))
  saved_state.run_rules(before, after, edit tx)
  expect tx.broken_rule.map(rule => Text(rule.text()))
    == if status is :approved {
      "no request is approved while its account is disabled"
    } else {
      none
    }
}

test "no new note has another customer's approved block or email address" {
  for (note, is_discreet) in [
    ("198.18.0.0/22 is taken", false),
    ("Ask someone@example.com", false),
    ("198.18.1.0/24 is only asked for", true),
  ] {
    declined = Request { ..request("198.18.2.0/24", :declined), note }
    expect is_allowed("eve", engineer_rank, current => put(edit current, "di", 1, declined))
      == is_discreet
  }
}

fn entry(text: Str, email: Str) -> Request {
  Request { ..request(text, :approved), reason: entered_reason, email, is_entered: true }
}

const entering_rule =
  "only the engineer enters a route, once, and for whoever has its email address"

test "only the engineer enters a route, and it's approved and under its email address" {
  (acme, route) = (unjoined_id("noc@acme.example"), entry("203.0.113.0/24", "NOC@acme.example"))
  expect broken_rule(is_by_ann: false, (current, _) => put(edit current, acme, 1, route)) is none
  expect broken_rule(is_by_ann: true, (current, _) => put(edit current, acme, 1, route))
    == entering_rule
  for unfair in [
    Request { ..route, status: :waiting },
    Request { ..route, reason: "They asked for it" },
    Request { ..route, email: "noc@acm\u{435}.example" },
  ] {
    expect broken_rule(is_by_ann: false, (current, _) => put(edit current, acme, 1, unfair))
      == entering_rule
  }

  doubled = broken_rule(is_by_ann: false, (current, _) => {
    for number in 1..=2 { put(edit current, acme, number, route) }
  })

  expect doubled == entering_rule
}

test "a customer can't pass their request off as entered" {
  passed_off = Request {
    ..entry("203.0.113.0/24", "someone@example.com"),
    status: each(:waiting, :approved),
  }

  expect broken_rule(is_by_ann: true, (current, ann) => put(edit current, ann, 2, passed_off))
    == entering_rule
}

// Returns the rule that's broken when Ann, who has just joined, makes this edit. It's given her id,
// and a route that was entered for `email`, which it has been taken from.
fn broken_by_moving(email: Str, make_edit: fn(edit State, Str, Request)) -> Text? {
  var tx = saved_state.fake_tx("eve", Moment.epoch(), 0)
  password = with saved_state.Store = database.open_in("data", store_options) {
    members.hash_password("a-password", database)
  }

  ann = members.add_account(edit tx, "someone@example.com", password, database)
  members.confirm_address(edit tx, ann.id, ann.name, members.allowed_by_app(), database)
  saved_state.act_as(edit tx, ann.id)
  var before = State {}
  put(edit before, unjoined_id(email), 1, entry("203.0.113.0/24", email))
  var after = copy before
  after.requests.remove((unjoined_id(email), 1))
  make_edit(edit after, ann.id, entry("203.0.113.0/24", ann.name))
  saved_state.run_rules(before, after, edit tx)
  tx.broken_rule.map(rule => Text(rule.text()))
}

test "an entered route only moves as it is, once, and to the account that has its address"
    with scenarios {
  hers = "SomeOne@example.com"
  expect broken_by_moving(hers, (current, ann, route) => put(edit current, ann, 1, route)) is none
  expect broken_by_moving(
    "other@example.com",
    (current, ann, route) => put(edit current, ann, 1, route),
  ) == entering_rule
  expect broken_by_moving(hers, (current, _, route) => {
    put(edit current, unjoined_id("other@example.com"), 1, route)
  }) == entering_rule

  expect broken_by_moving(hers, (_, _, _) => {})
    == "a request is never changed or removed once it's sent"
  expect broken_by_moving(hers, (current, ann, route) => {
    put(edit current, ann, 1, Request { ..route, block: block("203.0.112.0/23") })
  }) == entering_rule

  expect broken_by_moving(hers, (current, ann, route) => {
    for number in 1..=2 { put(edit current, ann, number, route) }
  }) == entering_rule
}
