// These tests break each rule in `State.rules` on purpose. The mutations never do, so nothing else
// would notice if a rule were weakened or removed.
import server/scenarios
import ../share/blocks { block }

fn request(text: Str, status: Status = :waiting) -> Request {
  Request {
    block: block(text),
    reason: "For our office",
    email: "someone@example.com",
    sent_at: Moment.epoch(),
    status,
    status_since: Moment.epoch(),
    note: if status.needs_note() { "Sorry" } else { "" },
  }
}

fn entry(text: Str, email: Str) -> Request {
  Request { ..request(text, :approved), reason: entered_reason, email, is_entered: true }
}

fn put(edit current: State, customer_id: Str, number: Int, row: Request) {
  current.requests.put((customer_id, number), Private(customer_id, row))
}

// What's saved before a change, who makes that change, and Ann's id.
type Setting { before: State, tx: saved_state.Tx, ann: Text }

// The first rule that this edit breaks, if any.
fn Setting.broken_by(self, make_edit: fn(edit State)) -> Text? {
  var after = copy @before, tx = copy @tx
  make_edit(edit after)
  saved_state.run_rules(@before, after, edit tx)
  tx.broken_rule.map(rule => Text(rule.text()))
}

fn Setting.broken_by_putting(self, customer_id: Str, number: Int, row: Request) -> Text? {
  @broken_by(current => put(edit current, customer_id, number, row))
}

// Nobody has an account, so no rule about accounts hides a later one. Cy has an approved block, and
// both Cy and Di are waiting for a part of it. Ann is waiting for one that's free.
fn as_caller(user_id: Str, role: Role = :customer) -> Setting {
  var before = State {}
  put(edit before, "ann", 1, request("192.0.2.0/24"))
  put(edit before, "cy", 1, request("198.18.0.0/22", :approved))
  put(edit before, "cy", 2, request("198.18.1.0/24"))
  put(edit before, "di", 1, request("198.18.2.0/24"))
  Setting { before, tx: saved_state.fake_tx(user_id, Moment.epoch(), role.rank()), ann: "ann" }
}

fn as_engineer() -> Setting { as_caller("eve", :engineer) }

// Ann has an account and a request. The change is made by her, or else by the engineer.
fn with_account(is_by_ann: Bool) -> Setting {
  role: Role = if is_by_ann { :customer } else { :engineer }
  var before = State {}, tx = saved_state.fake_tx("eve", Moment.epoch(), role.rank())
  ann = members.add_account(edit tx, "someone@example.com", members.no_password(), database)
  if is_by_ann { saved_state.act_as(edit tx, ann.id) }
  put(edit before, ann.id, 1, request("192.0.2.0/24"))
  Setting { before, tx, ann: ann.id }
}

// Ann has just joined, and makes the change. A route was entered for `email`.
fn on_joining(email: Str) -> Setting {
  var before = State {}, tx = saved_state.fake_tx("eve", Moment.epoch(), 0)
  password = with saved_state.Store = database.open_in("data", store_options) {
    members.hash_password("a-password", database)
  }

  ann = members.add_account(edit tx, "someone@example.com", password, database)
  members.confirm_address(edit tx, ann.id, ann.name, members.allowed_by_app(), database)
  saved_state.act_as(edit tx, ann.id)
  put(edit before, unjoined_id(email), 1, entry("203.0.113.0/24", email))
  Setting { before, tx, ann: ann.id }
}

const own_name_rule = "nobody sends a request in another customer's name"
const as_sent_rule = "a request is never changed or removed once it's sent"
const status_rule = "a status only goes forward, and only by the right person"
const overlap_rule = "no address is approved for two different customers"

const entering_rule =
  "only the engineer enters a route, once, and for whoever has its email address"

test "only the engineer can set someone else's name" {
  rule = "only the engineer can set someone else's name"
  expect as_caller("ann").broken_by(current => current.names.put("ann", "Ann")) is none
  expect as_caller("bo").broken_by(current => current.names.put("ann", "Ann")) == rule
  expect as_engineer().broken_by(current => current.names.put("ann", "Ann")) is none
  cy = unjoined_id("cy@example.com")
  expect as_caller("").broken_by(current => current.names.put(cy, "Cy")) == rule
}

test "nobody sends a request in another customer's name" {
  expect as_caller("ann").broken_by_putting("ann", 2, request("192.0.2.0/25")) is none
  expect as_caller("bo").broken_by_putting("ann", 2, request("192.0.2.0/25")) == own_name_rule
}

test "a request is never changed or removed once it's sent" {
  changed = request("198.51.100.0/24", :withdrawn)
  expect as_caller("ann").broken_by_putting("ann", 1, changed) == as_sent_rule
  expect as_caller("ann").broken_by(current => current.requests.remove(("ann", 1))) == as_sent_rule
}

test "only its customer can withdraw a request" {
  withdrawn = request("192.0.2.0/24", :withdrawn)
  expect as_caller("ann").broken_by_putting("ann", 1, withdrawn) is none
  expect as_caller("bo", each(Role.all)).broken_by_putting("ann", 1, withdrawn) == status_rule
}

test "only the engineer decides" {
  decided = request("192.0.2.0/24", each(:approved, :declined))
  expect as_engineer().broken_by_putting("ann", 1, decided) is none
  expect as_caller(each("ann", "bo")).broken_by_putting("ann", 1, decided) == status_rule
  expect as_caller("ann").broken_by_putting("ann", 2, decided) == status_rule
}

test "all that can happen to an approval is that the engineer revokes it" {
  for status in Status.all.filter(it => it != :approved) {
    changed = request("198.18.0.0/22", status)
    expect as_engineer().broken_by_putting("cy", 1, changed)
      == if status is :revoked { none } else { status_rule }
    expect as_caller("cy").broken_by_putting("cy", 1, changed) == status_rule
  }
}

test "no address is approved for two different customers" {
  (cys, dis) = (request("198.18.1.0/24", :approved), request("198.18.2.0/24", :approved))
  expect as_engineer().broken_by_putting("cy", 2, cys) is none
  expect as_engineer().broken_by_putting("di", 1, dis) == overlap_rule
}

test "the index finds a block in the way just when a look at every block would" (
  held: List<(u8, u8)>,
  wanted: (u8, u8),
) {
  var current = State {}
  for number, drawn in held {
    put(edit current, "cy", number, Request {
      ..request("0.0.0.0/0", :approved),
      block: crowded(drawn),
    })
  }

  expect current.is_free_for("di", crowded(wanted))
    == not held.any(drawn => crowded(drawn).overlaps(crowded(wanted)))
}

// Blocks in and around one /24, so that they often overlap.
fn crowded(drawn: (u8, u8)) -> Block {
  around(blocks.from_octets(192, 0, 2, drawn.0), 32 - Int(drawn.1 % 10))
}

test "only the engineer adds a sample, and it can't overlap a real block" {
  (free, taken) = (request("203.0.113.0/24", :approved), request("198.18.0.0/24", :approved))
  expect as_engineer().broken_by_putting("sample-radio", 1, free) is none
  expect as_caller("bo").broken_by_putting("sample-radio", 1, request("203.0.113.0/24"))
    == own_name_rule
  expect as_engineer().broken_by_putting("sample-radio", 1, taken) == overlap_rule
}

test "not even the engineer can add or remove a real customer's request" {
  expect as_engineer().broken_by_putting("ann", 2, request("203.0.113.0/24")) == own_name_rule
  expect as_engineer().broken_by(current => current.requests.remove(("ann", 1))) == as_sent_rule
}

test "a request has the email address of its customer's account" {
  (hers, own) = (with_account(is_by_ann: true), request("203.0.113.0/24"))
  expect hers.broken_by_putting(hers.ann, 2, own) is none
  expect hers.broken_by_putting(hers.ann, 2, Request { ..own, email: "someone.else@example.com" })
    == "a request has the email address of its customer's account"
}

// The rule that's named comes before those that go by the samples' ids.
test "whatever its id, the engineer can't add to an account's requests or remove one" {
  rule = "only its owner adds to an account's requests, and none is removed"
  (engineers, anyones) = (with_account(is_by_ann: false), with_account(each(true, false)))
  expect engineers.broken_by_putting(engineers.ann, 2, request("203.0.113.0/24")) == rule
  expect anyones.broken_by(current => current.requests.remove((anyones.ann, 1))) == rule
}

test "nothing reaches an account that has already ended" {
  hers = with_account(is_by_ann: true)
  ended = request("203.0.113.0/24", each(:revoked, :declined, :withdrawn))
  expect hers.broken_by_putting(hers.ann, 2, ended)
    == "nothing reaches an account that has already ended"
}

test "no request is approved while its account is disabled" {
  var setting = with_account(is_by_ann: false)
  ann = copy setting.ann
  members.disable(edit setting.tx, ann, members.allowed_by_app(), database)
  put(edit setting.before, ann, 2, request("198.18.0.0/24", :approved))
  expect setting.broken_by_putting(ann, 1, request("192.0.2.0/24", :approved))
    == "no request is approved while its account is disabled"
  expect setting.broken_by_putting(ann, 1, request("192.0.2.0/24", :declined)) is none
}

test "no new note has another customer's approved block or email address" {
  rule = "no new note has another customer's approved block or email address"
  for (note, is_discreet) in [
    ("198.18.0.0/22 is taken", false),
    ("Ask someone@example.com", false),
    ("198.18.1.0/24 is only asked for", true),
  ] {
    declined = Request { ..request("198.18.2.0/24", :declined), note }
    expect as_engineer().broken_by_putting("di", 1, declined)
      == if is_discreet { none } else { rule }
  }
}

test "only the engineer enters a route, and it's approved and under its email address" {
  (acme, route) = (unjoined_id("noc@acme.example"), entry("203.0.113.0/24", "NOC@acme.example"))
  engineers = with_account(is_by_ann: false)
  expect engineers.broken_by_putting(acme, 1, route) is none
  expect with_account(is_by_ann: true).broken_by_putting(acme, 1, route) == entering_rule
  for unfair in [
    Request { ..route, status: :waiting },
    Request { ..route, reason: "They asked for it" },
    Request { ..route, email: "noc@acm\u{435}.example" },
  ] {
    expect engineers.broken_by_putting(acme, 1, unfair) == entering_rule
  }

  doubled = engineers.broken_by(current => {
    for number in 1..=2 { put(edit current, acme, number, route) }
  })

  expect doubled == entering_rule
}

test "a customer can't pass their request off as entered" {
  hers = with_account(is_by_ann: true)
  passed_off = Request {
    ..entry("203.0.113.0/24", "someone@example.com"),
    status: each(:waiting, :approved),
  }

  expect hers.broken_by_putting(hers.ann, 2, passed_off) == entering_rule
}

// Each case takes the route from the address that it was entered for, and adds some rows.
test "an entered route is only handed over as it is, once, and to the account that has its address"
    with scenarios {
  (hers, others) = ("SomeOne@example.com", "other@example.com")
  route = entry("203.0.113.0/24", "someone@example.com")
  wider = Request { ..route, block: block("203.0.112.0/23") }
  cases: List<(Text, Bool, List<Request>, Text?)> = [
    (hers, true, [route], none),
    (others, true, [route], entering_rule),
    (hers, false, [route], entering_rule),
    (hers, true, [], as_sent_rule),
    (hers, true, [wider], entering_rule),
    (hers, true, [route, route], entering_rule),
  ]

  for (entered_for, goes_to_ann, added, rule) in cases {
    setting = on_joining(entered_for)
    id = if goes_to_ann { setting.ann } else { unjoined_id(others) }
    broken = setting.broken_by(current => {
      current.requests.remove((unjoined_id(entered_for), 1))
      for at, row in added { put(edit current, id, at + 1, row) }
    })

    expect broken == rule
  }
}
