// What the scenes share. A helper that only one file uses stays in that file, and `play`, which
// starts the server, is in main.tests.
//
// `Server.FILE.NAME(…)` makes the call that the page would. A client's `send` sends it and returns
// the result, or fails as it would on the page. `post_call` returns the whole reply.
import calls { ExportCall }
import smtp
import test_tabs { BrowserTab }
import server/scenarios {
  Checkpoint, OutgoingCall, Reply, TestClient, anonymous, as_user, becomes_true, checkpoint,
  last_as_reply, wait,
}
import ../share/blocks { block }
import ../share/customers { Customer }
import ../share/statuses { Status }
import ./account
import ./decisions
import ./desk { Entry }
import ./entering
import ./moving
import ./people
import ./requests
import ./reset
import ./roles { Role }

// ## Accounts

// The settings in `play` add the engineer, who is `signed_in("engineer")`.
pub fn signed_in(name: Str) -> TestClient { signed_in_from("{name}@example.com") }

pub fn signed_in_from(email: Str) -> TestClient {
  as_user(email).with_login(anonymous().post_call(Server.account.sign_in(email, "a-password")))
}

// Their address is made from `name`, and they may say that they're `company`.
pub fn joined(name: Str, company: Str? = none) -> TestClient {
  joined_from("{name}@example.com", company: company else name)
}

pub fn joined_from(email: Str, company: Str) -> TestClient {
  since = checkpoint()
  _ = post_join(email, company, none)
  as_user(email).with_login(post_join(email, company, code_sent_to(email, since)))
}

pub fn post_join(email: Str, company: Str, code: Text?) -> Reply {
  anonymous().post_call(Server.account.join(company, email, "a-password", code))
}

// Returns someone whom the engineer has invited, and their account's id.
pub fn invited(name: Str, role: Role = :customer) -> (TestClient, Text) {
  (engineer, email): (TestClient, Text) = (signed_in("engineer"), "{name}@example.com")
  follow_link(invite(engineer, name, email, role))
  (signed_in(name), id_of(engineer, email))
}

// Returns the code in their link.
pub fn invite(engineer: TestClient, name: Str, email: Str, role: Role = :customer) -> Text {
  since = checkpoint()
  engineer.send(Server.people.invite(name, email, role))
  code_sent_to(email, since)
}

// Accepts an invitation, or resets a password.
pub fn follow_link(code: Str) {
  anonymous().send(Server.reset.set_password(code, "a-password"))
}

pub fn id_of(engineer: TestClient, email: Str) -> Text {
  everyone = engineer.send(Server.people.list())
  copy (everyone.first_where(it => it.email == email) else panic("it isn't listed")).id
}

// Returns the code in the newest mail to them, which starts with that or with a link that ends in
// it.
pub fn code_sent_to(email: Str, since: Checkpoint) -> Text {
  expect becomes_true(20s, () => not mail_to(email, since).is_empty())
  line = copy last_as_reply(mail_to(email, since)).body.lines()[0]
  Text(line.cut('#').1 else line)
}

// A relay is given the domain in ASCII, and perhaps in capitals.
fn mail_to(email: Str, since: Checkpoint) -> List<OutgoingCall> {
  (user, domain) = email.cut('@')
  at_domain =
    smtp.Address.parse_international("a@{domain else ""}") else panic("it can't be mailed")
  wanted = "{user}{at_domain.with_ascii_domain().as_str()[1..]}".lower_ascii()
  since.outgoing_calls("MAIL").filter(call => call.text.words().list()[1].lower_ascii() == wanted)
}

// ## Requests and decisions

pub fn ask(customer: TestClient, text: Str) {
  customer.send(Server.requests.send(block(text), "For our office"))
}

// Has a customer ask for a block, and returns the request as the engineer sees it.
pub fn asked(engineer: TestClient, customer: TestClient, text: Str) -> Entry {
  ask(customer, text)
  waiting = engineer.send(Server.desk.overview()).waiting
  copy (waiting.last_where(entry => entry.block.text() == text) else panic("it isn't listed"))
}

pub fn granted(engineer: TestClient, customer: TestClient, text: Str) -> Entry {
  entry = asked(engineer, customer, text)
  engineer.send(approval(entry))
  entry
}

pub fn approval(entry: Entry) -> ExportCall<()> {
  Server.decisions.approve(entry.customer.id, entry.number)
}

pub fn declining(entry: Entry, note: Str = "Please check the block.") -> ExportCall<()> {
  Server.decisions.decline(entry.customer.id, entry.number, note)
}

pub fn revocation(entry: Entry, note: Str = "Your contract has ended.") -> ExportCall<()> {
  Server.decisions.revoke(entry.customer.id, entry.number, note)
}

pub fn disabling(entry: Entry) -> ExportCall<()> {
  Server.people.set_disabled(entry.customer.id, true)
}

pub fn enabling(entry: Entry) -> ExportCall<()> {
  Server.people.set_disabled(entry.customer.id, false)
}

pub fn statuses_of(customer: TestClient) -> List<Status> {
  customer.send(Server.requests.mine()).map(request => request.status)
}

// What a customer's page has.
pub fn page_of(customer: TestClient) -> List<Text> {
  customer.send(Server.requests.mine()).map(it => "{it.block.text()} {it.status.name}: {it.reason}")
}

// ## Routes, lists and moves

// The approval of this block, as the engineer sees it.
pub fn route(engineer: TestClient, text: Str) -> Entry {
  routes = engineer.send(Server.desk.routes())
  copy (routes.first_where(entry => entry.block.text() == text) else panic("it isn't approved"))
}

// Each approved block, with its holder.
pub fn routes_of(engineer: TestClient) -> List<Text> {
  approved = engineer.send(Server.desk.routes())
  approved.map(entry => "{entry.block.text()} {entry.customer.label()}").sorted()
}

// Each line's number and outcome, with any problem's message.
pub fn outcomes(engineer: TestClient, text: Str) -> List<Text> {
  engineer.send(Server.entering.preview(text)).map(line => match line.outcome {
    :problem(message) => "{line.number}: {message}"
    :already_here(_) => "{line.number} here"
    :approves(_) => "{line.number} approves"
    :new(false) => "{line.number} new"
    :new(true) => "{line.number} new, was revoked"
  })
}

pub fn save_list(engineer: TestClient, text: Str) { _ = engineer.send(Server.entering.save(text)) }

// By default it goes to Cy, by another spelling and name than those of Cy's account.
pub fn moving(
  entry: Entry,
  email: Str = "CY@example.com",
  name: Str = "Somebody",
  note: Str = "Sold, as you asked.",
) -> ExportCall<Customer> {
  Server.moving.move(entry.customer.id, entry.number, email, name, note)
}

// ## Filling in forms

pub fn sign_in_by_form(tab: BrowserTab, email: Str, password: Str = "a-password") {
  tab.type("Email", email)
  tab.type("Password", password)
  tab.click("Sign in")
}

// `mailed_to` is the address as a relay is given it.
pub fn join_by_form(tab: BrowserTab, email: Str, company: Str, mailed_to: Str) {
  since = checkpoint()
  tab.click("Create an account")
  tab.type("Email", email)
  tab.type("Company or name", company)
  tab.type("Password", "a-password")
  tab.click("Join")
  tab.type("Code", code_sent_to(mailed_to, since))
  tab.click("Join")
}

pub fn invite_by_form(office: BrowserTab, name: Str, email: Str) {
  office.type("Their name", name)
  office.type("Their email", email)
  office.click("Invite")
}

pub fn ask_by_form(tab: BrowserTab, text: Str) {
  tab.type("Address block", text)
  tab.type("What's it for?", "For our office")
  tab.click("Send request")
}

pub const move_labels: List<Text> = [
  "New holder's email address",
  "New holder's name",
  "Note to the present holder",
]

pub fn fill_move(tab: BrowserTab, fields: [Text]) {
  for i, label in move_labels { tab.type(label, fields[i]) }
}

// ## Where a scene can start

// The engineer, and Bo, who has an account.
pub fn with_bo() -> (TestClient, TestClient) {
  (signed_in("engineer"), joined("bo", company: "Bo"))
}

// Acme has 198.18.0.0/22 approved, and Bo's request, `bos`, is waiting for a part of it.
pub data Provider { engineer: TestClient, acme: TestClient, bo: TestClient, bos: Entry }

pub fn with_acme_and_bo() -> Provider {
  engineer = signed_in("engineer")
  (acme, bo) = (joined_from("noc@acme.example", company: "Acme"), joined("bo", company: "Bo"))
  _ = granted(engineer, acme, "198.18.0.0/22")
  bos = asked(engineer, bo, "198.18.1.0/24")
  Provider { engineer, acme, bo, bos }
}

// Acme has a block and a part of it, in two spellings, and one line twice. Bo's name has a comma.
pub const the_list = """
  # From the old spreadsheet
  198.18.0.0/22, noc@acme.example, Acme

  198.18.2.0/24, NOC@Acme.example, ACME Ltd
  198.19.0.0/24, bo@example.com, Robert, Sons & Co
  198.18.0.0/22, noc@acme.example, Acme
  """

pub const unjoined_acme = "Acme (noc@acme.example, not joined)"

// What `routes_of` gives once that list is saved, if Bo has an account.
pub const as_listed: List<Text> = [
  "198.18.0.0/22 {unjoined_acme}",
  "198.18.2.0/24 {unjoined_acme}",
  "198.19.0.0/24 Bo (bo@example.com)",
]

// Each line but the last is a problem, if Bo has 198.19.0.0/24.
pub const bad_list = """
  192.0.2.0/24, cy@example.com, Cy
  192.0.2.128/25, di@example.com, Di
  198.19.0.0/23, cy@example.com, Cy
  203.0.113.5/24, cy@example.com, Cy
  198.51.100.0/24, cy.example.com, Cy
  198.18.8.0/24, cy@example.com
  198.18.9.0/24, noc@bücher.example, Buch
  """

// Bo has `sold` and one more route, and their mail has gone. Cy has an account and no requests.
pub data Sale { engineer: TestClient, bo: TestClient, cy: TestClient, sold: Entry }

pub fn before_the_sale() -> Sale {
  ((engineer, bo), cy) = (with_bo(), joined("cy", company: "Cy"))
  sold = granted(engineer, bo, "198.19.0.0/24")
  _ = granted(engineer, bo, "203.0.113.0/24")
  wait(1m)
  Sale { engineer, bo, cy, sold }
}

pub const bos_routes: List<Text> = [
  "198.19.0.0/24 Bo (bo@example.com)",
  "203.0.113.0/24 Bo (bo@example.com)",
]

pub const after_the_sale: List<Text> = [
  "198.19.0.0/24 Cy (cy@example.com)",
  "203.0.113.0/24 Bo (bo@example.com)",
]

// How many mails Bo has got, how many Cy has, and how many have gone in all.
pub fn mails(since: Checkpoint) -> List<Int> {
  wait(1m)
  ["MAIL bo@example.com", "MAIL cy@example.com", "MAIL"].map(to => since.outgoing_calls(to).size)
}
