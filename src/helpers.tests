// What the scenes share. A helper that only one file uses stays in that file, and `play`, which
// starts the server, is in main.tests.
//
// `Server.FILE.NAME(…)` makes the call that the page would. A client's `send` sends it and returns
// the result, or fails as it would on the page. `post_call` returns the whole reply.
import smtp
import test_tabs { BrowserTab }
import server/scenarios {
  Checkpoint, OutgoingCall, Reply, TestClient, anonymous, as_user, becomes_true, checkpoint,
  last_as_reply,
}
import ./account
import ./people
import ./reset
import ./roles { Role }

// ## Accounts

// The settings in `play` add the engineer, who is `signed_in("engineer")`.
pub fn signed_in(name: Str) -> TestClient { signed_in_from("{name}@example.com") }

pub fn signed_in_from(email: Str) -> TestClient {
  as_user(email).with_login(anonymous().post_call(Server.account.sign_in(email, "a-password")))
}

// Their address is made from `name`, and they may say that they're `company`.
pub fn joined(name: Str, company: Str? = none) -> TestClient {
  joined_from("{name}@example.com", company: company else name)
}

pub fn joined_from(email: Str, company: Str) -> TestClient {
  since = checkpoint()
  _ = post_join(email, company, none)
  as_user(email).with_login(post_join(email, company, code_sent_to(email, since)))
}

pub fn post_join(email: Str, company: Str, code: Text?) -> Reply {
  anonymous().post_call(Server.account.join(company, email, "a-password", code))
}

// Returns someone whom the engineer has invited, and their account's id.
pub fn invited(name: Str, role: Role = :customer) -> (TestClient, Text) {
  (engineer, email): (TestClient, Text) = (signed_in("engineer"), "{name}@example.com")
  follow_link(invite(engineer, name, email, role))
  (signed_in(name), id_of(engineer, email))
}

// Returns the code in their link.
pub fn invite(engineer: TestClient, name: Str, email: Str, role: Role = :customer) -> Text {
  since = checkpoint()
  engineer.send(Server.people.invite(name, email, role))
  code_sent_to(email, since)
}

// Accepts an invitation, or resets a password.
pub fn follow_link(code: Str) {
  anonymous().send(Server.reset.set_password(code, "a-password"))
}

pub fn id_of(engineer: TestClient, email: Str) -> Text {
  everyone = engineer.send(Server.people.list())
  copy (everyone.first_where(it => it.email == email) else panic("it isn't listed")).id
}

// Returns the code in the newest mail to them, which starts with that or with a link that ends in
// it.
pub fn code_sent_to(email: Str, since: Checkpoint) -> Text {
  expect becomes_true(20s, () => not mail_to(email, since).is_empty())
  line = copy last_as_reply(mail_to(email, since)).body.lines()[0]
  Text(line.cut('#').1 else line)
}

// A relay is given the domain in ASCII, and perhaps in capitals.
fn mail_to(email: Str, since: Checkpoint) -> List<OutgoingCall> {
  (user, domain) = email.cut('@')
  at_domain =
    smtp.Address.parse_international("a@{domain else ""}") else panic("it can't be mailed")
  wanted = "{user}{at_domain.with_ascii_domain().as_str()[1..]}".lower_ascii()
  since.outgoing_calls("MAIL").filter(call => call.text.words().list()[1].lower_ascii() == wanted)
}

// ## Filling in forms

pub fn sign_in_by_form(tab: BrowserTab, email: Str, password: Str = "a-password") {
  tab.type("Email", email)
  tab.type("Password", password)
  tab.click("Sign in")
}

// `mailed_to` is the address as a relay is given it.
pub fn join_by_form(tab: BrowserTab, email: Str, company: Str, mailed_to: Str) {
  since = checkpoint()
  tab.click("Create an account")
  tab.type("Email", email)
  tab.type("Company or name", company)
  tab.type("Password", "a-password")
  tab.click("Join")
  tab.type("Code", code_sent_to(mailed_to, since))
  tab.click("Join")
}

pub fn invite_by_form(office: BrowserTab, name: Str, email: Str) {
  office.type("Their name", name)
  office.type("Their email", email)
  office.click("Invite")
}
