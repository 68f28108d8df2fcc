// Scenes get their users from `joined`, `signed_in` and `join_by_form`, and from people.tests.
import smtp
import test_tabs { BrowserTab, open_tab }
import server/scenarios {
  Checkpoint, OutgoingCall, Reply, TestClient, anonymous, as_user, becomes_true, checkpoint,
  last_as_reply,
}
import ./main { play }

// `Server.FILE.NAME(…)` makes the call that the page would. A client's `send` sends it and returns
// the result, or fails as it would on the page. `post_call` returns the whole reply.
pub fn joined(name: Str) -> TestClient { joined_as(name, company: name) }

// Their address is made from `name`, and they say that they're `company`.
pub fn joined_as(name: Str, company: Str) -> TestClient {
  joined_from("{name}@example.com", company: company)
}

pub fn joined_from(email: Str, company: Str) -> TestClient {
  since = checkpoint()
  _ = post_join(email, company, none)
  as_user(email).with_login(post_join(email, company, code_sent_to(email, since)))
}

pub fn post_join(email: Str, company: Str, code: Text?) -> Reply {
  anonymous().post_call(Server.account.join(company, email, "a-password", code))
}

pub fn mailed_code(name: Str, since: Checkpoint) -> Text {
  code_sent_to("{name}@example.com", since)
}

// Returns the code in the newest mail to them, which starts with that or with a link that ends in
// it.
pub fn code_sent_to(email: Str, since: Checkpoint) -> Text {
  expect becomes_true(20s, () => not mail_to(email, since).is_empty())
  line = copy last_as_reply(mail_to(email, since)).body.lines()[0]
  Text(line.cut('#').1 else line)
}

// A relay is given the domain in ASCII, and perhaps in capitals.
fn mail_to(email: Str, since: Checkpoint) -> List<OutgoingCall> {
  (user, domain) = email.cut('@')
  at_domain =
    smtp.Address.parse_international("a@{domain else ""}") else panic("it can't be mailed")
  wanted = "{user}{at_domain.with_ascii_domain().as_str()[1..]}".lower_ascii()
  since.outgoing_calls("MAIL").filter(call => call.text.words().list()[1].lower_ascii() == wanted)
}

// The settings in `play` add the engineer, who is `signed_in("engineer")`.
pub fn signed_in(name: Str) -> TestClient { signed_in_from("{name}@example.com") }

pub fn signed_in_from(email: Str) -> TestClient {
  as_user(email).with_login(anonymous().post_call(Server.account.sign_in(email, "a-password")))
}

pub fn join_by_form(tab: BrowserTab, name: Str) {
  tab.click("Create an account")
  tab.type("Email", "{name}@example.com")
  tab.type("Company or name", name)
  tab.type("Password", "a-password")
  since = checkpoint()
  tab.click("Join")
  tab.type("Code", mailed_code(name, since))
  tab.click("Join")
}

pub fn sign_in_by_form(tab: BrowserTab, name: Str, password: Str) {
  tab.type("Email", "{name}@example.com")
  tab.type("Password", password)
  tab.click("Sign in")
}

test "signing in takes the right password, which its owner can change" with scenarios, test_tabs {
  play(() => {
    (_, tab) = (joined("ann"), open_tab("/"))
    sign_in_by_form(tab, "ann", "a-wrong-one")
    expect tab.is_visible("Those details don't match an account.")
    sign_in_by_form(tab, "ann", "a-password")
    tab.visit("/account")
    tab.type("Current password", "a-password")
    tab.type("New password", "another-password")
    tab.click("Change password")
    expect tab.is_visible("Your password has been changed.")
  })
}

test "nobody joins without the code that was mailed to their address" with scenarios {
  play(() => {
    since = checkpoint()
    _ = post_join("ann@example.com", "ann", none)
    code = mailed_code("ann", since)
    expect post_join("bo@example.com", "bo", code).contains("That code is wrong")
    expect anonymous().send(Server.account.sign_in("bo@example.com", "a-password")) fails _
  })
}
