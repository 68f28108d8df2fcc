// Which email addresses are taken, and that one mailbox is one customer, wherever and however its
// address is typed.
import smtp
import tasks
import test_tabs { BrowserTab, css, open_tab }
import server/scenarios { TestClient, anonymous, checkpoint, kill, start, wait }
import ./account
import ./desk
import ./helpers {
  approval, ask_by_form, asked, code_sent_to, declining, follow_link, invite_by_form, join_by_form,
  joined, joined_from, moving, outcomes, page_of, post_join, route, routes_of, save_list,
  sign_in_by_form, signed_in, signed_in_from,
}
import ./main { play }
import ./people
import ./reset
import ./route_list { read_list }

with scenarios, test_tabs

const buch = "noc@bücher.example"
const buch_in_ascii = "noc@xn--bcher-kva.example"

// Measuring the page moves a test to Chromium, whose own handling of a field is what's in question.
fn in_chromium(tab: BrowserTab) -> BrowserTab {
  _ = tab.bounding_box(css("body"))
  tab
}

fn new_browser(name: Str) -> BrowserTab { in_chromium(open_tab("/", browser: name)) }

fn people_screen(engineer: TestClient) -> BrowserTab { in_chromium(engineer.open_tab("/people")) }

fn cards(tab: BrowserTab) -> List<Text> { tab.texts(css(".request > .row:first-child")) }

fn cards_on_signing_in(email: Str) -> List<Text> {
  tab = new_browser("signing in {email}")
  sign_in_by_form(tab, email)
  cards(tab)
}

// ## Which addresses are taken

test "a list takes just the email addresses that joining, inviting and resetting do" {
  play(() => {
    engineer = signed_in("engineer")
    for email in [
      "a@b.c",
      "a@b",
      "a..b@ex.com",
      "a@-ex.com",
      "a@ex_x.com",
      "a@1.2.3.4",
      "\"a\"@ex.com",
      "a@ex.com.",
      "a/b@ex.com",
      "a%b@ex.com",
      "a!b@ex.com",
      "a+b@ex.com",
      "o'b@ex.com",
      "a b@ex.com",
      "a@b@ex.com",
      "a@bücher.example",
      "é@ex.com",
      "a@\u{2603}.example",
      "a@\u{ff45}x.com",
      "a@{"é".repeat(31)}.{"ü".repeat(31)}.com",
      " c@ex.com\u{a0}",
      "a\u{200b}@ex.com",
      "a@ex\u{3002}x.com",
      "a\u{ff20}b@ex.com",
      "<a@ex.com>",
      "a[U+0435]@ex.com",
      "{"a".repeat(64)}@ex.com",
      "{"a".repeat(65)}@ex.com",
      "a@{"x".repeat(64)}.com",
    ] {
      replies = [
        anonymous().post_call(Server.account.join("Cy", email, "a-password", none)),
        anonymous().post_call(Server.reset.send_link(email)),
        engineer.post_call(Server.people.invite("Cy", email, :customer)),
      ]

      is_taken = read_list("192.0.2.0/24, {email}, Cy")[0].mistakes.is_empty()
      expect (email, replies.map(reply => reply.status() == 200))
        == (email, List.filled(3, is_taken))
    }
  })
}

test "an address that's a problem in a list can't be invited" {
  play(() => {
    engineer = signed_in("engineer")
    refusal = "“pat%ops@example.com” isn't a valid email address."
    expect outcomes(engineer, "192.0.2.0/24, pat%ops@example.com, Pat") == ["1: {refusal}"]
    office = people_screen(engineer)
    invite_by_form(office, "Pat", "pat%ops@example.com")
    expect office.has_text(css("form"), refusal)
    expect engineer.send(Server.people.list()).size == 1
  })
}

test "every field for an email address keeps what's typed, and lets it be sent" {
  play(() => {
    engineer = signed_in("engineer")
    save_list(engineer, "192.0.2.0/24, cy@example.com, Cy")
    (client, screen, button) = each(
      (anonymous(), "/", ""),
      (anonymous(), "/", "Create an account"),
      (anonymous(), "/forgot-password", ""),
      (engineer, "/people", ""),
      (engineer, "/routes", "Move 192.0.2.0/24"),
    )
    (tab, field) = (in_chromium(client.open_tab(screen)), css("[name=email]"))
    if not button.is_empty() { tab.click(button) }
    for typed in ["noc@Straße.example", "josé@example.com", "24@ας.שלום"] {
      tab.type(field, typed)
      expect tab.value(field) == typed and tab.count(css("[name=email]:invalid")) == 0
    }
  })
}

test "José joins, has his route, and can reset his password" {
  play(() => {
    jose = "josé@example.com"
    save_list(signed_in("engineer"), "198.19.5.0/24, {jose}, Jose")
    his = new_browser("José's")
    join_by_form(his, jose, "Jose", mailed_to: jose)
    expect cards(his) == ["198.19.5.0/24 Approved"]

    (tab, since) = (open_tab("/forgot-password"), checkpoint())
    tab.type("Email", jose)
    tab.click("Send a link")
    follow_link(code_sent_to(jose, since))
    expect cards_on_signing_in(jose) == ["198.19.5.0/24 Approved"]
  })
}

test "nobody can take another's spelling as their own address" {
  play(() => {
    spelled = each("n[U+043E]c@acme.example", "noc@acm[U+0435].example")
    expect anonymous().send(Server.account.join("Acme", spelled, "a-password", none)) fails _
    expect signed_in("engineer").send(Server.people.invite("Acme", spelled, :customer)) fails _
  })
}

// ## Which of them are one customer

test "a holder whose domain is outside ASCII gets their route, and signs in by either spelling" {
  set_time_limit(2m)
  play(() => {
    (engineer, since) = (signed_in("engineer"), checkpoint())
    save_list(engineer, "198.19.4.0/24, {each(buch, buch_in_ascii)}, Buch")
    theirs = new_browser("Buch's")
    if each(true, false) {
      join_by_form(theirs, buch, "Buch", mailed_to: buch_in_ascii)
    } else {
      invite_by_form(people_screen(engineer), "Buch", buch)
      follow_link(code_sent_to(buch_in_ascii, since))
      sign_in_by_form(theirs, buch)
    }

    expect cards(theirs) == ["198.19.4.0/24 Approved"]
    expect routes_of(engineer) == ["198.19.4.0/24 Buch ({buch_in_ascii})"]
    ask_by_form(theirs, "198.19.4.0/25")
    engineer.send(approval(engineer.send(Server.desk.overview()).waiting[0]))

    kill()
    start([])
    for typed in [buch_in_ascii, " NOC@BÜCHER.example "] {
      expect cards_on_signing_in(typed) == ["198.19.4.0/25 Approved", "198.19.4.0/24 Approved"]
    }
  })
}

test "a note and a move know a customer by either spelling" {
  play(() => {
    (engineer, theirs) = (signed_in("engineer"), new_browser("Buch's"))
    join_by_form(theirs, buch, "Buch", mailed_to: buch_in_ascii)
    ask_by_form(theirs, "198.19.4.0/24")
    engineer.send(approval(engineer.send(Server.desk.overview()).waiting[0]))
    bos = asked(engineer, joined("bo", company: "Bo"), "198.19.4.0/25")
    for typed in [buch, buch_in_ascii] {
      expect engineer.send(declining(bos, note: "Ask {typed} about it.")) fails e
        and e.message.ends_with("Leave out {buch_in_ascii}.")
      expect engineer.send(moving(route(engineer, "198.19.4.0/24"), email: typed)) fails e
        and e.message == "Buch ({buch_in_ascii}) already has 198.19.4.0/24."
    }
  })
}

test "an invitation goes to straße.example, and strasse.example gets nothing" {
  play(() => {
    (engineer, since) = (signed_in("engineer"), checkpoint())
    save_list(engineer, "198.19.6.0/24, noc@straße.example, Street")
    invite_by_form(people_screen(engineer), "Buch", "noc@straße.example")
    code = code_sent_to("noc@xn--strae-oqa.example", since)
    expect since.outgoing_calls("MAIL").size == 1
    expect page_of(joined_from("noc@strasse.example", company: "Stranger")) == []
    follow_link(code)
    expect cards_on_signing_in("noc@straße.example") == ["198.19.6.0/24 Approved"]
  })
}

test "an address that only folds into a holder's gets none of their routes" {
  play(() => {
    save_list(signed_in("engineer"), "192.0.2.0/24, sales@bu\u{308}cher.example, Buch")
    expect page_of(joined_from("\u{17f}ales@bücher.example", company: "Buch")) == []
    expect page_of(joined_from("Sales@bücher.example", company: "Buch")).size == 1
  })
}

test "a domain with a full-width letter is another customer than its plain form" {
  play(() => {
    engineer = signed_in("engineer")
    save_list(engineer, "192.0.2.0/24, noc@\u{ff41}cme.example, Wide")
    expect page_of(joined_from("noc@acme.example", company: "Acme")) == []
    expect routes_of(engineer) == ["192.0.2.0/24 Wide (noc@[U+FF41]cme.example, not joined)"]
  })
}

// Each of these is another domain, though some careless matching takes it for its neighbor.
table Label | small: Str | capital: Str {
  plain     | "strasse"  | "STRASSE"
  sharp     | "straße"   | "STRAẞE"
  bare      | "bucher"   | "BUCHER"
  umlaut    | "bücher"   | "BU\u{308}CHER"
  sigma     | "ασ"       | "ΑΣ"
  end_sigma | "ας"       | "Ας"
}

type Spelling = small | capital | ascii
data Typed { user: Text, label: Label, spelling: Spelling }

// The mail library says which mailbox this is, so the test doesn't lean on the code that it checks.
fn Typed.mailbox(self) -> Text {
  address =
    smtp.Address.parse_international("{@user}@{@label.small}.example") else panic("it's valid")
  Text(address.with_ascii_domain().as_str())
}

fn Typed.text(self) -> Text {
  match @spelling {
    :small => "{@user}@{@label.small}.example"
    :capital => "{@user}@{@label.capital}.EXAMPLE"
    :ascii => @mailbox()
  }
}

// Returns whether that made an account. Its code has to go to that very mailbox.
fn make_account(engineer: TestClient, typed: Typed, is_invited: Bool) -> Bool {
  since = checkpoint()
  if not is_invited {
    _ = post_join(typed.text(), "Buch", none)
    return post_join(typed.text(), "Buch", code_sent_to(typed.mailbox(), since)).status() == 200
  }

  reply = engineer.post_call(Server.people.invite("Buch", typed.text(), :customer))
  if reply.status() != 200 { return false }
  follow_link(code_sent_to(typed.mailbox(), since))
  true
}

fn compare(engineer: TestClient, block: Str, first: Typed, second: Typed, is_first_invited: Bool) {
  is_same = first.mailbox() == second.mailbox()
  line: Text = "{block}, {second.text()}, Buch"
  save_list(engineer, "{block}, {first.text()}, Buch")
  expect (outcomes(engineer, line) == ["1 here"]) == is_same

  expect make_account(engineer, first, is_first_invited)
  expect page_of(signed_in_from(first.text())).size == 1
  expect (outcomes(engineer, line) == ["1 here"]) == is_same
  signing_in = anonymous().post_call(Server.account.sign_in(second.text(), "a-password"))
  expect (signing_in.status() == 200) == is_same

  since = checkpoint()
  anonymous().send(Server.reset.send_link(second.text()))
  wait(5s)
  expect since.outgoing_calls("MAIL").size == Int(is_same)

  expect make_account(engineer, second, not is_first_invited) == not is_same
  expect page_of(signed_in_from(second.text())).size == Int(is_same)
}

test "two addresses are one customer everywhere just when their mail goes to one place" {
  set_time_limit(3m)
  play(() => {
    engineer = signed_in("engineer")
    (one, other, is_first_invited) = (each(Spelling.all), each(Spelling.all), each(true, false))
    for at, label in Label.all {
      for neighbor in [at, at ^ 1] {
        user: Text = "noc{at}{neighbor}"
        first = Typed { user, label, spelling: one }
        second = Typed { user, label: Label.all[neighbor], spelling: other }
        compare(engineer, "44.{at}.{neighbor}.0/24", first, second, is_first_invited)
      }
    }
  })
}

test "if both spellings join at once, there's one account" {
  play(() => {
    since = checkpoint()
    _ = post_join(buch, "Buch", none)
    code = code_sent_to(buch, since)
    simulate(only: [], () => {
      _ = tasks.map_index(2, i => post_join([buch, buch_in_ascii][i], "Buch", code))
      expect signed_in("engineer").send(Server.people.list()).size == 2
    })
  })
}

// ## An account that ADMIN_EMAIL adds

// The library names this account as the setting spells it, as earlier releases named any.
test "an account whose name has its domain outside ASCII is found by either spelling" {
  play(() => {
    start(["ADMIN_EMAIL=NOC@Bücher.example"])
    typed = each(buch, buch_in_ascii)
    engineer = signed_in_from(typed)
    save_list(engineer, "198.19.4.0/24, {typed}, Buch")
    expect page_of(engineer).size == 1
    for is_invited in [true, false] {
      same = Typed {
        user: "noc",
        label: :umlaut,
        spelling: if is_invited { :small } else { :ascii },
      }

      expect not make_account(engineer, same, is_invited)
    }
  })
}

test "ADMIN_EMAIL doesn't add a second account for a mailbox" {
  play(() => {
    (engineer, since) = (signed_in("engineer"), checkpoint())
    _ = joined_from(buch, company: "Buch")
    start(["ADMIN_EMAIL={buch}"])
    expect engineer.send(Server.people.list()).size == 2
    expect signed_in_from(buch).send(Server.account.me()).role is :customer
    expect since.was_logged("already has an account")
  })
}

test "an account that ADMIN_EMAIL made can sign in, even if a list wouldn't take its address" {
  play(() => {
    start(["ADMIN_EMAIL=pat%ops@example.com"])
    expect signed_in_from("pat%ops@example.com").send(Server.account.me()).role is :engineer
  })
}
