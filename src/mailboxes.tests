// One mailbox is one customer, wherever and however its address is typed.
import test_tabs { BrowserTab, css, open_tab }
import server/scenarios { TestClient, anonymous, checkpoint, kill, start }
import ./account { code_sent_to, joined_as, joined_from, signed_in }
import ./decisions { approval, asked, granted }
import ./desk
import ./entering { outcomes, page_of, routes_of, save_list }
import ./handing_over { route }
import ./main { play }
import ./moving { moving }
import ./people
import ./requests { ask_by_form }
import ./reset

with scenarios, test_tabs

const buch = "noc@bücher.example"
const buch_in_ascii = "noc@xn--bcher-kva.example"

// Measuring the page moves a test to Chromium, whose own handling of a field is what's in question.
fn in_chromium(tab: BrowserTab) -> BrowserTab {
  _ = tab.bounding_box(css("body"))
  tab
}

// `mailed_to` is the address as a relay is given it.
fn joined_by_typing(email: Str, mailed_to: Str) -> BrowserTab {
  (tab, since) = (in_chromium(open_tab("/", browser: "joining {email}")), checkpoint())
  tab.click("Create an account")
  tab.type("Email", email)
  tab.type("Company or name", "Buch")
  tab.type("Password", "a-password")
  tab.click("Join")
  tab.type("Code", code_sent_to(mailed_to, since))
  tab.click("Join")
  tab
}

fn invite_by_typing(engineer: TestClient, email: Str) -> BrowserTab {
  office = in_chromium(engineer.open_tab("/people"))
  office.type("Their name", "Buch")
  office.type("Their email", email)
  office.click("Invite")
  office
}

fn signed_in_by_typing(email: Str) -> BrowserTab {
  tab = in_chromium(open_tab("/", browser: "signing in {email}"))
  tab.type("Email", email)
  tab.type("Password", "a-password")
  tab.click("Sign in")
  tab
}

fn cards(tab: BrowserTab) -> List<Text> { tab.texts(css(".request > .row:first-child")) }

test "a holder whose domain is outside ASCII gets their route, and signs in by either spelling" {
  set_time_limit(2m)
  play(() => {
    (engineer, since) = (signed_in("engineer"), checkpoint())
    save_list(engineer, "198.19.4.0/24, {each(buch, buch_in_ascii)}, Buch")
    theirs = if each(true, false) {
      joined_by_typing(buch, mailed_to: buch_in_ascii)
    } else {
      _ = invite_by_typing(engineer, buch)
      anonymous().send(Server.reset.set_password(code_sent_to(buch_in_ascii, since), "a-password"))
      signed_in_by_typing(buch)
    }

    expect cards(theirs) == ["198.19.4.0/24 Approved"]
    expect routes_of(engineer) == ["198.19.4.0/24 Buch ({buch_in_ascii})"]
    ask_by_form(theirs, "198.19.4.0/25")
    engineer.send(approval(engineer.send(Server.desk.overview()).waiting[0]))

    kill()
    start([])
    for typed in [buch_in_ascii, " NOC@BÜCHER.example "] {
      expect cards(signed_in_by_typing(typed))
        == ["198.19.4.0/25 Approved", "198.19.4.0/24 Approved"]
    }
  })
}

test "a note and a move know a customer by either spelling" {
  play(() => {
    (engineer, theirs) = (signed_in("engineer"), joined_by_typing(buch, mailed_to: buch_in_ascii))
    ask_by_form(theirs, "198.19.4.0/24")
    engineer.send(approval(engineer.send(Server.desk.overview()).waiting[0]))
    bos = asked(engineer, joined_as("bo", company: "Bo"), "198.19.4.0/25")
    for typed in [buch, buch_in_ascii] {
      declining = Server.decisions.decline(bos.customer.id, bos.number, "Ask {typed} about it.")
      expect engineer.send(declining) fails e and e.message.ends_with("Leave out {buch_in_ascii}.")
      expect engineer.send(moving(route(engineer, "198.19.4.0/24"), email: typed)) fails e
        and e.message == "Buch ({buch_in_ascii}) already has 198.19.4.0/24."
    }
  })
}

test "an invitation goes to straße.example, and strasse.example gets nothing" {
  play(() => {
    (engineer, since) = (signed_in("engineer"), checkpoint())
    save_list(engineer, "198.19.6.0/24, noc@straße.example, Street")
    _ = invite_by_typing(engineer, "noc@straße.example")
    code = code_sent_to("noc@xn--strae-oqa.example", since)
    expect since.outgoing_calls("MAIL").size == 1
    expect page_of(joined_from("noc@strasse.example", company: "Stranger")) == []
    anonymous().send(Server.reset.set_password(code, "a-password"))
    expect cards(signed_in_by_typing("noc@straße.example")) == ["198.19.6.0/24 Approved"]
  })
}

test "José joins, has his route, and can reset his password" {
  play(() => {
    jose = "josé@example.com"
    save_list(signed_in("engineer"), "198.19.5.0/24, {jose}, Jose")
    expect cards(joined_by_typing(jose, mailed_to: jose)) == ["198.19.5.0/24 Approved"]

    (tab, since) = (open_tab("/forgot-password"), checkpoint())
    tab.type("Email", jose)
    tab.click("Send a link")
    anonymous().send(Server.reset.set_password(code_sent_to(jose, since), "a-password"))
    expect cards(signed_in_by_typing(jose)) == ["198.19.5.0/24 Approved"]
  })
}

test "an address that's a problem in a list can't be invited" {
  play(() => {
    engineer = signed_in("engineer")
    refusal = "“pat%ops@example.com” isn't a valid email address."
    expect outcomes(engineer, "192.0.2.0/24, pat%ops@example.com, Pat") == ["1: {refusal}"]
    expect invite_by_typing(engineer, "pat%ops@example.com").has_text(css("form"), refusal)
    expect engineer.send(Server.people.list()).size == 1
  })
}
