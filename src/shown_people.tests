// The engineer can tell two people apart, even if they have one name or their email addresses look
// the same. test/drawn_order.py measures how Chromium draws them.
import test_tabs { BrowserTab, css }
import server/scenarios { TestClient, checkpoint, last_as_reply, wait }
import ./helpers {
  Provider, approval, ask, asked, fill_move, granted, invite, joined, joined_from, revocation,
  route, save_list, signed_in, with_acme_and_bo,
}
import ./main { play }

with scenarios, test_tabs

// Takes the engineer to everything that tells her who Ann or Bo is, and calls `look` at each stop.
// Returns the refusal that names Ann.
fn tour(ann: TestClient, bo: TestClient, width: Int, look: fn(BrowserTab)) -> Text {
  engineer = signed_in("engineer")
  _ = granted(engineer, ann, "198.18.4.0/22")

  // These lie in her block, are her block, surround it, and are rivals for a free one.
  for text in ["198.18.5.0/24", "198.18.4.0/22", "198.18.0.0/16"] { ask(bo, text) }
  (_, bos) = (asked(engineer, ann, "198.19.0.0/24"), asked(engineer, bo, "198.19.0.0/25"))
  tab = engineer.open_tab("/desk")
  tab.resize(width, 900)
  look(tab)
  tab.click(css(".desk-card:nth-child(4) button", text: "Approve"))
  look(tab)
  tab.click("Approve")
  expect tab.screen().contains("Approved 198.19.0.0/24")
  look(tab)
  tab.click(css(".desk-card:first-child button", text: "Decline…"))
  look(tab)

  refused = engineer.post_call(approval(bos))
  expect refused.status() == 400
  tab.visit("/routes")
  tab.type("Who gets this address?", "198.18.4.1")
  tab.click("Revoke 198.19.0.0/24")
  tab.type("Note to the customer", "Sold in March.")
  tab.click("Revoke")
  expect tab.screen().contains("Revoked 198.19.0.0/24")
  look(tab)
  tab.click("Move 198.18.4.0/22")
  look(tab)
  fill_move(tab, ["cy@example.com", "Acme", "Sold in April."])
  tab.click("Move")
  expect tab.screen().contains("Moved 198.18.4.0/22")
  look(tab)
  for screen in ["/history", "/people"] {
    tab.visit(screen)
    look(tab)
  }

  tab.click(css("tbody tr:first-child button", text: "Make engineer"))
  look(tab)
  refused.text_at("message")
}

// ## Names

test "the sentence says which of two customers with one name would lose the addresses" {
  play(() => {
    engineer = signed_in("engineer")
    (ann, bo) = (joined("ann", company: "Acme"), joined("bo", company: "Acme"))
    _ = (granted(engineer, ann, "198.18.1.0/24"), granted(engineer, bo, "198.18.2.0/24"))
    cy = joined("cy")
    for text in ["198.18.1.0/25", "198.18.2.0/25"] { ask(cy, text) }
    expect engineer.open_tab("/desk").texts(css(".verdict strong")) == [
      "Would take over 128 addresses from Acme (ann@example.com).",
      "Would take over 128 addresses from Acme (bo@example.com).",
    ]
  })
}

// Returns what follows each "Acme" on the screen that has no email address after it. An avatar and
// a bar on the map are let off, since the heading and the legend say who they are.
fn unaddressed(tab: BrowserTab) -> List<Text> {
  screen = tab.screen().replace("(Acme)", "").replace("Acme198.", "")
  expect screen.contains("Acme")
  following = screen.split_text("Acme").list()[1..].map(rest => Text(rest.first_bytes(20)))
  following.filter(rest => not rest.contains("@example.com"))
}

test "wherever the engineer is told a customer's name, she's told their address too" {
  set_time_limit(2m)
  play(() => {
    (ann, bo) = (joined("ann", company: "Acme"), joined("bo", company: "Acme"))
    refused = tour(ann, bo, each(900, 1400), tab => { expect unaddressed(tab) == [] })
    expect refused.contains("Acme (ann@example.com)")
  })
}

// U+202E makes a browser draw the rest of the line from right to left.
test "a customer's name can't turn around the address or the block that follows it" {
  play(() => {
    ask(joined("ann"), "192.0.2.0/24")
    ask(joined("bo", company: "Acme\u{202e}"), "192.0.2.0/25")
    desk = signed_in("engineer").open_tab("/desk")
    expect desk.texts(css(".requester strong")) == ["ann", "Acme"]
    expect not desk.screen().contains("\u{202e}")
  })
}

// ## Email addresses outside ASCII

test "a stranger with a Cyrillic letter in their address doesn't pass for the customer" {
  play(() => {
    Provider { engineer, .. } = with_acme_and_bo()
    ask(joined_from("noc@acm\u{435}.example", company: "Acme"), "198.18.2.0/24")
    tab = engineer.open_tab("/desk")
    expect tab.texts(css(".requester small"))[1].starts_with("noc@xn--acm-tdd.example ")
    expect tab.texts(css(".verdict strong"))[1]
      == "Would take over 256 addresses from Acme (noc@acme.example)."
    tab.visit("/people")
    expect tab.is_visible("noc@acme.example") and tab.is_visible("noc@xn--acm-tdd.example")
  })
}

test "a customer's address outside ASCII is spelled out for her, and still gets their mail" {
  play(() => {
    (engineer, buch) = (signed_in("engineer"), joined_from("noc@bücher.example", company: "Buch"))
    since = checkpoint()
    _ = granted(engineer, buch, "198.19.4.0/24")
    wait(1m)

    // That's how a relay is given bücher.example.
    expect last_as_reply(since.outgoing_calls("MAIL noc@xn--bcher-kva.example"))
      .contains("approved your block 198.19.4.0/24")

    tab = engineer.open_tab("/routes")
    tab.type("Who gets this address?", "198.19.4.1")
    expect tab.texts(css(".lookup p"))
      == ["198.19.4.1 goes to Buch (noc@xn--bcher-kva.example), by 198.19.4.0/24."]
  })
}

// Each address has a letter from outside ASCII on both sides of its @.
test "every email address that the engineer is shown is in plain ASCII" {
  play(() => {
    ann = joined_from("\u{430}nn@ex\u{430}mple.com", company: "Acme")
    bo = joined_from("b\u{43e}@example.c\u{43e}m", company: "Acme")
    refused = tour(ann, bo, 1400, tab => {
      addresses = tab.screen().words().list().filter(word => word.has('@'))
      expect addresses.any(address => address.contains("[U+04"))
      expect addresses.filter(address => not address.is_ascii()) == []
    })

    expect refused.contains("Acme ([U+0430]nn@xn--exmple-4nf.com)")
  })
}

// ## Holders who haven't joined

test "a preview and Routes mark such a holder alike, but only Routes counts a block's addresses" {
  play(() => {
    tab = signed_in("engineer").open_tab("/routes/enter")
    tab.paste("List of routes", "192.0.2.0/24, noc@acme.example, Acme")
    tab.click("Preview")
    (block, holder) = ("192.0.2.0/24 192.0.2.0 to 192.0.2.255", "Acme noc@acme.example, not joined")
    expect tab.texts(css("td .cell")) == [block, holder, "New"]

    // On a tablet, only a preview has room for the range.
    tab.resize(900, 900)
    expect tab.is_visible("192.0.2.0 to 192.0.2.255")
    tab.click("Save these routes")
    expect not tab.is_visible("192.0.2.0 to 192.0.2.255 · 256 addresses")
    tab.resize(1400, 900)
    expect tab.is_visible("192.0.2.0 to 192.0.2.255 · 256 addresses")
    expect tab.texts(css("td .cell")) == ["{block} · 256 addresses", holder]
  })
}

test "People marks an invitee only if a route was entered for them, even one that was revoked" {
  play(() => {
    engineer = signed_in("engineer")
    save_list(engineer, "192.0.2.0/24, noc@acme.example, Acme")
    if each(false, true) { engineer.send(revocation(route(engineer, "192.0.2.0/24"))) }
    _ = (invite(engineer, "Acme", "noc@acme.example"), invite(engineer, "Di", "di@example.com"))
    tab = engineer.open_tab("/people")
    expect tab.texts(css("td .written"))
      == ["noc@acme.example (not joined)", "di@example.com", "engineer@example.com"]
    expect tab.texts(css("td .badge.warning")) == ["invited", "invited"]
    tab.click("Make noc@acme.example engineer")
    expect tab.is_visible("Make noc@acme.example (not joined) an engineer?")
  })
}
