// The engineer's note can't give a customer another's block or email address.
import test_tabs { css }
import server/scenarios { checkpoint, wait }
import ../share/statuses { Status }
import ./helpers {
  Provider, approval, ask, asked, declining, disabling, granted, joined, joined_from, moving,
  revocation, route, save_list, signed_in, statuses_of, with_acme_and_bo, with_bo,
}
import ./main { play }
import ./requests
import ./samples

with scenarios, test_tabs

test "a note with another customer's block or address is refused, and stays in its dialog" {
  play(() => {
    Provider { engineer, bo, .. } = with_acme_and_bo()
    since = checkpoint()
    desk = engineer.open_tab("/desk")
    desk.click("Decline 198.18.1.0/24 for Bo (bo@example.com)")
    for (note, found) in [
      ("It's more specific than their 198.18.0.0/22, so it would win.", "198.18.0.0/22"),
      ("Ask (NOC@Acme.example).", "noc@acme.example"),
      (
        "Would take over 256 addresses from Acme (noc@acme.example). It's in their 198.18.0.0/22.",
        "198.18.0.0/22, noc@acme.example",
      ),
    ] {
      desk.type("Note to the customer", note)
      desk.click("Decline")
      wait(1m)
      expect desk.has_text(css("dialog"), "would give another customer away. Leave out {found}.")
      expect desk.value(css("textarea")) == note and statuses_of(bo) == [:waiting]
      expect since.outgoing_calls("MAIL bo@example.com").is_empty()
    }

    desk.type("Note to the customer", "Please check 198.18.1.0/24 for a typo.")
    desk.click("Decline")
    expect desk.count(css("dialog")) == 0
    expect bo.send(Server.requests.mine())[0].note == "Please check 198.18.1.0/24 for a typo."
  })
}

test "a note may name the very block that's being decided" {
  play(() => {
    Provider { engineer, bo, bos, .. } = with_acme_and_bo()
    note = "We can't route 198.18.0.0/22 for you."
    engineer.send(declining(asked(engineer, bo, "198.18.0.0/22"), note: note))
    expect engineer.send(declining(bos, note: note)) fails e and e.message.contains("198.18.0.0/22")
    expect statuses_of(bo) == [:declined, :waiting]
  })
}

test "a note may have a longer block or address, and an engineer's address but not her block" {
  play(() => {
    Provider { engineer, bo, bos, .. } = with_acme_and_bo()
    _ = granted(engineer, engineer, "192.0.2.0/24")
    _ = granted(engineer, joined("cy", company: "Cy"), "98.19.0.0/24")
    for text in ["98.19.0.0/24", "192.0.2.0/24"] {
      expect engineer.send(declining(bos, note: "Did you mean {text}?")) fails e
        and e.message.contains(text)
    }

    engineer.send(
      declining(
        bos,
        note: "Did you mean 198.19.0.0/24? Write to engineer@example.com or to thenoc@acme.example.",
      )
    )
    expect statuses_of(bo) == [:declined]
  })
}

test "revoking with such a note is refused too" {
  play(() => {
    Provider { engineer, bo, .. } = with_acme_and_bo()
    _ = granted(engineer, bo, "198.19.0.0/24")
    tab = engineer.open_tab("/routes")
    tab.click("Revoke 198.19.0.0/24")
    tab.type("Note to the customer", "This goes to noc@acme.example.")
    tab.click("Revoke")
    expect tab.has_text(css("dialog"), "Leave out noc@acme.example.")
    expect tab.value(css("textarea")) == "This goes to noc@acme.example."
    expect statuses_of(bo) == [:approved, :waiting]

    tab.type("Note to the customer", "Your contract has ended.")
    tab.click("Revoke")
    expect statuses_of(bo) == [:revoked, :waiting]
  })
}

test "an address is found as it was typed and as the desk spells it, and is named in ASCII" {
  play(() => {
    Provider { engineer, bos, .. } = with_acme_and_bo()
    ask(joined_from("noc@acm\u{435}.example", company: "Acme"), "198.18.2.0/24")
    for domain in ["acm[U+0435]", "acm\u{435}", "xn--acm-tdd"] {
      expect engineer.send(declining(bos, note: "Ask noc@{domain}.example.")) fails e
        and e.message.ends_with("Leave out noc@xn--acm-tdd.example.")
    }
  })
}

test "a sample counts as a customer" {
  play(() => {
    Provider { engineer, bos, .. } = with_acme_and_bo()
    engineer.send(Server.samples.load())
    for secret in ["198.18.16.0/21", "network@hospital.example"] {
      expect engineer.send(declining(bos, note: secret)) fails e and e.message.contains(secret)
    }
  })
}

test "only another's approved block is a secret, and their address while a request is open" {
  play(() => {
    Provider { engineer, bos, .. } = with_acme_and_bo()
    cy = joined("cy", company: "Cy")
    cys = asked(engineer, cy, "198.19.0.0/24")
    status = each(Status.all)
    if status is :approved | :revoked { engineer.send(approval(cys)) }
    if status is :revoked { engineer.send(revocation(cys)) }
    if status is :declined { engineer.send(declining(cys)) }
    if status is :withdrawn { cy.send(Server.requests.withdraw(1)) }

    // Setting a request aside doesn't give up its customer's privacy.
    if each(false, true) { engineer.send(disabling(cys)) }
    reply =
      engineer.post_call(declining(bos, note: "198.19.0.0/24, cy@example.com or CY@example.com"))
    match status {
      :approved => expect reply.contains("Leave out 198.19.0.0/24, cy@example.com.")
      :waiting => expect reply.contains("Leave out cy@example.com.")
      else => expect reply.status() == 200
    }
  })
}

test "a customer can be told their own blocks and address, and the note stays once they're another's" {
  play(() => {
    Provider { engineer, acme, bo, bos } = with_acme_and_bo()
    held = granted(engineer, bo, "198.19.0.0/24")
    note = "We already route 198.19.0.0/24 for bo@example.com."
    engineer.send(declining(bos, note: note))
    engineer.send(revocation(held))
    _ = granted(engineer, acme, "198.19.0.0/24")
    expect bo.send(Server.requests.mine())[1].note == note
  })
}

test "an address is named once, however many requests it has" {
  play(() => {
    Provider { engineer, acme, bos, .. } = with_acme_and_bo()
    ask(acme, "198.19.0.0/24")
    expect engineer.send(declining(bos, note: "noc@acme.example")) fails e
      and e.message.ends_with("Leave out noc@acme.example.")
  })
}

test "a note is checked even if its holder will never read it, in a revocation and in a move" {
  play(() => {
    (engineer, _) = with_bo()
    save_list(engineer, "192.0.2.0/24, noc@acme.example, Acme")
    save_list(engineer, "198.19.0.0/24, bo@example.com, Bo\n198.51.100.0/24, di@example.com, Di")
    acmes = route(engineer, "192.0.2.0/24")
    expect engineer.send(revocation(acmes, note: "Ask bo@example.com about 198.19.0.0/24.")) fails e
      and e.message.ends_with("Leave out 198.19.0.0/24, bo@example.com.")

    note = "Sold to ed@example.com, as 198.51.100.0/24 was to di@example.com."
    expect engineer.send(moving(acmes, email: "ed@example.com", note: note)) fails e
      and e.message.ends_with(
        "Leave out 198.51.100.0/24, di@example.com (not joined), ed@example.com (not joined)."
      )
  })
}

test "a note isn't refused for the near misses that README.md lists" {
  play(() => {
    Provider { engineer, bo, bos, .. } = with_acme_and_bo()
    note = each("198.18.0.0 to 198.18.3.255", "198.18.0.0 /22", "詳しくはnoc@acme.exampleまで")
    engineer.send(declining(bos, note: note))
    expect statuses_of(bo) == [:declined]
  })
}

test "a dialog says that a holder will read the note only if they've joined" {
  play(() => {
    engineer = signed_in("engineer")
    save_list(engineer, "192.0.2.0/24, noc@acme.example, Acme")
    has_joined = each(true, false)
    if has_joined { _ = joined_from("noc@acme.example", company: "Acme") }
    office = engineer.open_tab("/routes")
    office.click("{each("Move", "Revoke")} 192.0.2.0/24")
    expect office.has_text(css("dialog"), "will read") == has_joined
    expect office.has_text(css("dialog"), "only kept in your History") == not has_joined
  })
}
