// The engineer can tell apart two email addresses that look the same.
import test_tabs { css }
import server/scenarios { anonymous, checkpoint, last_as_reply, wait }
import ./account
import ./desk { tour }
import ./helpers { Provider, ask, granted, joined_from, signed_in, with_acme_and_bo }
import ./main { play }
import ./people

with scenarios, test_tabs

test "a stranger with a Cyrillic letter in their address doesn't pass for the customer" {
  play(() => {
    Provider { engineer, .. } = with_acme_and_bo()
    ask(joined_from("noc@acm\u{435}.example", company: "Acme"), "198.18.2.0/24")
    tab = engineer.open_tab("/desk")
    expect tab.texts(css(".requester small"))[1].starts_with("noc@xn--acm-tdd.example ")
    expect tab.texts(css(".verdict strong"))[1]
      == "Would take over 256 addresses from Acme (noc@acme.example)."
    tab.visit("/people")
    expect tab.is_visible("noc@acme.example") and tab.is_visible("noc@xn--acm-tdd.example")
  })
}

test "a customer's address outside ASCII is spelled out for her, and still gets their mail" {
  play(() => {
    (engineer, buch) = (signed_in("engineer"), joined_from("noc@bücher.example", company: "Buch"))
    since = checkpoint()
    _ = granted(engineer, buch, "198.19.4.0/24")
    wait(1m)

    // That's how a relay is given bücher.example.
    expect last_as_reply(since.outgoing_calls("MAIL noc@xn--bcher-kva.example"))
      .contains("approved your block 198.19.4.0/24")

    tab = engineer.open_tab("/routes")
    tab.type("Who gets this address?", "198.19.4.1")
    expect tab.texts(css(".lookup p"))
      == ["198.19.4.1 goes to Buch (noc@xn--bcher-kva.example), by 198.19.4.0/24."]
  })
}

// Each address has a letter from outside ASCII on both sides of its @.
test "every email address that the engineer is shown is in plain ASCII" {
  play(() => {
    ann = joined_from("\u{430}nn@ex\u{430}mple.com", company: "Acme")
    bo = joined_from("b\u{43e}@example.c\u{43e}m", company: "Acme")
    refused = tour(ann, bo, 1400, tab => {
      addresses = tab.screen().words().list().filter(word => word.has('@'))
      expect addresses.any(address => address.contains("[U+04"))
      expect addresses.filter(address => not address.is_ascii()) == []
    })

    expect refused.contains("Acme ([U+0430]nn@xn--exmple-4nf.com)")
  })
}

test "nobody can take another's spelling as their own address" {
  play(() => {
    spelled = each("n[U+043E]c@acme.example", "noc@acm[U+0435].example")
    expect anonymous().send(Server.account.join("Acme", spelled, "a-password", none)) fails _
    expect signed_in("engineer").send(Server.people.invite("Acme", spelled, :customer)) fails _
  })
}
