// What a customer can do by calling the server, with or without the page.
import addr
import test_tabs { BrowserTab, css }
import server/scenarios { TestClient, anonymous, kill, start, wait }
import ../share/blocks { around }
import ./helpers { ask, ask_by_form, granted, joined, signed_in, statuses_of }
import ./main { play }

with scenarios

fn listed(customer: TestClient) -> List<Text> {
  customer.send(Server.requests.mine()).map(it => "{it.number}: {it.block.text()}")
}

test "each customer sees only their own requests, numbered from 1 and newest first" {
  play(() => {
    (ann, bo) = (joined("ann"), joined("bo"))
    ask(ann, "192.0.2.0/24")
    ask(bo, "198.51.100.0/24")
    ask(ann, "203.0.113.0/25")
    expect listed(ann) == ["2: 203.0.113.0/25", "1: 192.0.2.0/24"]
    expect listed(bo) == ["1: 198.51.100.0/24"]
    expect listed(anonymous()) fails e and e.kind is :signed_out
    expect ask(anonymous(), "192.0.2.0/24") fails e and e.kind is :signed_out
  })
}

test "a request is saved once, even if it's sent again after the server is killed" {
  play(() => {
    ann = joined("ann")
    same_call = ann.with_header("idempotency-key", "first-request")
    ask(same_call, "192.0.2.0/24")
    kill()
    start([])
    ask(same_call, "192.0.2.0/24")
    expect listed(ann) == ["1: 192.0.2.0/24"]
  })
}

test "a caller who skips the form can't send a malformed block" {
  play(() => {
    ann = joined("ann")
    for (first, length, status) in [
      (1, 24, 400),
      (0, 33, 400),
      (0, -1, 400),
      (-256, 24, 400),
      (1 << 32, 24, 400),
      (256, 24, 200),
    ] {
      body: Text = "\{\"block\": \{\"first\": {first}, \"length\": {length}}, \"reason\": \"Mine\"}"
      expect ann.post("/_calls/requests/send", body).status() == status
    }

    expect listed(ann) == ["1: 0.0.1.0/24"]
  })
}

test "a customer can withdraw their own request, and nobody else's" {
  play(() => {
    (ann, bo) = (joined("ann"), joined("bo"))
    ask(ann, "192.0.2.0/24")
    expect bo.send(Server.requests.withdraw(1)) fails e and e.kind is :not_found
    expect statuses_of(ann) == [:waiting]
    ann.send(Server.requests.withdraw(1))
    expect statuses_of(ann) == [:withdrawn]
  })
}

test "a customer can't have two open requests for one block, but another customer can ask for it" {
  play(() => {
    (ann, bo) = (joined("ann"), joined("bo"))
    ask(ann, "192.0.2.0/24")
    expect ask(ann, "192.0.2.0/24") fails e and e.message.starts_with("You've already asked")
    ask(bo, "192.0.2.0/24")
    ann.send(Server.requests.withdraw(1))
    ask(ann, "192.0.2.0/24")
    expect statuses_of(ann) == [:waiting, :withdrawn]
  })
}

test "a customer can have 50 requests waiting, and send 200 in a day" {
  set_time_limit(2m)
  play(() => {
    (ann, bo) = (joined("ann"), joined("bo"))
    for number in 1..=50 { ask(ann, "192.0.2.{number}/32") }
    expect ask(ann, "198.51.100.0/24") fails e and e.message.contains("50 requests waiting")
    for number in 51..=200 {
      ann.send(Server.requests.withdraw(number - 50))
      ask(ann, "192.0.2.{number}/32")
    }

    ann.send(Server.requests.withdraw(200))
    expect ask(ann, "198.51.100.0/24") fails e and e.message.contains("200 requests in a day")
    ask(bo, "198.51.100.0/24")
    wait(24h)
    ask(ann, "198.51.100.0/24")
  })
}

// ## Through the page

fn spelled_out(tab: BrowserTab) -> List<Text> { tab.texts(css(".spelled-out dd, .size")) }

test "the form spells a block out as it's typed, and sends it" with test_tabs {
  play(() => {
    ann = joined("ann")
    tab = ann.open_tab("/")
    expect spelled_out(tab) == ["?.?.?.?", "?.?.?.?"]
    tab.type("Address block", "198.18.4.0/22")
    expect spelled_out(tab)
      == ["198.18.4.0", "198.18.7.255", "1,024 addresses, with the mask 255.255.252.0"]
    tab.type("Address block", "192.0.2.7/32")
    expect spelled_out(tab)
      == ["192.0.2.7", "192.0.2.7", "1 address, with the mask 255.255.255.255"]
    tab.type("Address block", "10.1.0.0/16")
    expect tab.has_text(css(".preview"), "reserved for private networks")

    ask_by_form(tab, "198.18.4.0/22")
    expect listed(ann) == ["1: 198.18.4.0/22"]
    expect tab.value("Address block") == "" and tab.value("What's it for?") == ""
  })
}

// The standard library says where each block begins and ends.
test "a block of any length is spelled out and saved as it was typed" with test_tabs {
  set_time_limit(2m)
  play(() => {
    ann = joined("ann")
    tab = ann.open_tab("/")
    for length in 0..=32 {
      text = around(0xd9_6b_2d_f7, length).text()
      net = addr.parse_net(text) else panic("it's misspelled")
      tab.type("Address block", " {text} ")
      expect spelled_out(tab)[..2] == ["{net.first}", "{net.last()}"]
      ask_by_form(tab, " {text} ")
      expect listed(ann)[0] == "{length + 1}: {text}"
    }
  })
}

test "a mistyped block isn't sent, and the customer can pick what they meant" with test_tabs {
  play(() => {
    ann = joined("ann")
    tab = ann.open_tab("/")
    ask_by_form(tab, "203.0.113.64/24")
    expect tab.has_text(css(".field-error"), "A /24 can't begin at 203.0.113.64.")
    expect listed(ann).is_empty() and spelled_out(tab) == ["?.?.?.?", "?.?.?.?"]

    tab.click("203.0.113.64/26")
    expect not tab.has_text(css("main"), "can't begin")
    tab.type("What's it for?", " ")
    tab.click("Send request")
    expect tab.is_visible("Give a reason of up to 500 characters.")
    tab.type("What's it for?", "Cameras")
    tab.click("Send request")
    expect listed(ann) == ["1: 203.0.113.64/26"]
  })
}

test "a request is sent once, whatever the network does" with test_tabs {
  play(() => {
    ann = joined("ann")
    tab = ann.open_tab("/")
    tab.set_network(each(:lost_request(1), :lost_reply(1), :repeat(5s)))
    ask_by_form(tab, "192.0.2.0/24")
    wait(45s)
    expect listed(ann) == ["1: 192.0.2.0/24"] and tab.value("Address block") == ""
  })
}

test "a customer withdraws a request, and starts another from it" with test_tabs {
  play(() => {
    tab = joined("ann").open_tab("/")
    expect tab.has_text(css(".empty"), "Nothing yet")
    ask_by_form(tab, "192.0.2.0/24")
    ask_by_form(tab, "203.0.113.128/25")
    tab.click("Withdraw 192.0.2.0/24")
    tab.click("Withdraw it")
    expect tab.texts(css(".request h3")) == ["203.0.113.128/25", "192.0.2.0/24"]
    expect tab.texts(css(".request .badge")) == ["Waiting", "Withdrawn"]
    expect tab.texts(css(".request .range")) == [
      "203.0.113.128 to 203.0.113.255 · 128 addresses",
      "192.0.2.0 to 192.0.2.255 · 256 addresses",
    ]

    tab.click("Edit 192.0.2.0/24 and send it again")
    expect tab.value("Address block") == "192.0.2.0/24"
    expect tab.value("What's it for?") == "For our office"
  })
}

test "starting from an earlier request doesn't throw away one that's being written" with test_tabs {
  play(() => {
    ann = joined("ann")
    ask(ann, "192.0.2.0/24")
    ann.send(Server.requests.withdraw(1))
    tab = ann.open_tab("/")
    tab.type("What's it for?", "Our second data center")
    tab.click("Edit 192.0.2.0/24 and send it again")
    expect tab.value(css("textarea")) == "Our second data center"
    tab.click("Discard it")
    expect tab.value("Address block") == "192.0.2.0/24"
    expect tab.value("What's it for?") == "For our office"
  })
}

test "the form compares a block with the customer's own approved ones, and nobody else's"
    with test_tabs {
  play(() => {
    (engineer, ann, bo) = (signed_in("engineer"), joined("ann"), joined("bo"))
    _ = granted(engineer, ann, "203.0.113.0/24")
    ask(bo, "203.0.113.0/24")
    (anns, bos) = (ann.open_tab("/"), bo.open_tab("/"))
    anns.type("Address block", "203.0.118.64/26")
    anns.click("203.0.113.64/26")
    expect anns.texts(css(".preview .alert")) == ["This subdivides your own 203.0.113.0/24."]
    anns.type("Address block", "203.0.113.0/24")
    expect anns.texts(css(".preview .alert")) == ["This block is already approved for you."]
    anns.type("Address block", "203.0.112.0/23")
    expect anns.count(css(".preview .alert")) == 0

    for text in ["203.0.118.64/26", "203.0.113.64/26", "203.0.113.0/24"] {
      bos.type("Address block", text)
      expect bos.count(css(".preview .alert, .guesses")) == 0
    }
  })
}

test "a typo in the length is warned of on the form and the desk, and can still go through"
    with test_tabs {
  play(() => {
    (engineer, bo) = (signed_in("engineer"), joined("bo"))
    _ = granted(engineer, bo, "198.18.0.0/24")
    (bos, cys) = (bo.open_tab("/"), joined("cy").open_tab("/"))
    for (text, guesses) in [
      ("198.18.0.0/16", "198.18.0.0/26"),
      ("198.18.0.0/23", "198.18.0.0/25 198.18.0.0/26 198.18.0.0/27"),
      ("198.18.0.0/25", ""),
      ("198.18.1.0/24", ""),
    ] {
      for tab in [bos, cys] { tab.type("Address block", text) }
      expect bos.texts(css(".guesses button")).join(" ") == guesses
      expect cys.count(css(".preview .alert, .guesses")) == 0
    }

    ask_by_form(bos, "198.18.0.0/16")
    desk = engineer.open_tab("/desk")
    expect desk.texts(css(".typo"))
      == ["A typo? With one digit changed it would be in their own addresses, as 198.18.0.0/26."]
    desk.click("Approve 198.18.0.0/16 for bo (bo@example.com)")
    desk.click("Approve")
    expect statuses_of(bo) == [:approved, :approved]
  })
}
