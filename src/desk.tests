// The engineer's screens, through the page.
import test_tabs { BrowserTab, css }
import server/scenarios { becomes_true, wait }
import ./helpers {
  approval, ask, ask_by_form, asked, declining, granted, joined, revocation, save_list, signed_in,
  statuses_of, unjoined_acme, with_bo,
}
import ./main { play }
import ./requests

with scenarios, test_tabs

fn headlines(desk: BrowserTab) -> List<Text> { desk.texts(css(".verdict strong")) }

test "the desk lists the oldest request first, with what each would take, and the totals" {
  play(() => {
    (engineer, ann, bo) = (signed_in("engineer"), joined("ann"), joined("bo"))
    desk = engineer.open_tab("/")
    expect desk.address() == "/desk" and desk.has_text(css(".empty"), "Nothing is waiting")
    expect desk.texts(css(".totals dd")) == ["0", "0", "0", "0"]

    for text in ["198.18.4.0/22", "198.18.4.0/24"] { _ = granted(engineer, ann, text) }
    ask(bo, "198.18.4.0/23")
    ask(ann, "198.18.6.0/25")
    ask(bo, "192.0.2.0/24")
    expect becomes_true(15s, () => desk.texts(css(".totals dd")) == ["3", "1", "2", "1,024"])
    expect desk.texts(css(".desk-card h2")) == ["198.18.4.0/23", "198.18.6.0/25", "192.0.2.0/24"]
    expect desk.texts(css(".requester strong")) == ["bo", "ann", "bo"]
    expect desk.texts(css(".requester small"))[1].starts_with("ann@example.com")
    expect headlines(desk) == [
      "Would take over 256 addresses from ann (ann@example.com).",
      "Would take over nobody else's addresses.",
      "Would take over nobody else's addresses.",
    ]
    expect desk.is_disabled("Approve 198.18.4.0/23 for bo (bo@example.com)")
  })
}

test "a request's bar lies over the part of the approved block that it would take" {
  play(() => {
    (engineer, ann, bo) = (signed_in("engineer"), joined("ann"), joined("bo"))
    _ = granted(engineer, bo, "198.18.3.0/24")
    _ = granted(engineer, ann, "198.18.4.0/23")
    _ = granted(engineer, ann, "203.0.113.0/24")
    ask(bo, "198.18.5.0/24")
    desk = engineer.open_tab("/desk")

    // The map has Ann's 512 addresses, and 128 on either side.
    expect desk.texts(css(".axis span")) == ["198.18.3.128", "198.18.6.127"]
    expect desk.attribute(css(".asked"), "style") == "left: 50%; width: 33.333%;"
    expect desk.attribute(css(".held.own"), "style")
      == "grid-row-start: 1; margin-left: 0%; width: 16.667%;"
    expect desk.attribute(css(".held:not(.own)"), "style")
      == "grid-row-start: 1; margin-left: 16.667%; width: 66.667%;"
    expect desk.texts(css(".legend li"))
      == ["198.18.4.0/23 ann (ann@example.com)", "198.18.3.0/24 their own"]
  })
}

test "a subdivision is drawn in the lane below its block, and on top of a wider request" {
  play(() => {
    (engineer, ann) = (signed_in("engineer"), joined("ann"))
    for text in ["198.18.4.0/22", "198.18.5.0/24"] { _ = granted(engineer, ann, text) }
    ask(joined("bo"), "198.18.4.0/23")
    desk = engineer.open_tab("/desk")
    expect desk.count(css(".held")) == 2
    expect desk.attribute(css(".more-specific"), "style")
      == "grid-row-start: 2; margin-left: 33.333%; width: 16.667%;"
  })
}

test "a request that surrounds many of one holder's routes has one sentence, and a short legend" {
  play(() => {
    (engineer, bo) = with_bo()
    theirs = List.filled_by(8, third => Text("198.19.{third}.0/24"))
    save_list(engineer, theirs.map(text => "{text}, noc@acme.example, Acme").join("\n"))
    ask(bo, "198.19.0.0/21")
    desk = engineer.open_tab("/desk")
    expect desk.texts(css(".totals dd")) == ["1", "1", "8", "2,048"]
    expect headlines(desk) == ["Overlaps 2,048 addresses held by {unjoined_acme}."]
    expect desk.texts(css(".legend .cidr")) == theirs[..6]
    expect desk.texts(css(".legend li"))[6..] == ["and 2 more"]
    expect not desk.is_visible("Load sample customers")
  })
}

test "she's warned of a reserved block, and of all the requests that an approval would rule out" {
  play(() => {
    (ann, bo) = (joined("ann"), joined("bo"))
    ask(ann, "10.0.0.0/24")
    for text in ["10.0.0.0/25", "10.0.0.128/25"] { ask(bo, text) }

    // This one is already ruled out, by a block of Ann's.
    ask(bo, "10.0.0.0/16")
    _ = granted(signed_in("engineer"), ann, "10.0.1.0/24")
    desk = signed_in("engineer").open_tab("/desk")
    expect desk.texts(css(".desk-card:first-child .alert")) == [
      "2 requests from other customers overlap this one. Approving it rules them out.",
      "10.0.0.0/8 is reserved for private networks, and isn't routed on the internet.",
    ]
  })
}

test "an approval reaches the customer's screen, and rules out a rival request" {
  play(() => {
    (ann, bo) = (joined("ann").open_tab("/"), joined("bo"))
    ask_by_form(ann, "192.0.2.0/24")
    ask(bo, "192.0.2.64/26")
    desk = signed_in("engineer").open_tab("/desk")
    expect desk.texts(css(".rivals"))[0]
      .starts_with("bo (bo@example.com) is waiting for 192.0.2.64/26")

    desk.click("Approve 192.0.2.0/24 for ann (ann@example.com)")
    desk.click("Cancel")
    expect headlines(desk).size == 2
    desk.click("Approve 192.0.2.0/24 for ann (ann@example.com)")
    desk.click("Approve")
    expect headlines(desk) == ["Would take over 64 addresses from ann (ann@example.com)."]
    expect desk.is_visible("Approved 192.0.2.0/24 for ann (ann@example.com).")
    expect becomes_true(15s, () => ann.texts(css(".request .badge")) == ["Approved"])
  })
}

test "declining takes a note, which the customer reads" {
  play(() => {
    ann = joined("ann")
    ask(ann, "192.0.2.0/24")
    desk = signed_in("engineer").open_tab("/desk")
    desk.click("Decline 192.0.2.0/24 for ann (ann@example.com)")
    desk.type("Note to the customer", "  ")
    desk.click("Decline")
    expect desk.is_visible("Write a note of up to 500 characters.")
      and statuses_of(ann) == [:waiting]

    desk.click("Please send us proof that this block is yours.")
    desk.click("Decline")
    expect headlines(desk).is_empty()
    expect ann.open_tab("/").texts(css(".note"))
      == ["Our engineer says: Please send us proof that this block is yours."]
  })
}

test "a slip of the hand doesn't throw away a note that she's writing" {
  play(() => {
    ask(joined("ann"), "192.0.2.0/24")
    desk = signed_in("engineer").open_tab("/desk")
    desk.click("Decline 192.0.2.0/24 for ann (ann@example.com)")
    desk.type("Note to the customer", "The registry has this under another name.")
    suggestion = "This block is larger than we agreed."
    is_by_escape = each(false, true)
    for answer in ["Keep it", "Discard it"] {
      if is_by_escape { desk.press("escape") } else { desk.click(suggestion) }
      expect desk.count(css("textarea")) == 1
      expect desk.value(css("textarea")) == "The registry has this under another name."
      desk.click(answer)
    }

    if is_by_escape {
      expect desk.count(css("dialog")) == 0
      return
    }

    // A suggestion that she hasn't changed is no loss.
    expect desk.value(css("textarea")) == suggestion
    desk.press("escape")
    expect desk.count(css("dialog")) == 0
  })
}

test "an approval that another has just overtaken is refused, and she's told why" {
  play(() => {
    (engineer, ann, bo) = (signed_in("engineer"), joined("ann"), joined("bo"))
    anns = asked(engineer, ann, "192.0.2.0/24")
    ask(bo, "192.0.2.64/26")
    desk = engineer.open_tab("/desk")
    desk.click("Approve 192.0.2.64/26 for bo (bo@example.com)")
    desk.set_network(:late_request(2s))
    desk.click("Approve")
    engineer.send(approval(anns))
    expect becomes_true(
      15s,
      () => desk.has_text(
        css("body"),
        "which is approved for ann (ann@example.com). Nothing has changed.",
      ),
    )
    expect statuses_of(bo) == [:waiting] and not desk.has_text(css("body"), "Approved 192")
  })
}

test "a request that's withdrawn while she confirms isn't approved" {
  play(() => {
    ann = joined("ann")
    for text in ["192.0.2.0/24", "198.51.100.0/24"] { ask(ann, text) }
    desk = signed_in("engineer").open_tab("/desk")
    desk.click("Approve 192.0.2.0/24 for ann (ann@example.com)")
    ann.send(Server.requests.withdraw(1))
    expect becomes_true(15s, () => desk.count(css(".desk-card")) == 1)
    expect desk.count(css("dialog")) == 0 and statuses_of(ann) == [:waiting, :withdrawn]

    // This time the withdrawal arrives before her page has heard of it.
    desk.click("Approve 198.51.100.0/24 for ann (ann@example.com)")
    desk.set_network(:late_request(2s))
    desk.click("Approve")
    ann.send(Server.requests.withdraw(2))
    expect becomes_true(15s, () => desk.has_text(css("body"), "has already been withdrawn"))
    expect statuses_of(ann) == [:withdrawn, :withdrawn]
  })
}

test "a long queue is shown twenty at a time" {
  play(() => {
    ann = joined("ann")
    for number in 1..=21 { ask(ann, "192.0.2.{number}/32") }
    desk = signed_in("engineer").open_tab("/desk")
    expect headlines(desk).size == 20
    desk.click("Show more")
    expect headlines(desk).size == 21 and not desk.is_visible("Show more")
  })
}

test "the routes are in order of address, and the most specific one answers a lookup" {
  play(() => {
    (engineer, ann, bo) = (signed_in("engineer"), joined("ann"), joined("bo"))
    tab = engineer.open_tab("/routes")
    expect tab.is_visible("No block is approved yet.")
    _ = (granted(engineer, ann, "198.18.100.0/24"), granted(engineer, bo, "198.18.20.0/24"))
    _ = (granted(engineer, bo, "198.18.20.0/22"), asked(engineer, ann, "198.18.0.0/24"))
    tab.reload()
    expect tab.texts(css("td .cidr")) == ["198.18.20.0/22", "198.18.20.0/24", "198.18.100.0/24"]

    for (address, answer) in [
      ("198.18.20.255", "goes to bo (bo@example.com), by 198.18.20.0/24."),
      ("198.18.21.0", "goes to bo (bo@example.com), by 198.18.20.0/22."),
      ("198.18.0.1", "isn't in any approved block."),
    ] {
      tab.type("Who gets this address?", address)
      expect tab.texts(css(".lookup p")) == ["{address} {answer}"]
    }

    tab.type("Search", "18.100")
    wait(1s)
    expect tab.texts(css("td .cidr")) == ["198.18.100.0/24"]
  })
}

test "she revokes a block with a note, which the customer reads" {
  play(() => {
    (engineer, ann) = (signed_in("engineer"), joined("ann"))
    for text in ["192.0.2.0/24", "198.51.100.0/24"] { _ = granted(engineer, ann, text) }
    tab = engineer.open_tab("/routes")
    tab.click("Revoke 198.51.100.0/24")
    tab.type("Note to the customer", "Sold in March.")
    tab.click("Revoke")
    expect tab.texts(css("td .cidr")) == ["192.0.2.0/24"] and tab.count(css("dialog")) == 0
    expect tab.is_visible("Revoked 198.51.100.0/24 for ann (ann@example.com).")

    anns = ann.open_tab("/")
    expect anns.texts(css(".request .badge")) == ["Revoked", "Approved"]
    expect anns.texts(css(".note")) == ["Our engineer says: Sold in March."]
  })
}

test "the history has just her decisions, newest first" {
  play(() => {
    (engineer, ann) = (signed_in("engineer"), joined("ann"))
    first = granted(engineer, ann, "198.18.1.0/24")
    engineer.send(declining(asked(engineer, ann, "198.18.2.0/24")))
    wait(1m)
    _ = granted(engineer, ann, "198.18.3.0/24")
    wait(1m)
    engineer.send(revocation(first))
    ask(ann, "198.18.4.0/24")
    tab = engineer.open_tab("/history")
    expect tab.texts(css("td .cidr")) == ["198.18.1.0/24", "198.18.3.0/24", "198.18.2.0/24"]
    expect tab.texts(css("td .badge")) == ["Revoked", "Approved", "Declined"]
    expect tab.texts(css("td .written"))[0] == "“For our office” Your contract has ended."
  })
}

test "a customer who opens the address of one of her screens sees none of it" {
  play(() => {
    (engineer, ann) = (signed_in("engineer"), joined("ann"))
    _ = (granted(engineer, ann, "192.0.2.0/24"), asked(engineer, ann, "192.0.2.0/25"))
    tab = joined("bo").open_tab(each("/desk", "/routes", "/routes/enter", "/history", "/people"))
    expect tab.is_visible("Go to the start") and not tab.screen().contains("192.0.2")
  })
}
