// Entering a list of routes, through the page.
import test_tabs { BrowserTab, css }
import server/scenarios { TestClient, becomes_true, wait }
import ./helpers {
  approval, as_listed, ask, ask_by_form, asked, bad_list, granted, invited, joined_from, revocation,
  routes_of, save_list, signed_in, the_list, with_bo,
}
import ./main { play }
import ./people

with scenarios, test_tabs

fn previewing(engineer: TestClient, text: Str) -> BrowserTab {
  tab = engineer.open_tab("/routes")
  tab.click("Enter routes")
  tab.paste("List of routes", text)
  tab.click("Preview")
  tab
}

// The new ones, those that approve a request, those already here, and the problems.
fn totals(tab: BrowserTab) -> List<Text> { tab.texts(css(".stats dd")) }

fn line_numbers(tab: BrowserTab) -> List<Text> { tab.texts(css("td .line-number")) }

test "she previews the list, and then saves it" {
  play(() => {
    (engineer, _) = with_bo()
    tab = previewing(
      engineer,
      each(Text(the_list), the_list.replace("2, ", "2\t").replace("example, ", "example\t")),
    )
    expect totals(tab) == ["3", "0", "1", "0"] and line_numbers(tab) == ["2", "4", "5", "6"]
    expect tab.texts(css("td .badge")) == ["New", "New", "New", "Already here"]
    expect tab.texts(css("tbody tr:first-child .cell"))
      == ["198.18.0.0/22 198.18.0.0 to 198.18.3.255", "Acme noc@acme.example, not joined", "New"]
    expect tab.texts(css("tbody tr:nth-child(3) .cell"))[1] == "Bo bo@example.com"
    expect routes_of(engineer) == []

    tab.click("Save these routes")
    expect tab.address() == "/routes"
      and tab.is_visible("Entered 3 routes, and approved 0 requests.")
    expect routes_of(engineer) == as_listed
    tab.click("Enter routes")
    expect tab.value("List of routes") == ""
    tab.click("Desk")
    expect tab.texts(css(".totals dd")) == ["0", "0", "3", "1,280"]
  })
}

test "an edit needs a new preview" {
  play(() => {
    (engineer, _) = with_bo()
    tab = previewing(engineer, the_list)
    tab.type("List of routes", "192.0.2.0/24, cy@example.com, Cy")
    expect tab.is_disabled("Save these routes")
    tab.click("Preview")
    tab.click("Save these routes")
    expect routes_of(engineer) == ["192.0.2.0/24 Cy (cy@example.com, not joined)"]
  })
}

test "problems and warnings come first, however far down the list they are" {
  play(() => {
    (engineer, bo) = with_bo()
    engineer.send(revocation(granted(engineer, bo, "44.0.70.0/24")))
    _ = asked(engineer, bo, "44.0.0.0/24")
    good = List.filled_by(80, i => "44.0.{i}.0/24, bo@example.com, Bo")
    tab = previewing(engineer, "{good.join("\n")}\n44.1.0.1/24, bo@example.com, Bo")
    expect totals(tab) == ["79", "1", "0", "1"] and line_numbers(tab)[..4] == ["81", "71", "1", "2"]
    expect tab.texts(css("td .result"))[..3] == [
      "Problem A /24 can't begin at 44.1.0.1. Check the address and the length.",
      "New, once revoked This block was revoked from them. The old entry stays revoked.",
      "Approves a request They have this block waiting, and will be emailed.",
    ]
    expect tab.is_visible("This would enter 1 block again that had been revoked.")
    expect tab.is_disabled("Save these routes")
  })
}

test "a preview's email addresses are in plain ASCII" {
  play(() => {
    tab = previewing(
      signed_in("engineer"),
      "{bad_list}\n198.18.9.0/25, b\u{43e}@example.com, Bo\nb\u{43e}@x.y, b\u{43e}@x",
    )
    expect tab.is_visible("noc@b[U+00FC]cher.example, not joined")
    words = tab.texts(css("tbody")).join(" ").replace("“", "").replace("”", "")
    expect words.contains("gives to Bo (b[U+043E]@example.com, not joined)") and words.is_ascii()
  })
}

test "the longest list goes through the page, and its largest holder can still ask that day" {
  set_time_limit(2m)
  play(() => {
    (engineer, bo) = with_bo()
    lines = List.filled_by(2_000, i => {
      holder: Text = if i < 300 { "bo" } else { "holder{i / 5}" }
      "44.{i / 256}.{i % 256}.0/24, {holder}@example.com, {holder}"
    })

    tab = previewing(engineer, lines.join("\r\n"))
    expect totals(tab) == ["2,000", "0", "0", "0"]
    tab.click("Save these routes")
    ask(bo, "44.0.0.0/25")
    tab.click("Desk")
    expect tab.texts(css(".totals dd")) == ["1", "0", "2,000", "512,000"]
  })
}

test "a list that's too long is refused, and stays in its box" {
  play(() => {
    text = "192.0.2.0/24, cy@example.com, Cy\n".repeat(2_001)
    tab = previewing(signed_in("engineer"), text)
    expect tab.is_visible("This list is too long. Paste up to 2,000 routes at a time.")
    expect tab.value("List of routes") == text and not tab.is_visible("Save these routes")
  })
}

test "if an approval comes after the preview, she's shown the problem and keeps her text" {
  play(() => {
    (engineer, bo) = with_bo()
    bos = asked(engineer, bo, "198.18.1.0/24")
    tab = previewing(engineer, the_list)
    expect totals(tab) == ["3", "0", "1", "0"]
    invited("stand-in", :engineer).0.send(approval(bos))
    tab.type("Search", "198.19.")
    wait(1s)
    expect line_numbers(tab) == ["5"]

    tab.click("Save these routes")
    expect tab.has_text(css("body"), "Nothing was saved, because the list has 1 problem.")
    expect totals(tab) == ["2", "0", "1", "1"] and line_numbers(tab)[0] == "2"
    expect tab.texts(css("td .result"))[0]
      == "Problem It overlaps 198.18.1.0/24, which is approved for Bo (bo@example.com)."
    expect tab.value("List of routes") == the_list and tab.is_disabled("Save these routes")
    expect routes_of(engineer) == ["198.18.1.0/24 Bo (bo@example.com)"]
  })
}

test "a request that was clear takes over an entered route, whose holder is marked everywhere" {
  play(() => {
    (engineer, bo) = with_bo()
    ask(bo, "198.18.1.0/24")
    tab = engineer.open_tab("/desk")
    expect tab.texts(css(".verdict strong")) == ["Would take over nobody else's addresses."]
    save_list(engineer, the_list)
    takeover = "Would take over 256 addresses from Acme (noc@acme.example, not joined)."
    expect becomes_true(15s, () => tab.texts(css(".verdict strong")) == [takeover])
    expect is_always_marked(tab)

    tab.visit("/routes")
    tab.type("Who gets this address?", "198.18.2.9")
    expect tab.texts(css(".lookup p"))
      == ["198.18.2.9 goes to Acme (noc@acme.example, not joined), by 198.18.2.0/24."]
    tab.click("Revoke 198.18.2.0/24")
    expect is_always_marked(tab)
    tab.type("Note to the customer", "No longer in use.")
    tab.click("Revoke")
    expect tab.screen().contains("Revoked 198.18.2.0/24") and is_always_marked(tab)
    tab.visit("/history")
    expect is_always_marked(tab)

    engineer.send(Server.people.invite("Acme", "noc@acme.example", :customer))
    tab.visit("/people")
    expect tab.is_visible("noc@acme.example (not joined)")
  })
}

fn is_always_marked(tab: BrowserTab) -> Bool {
  screen = tab.screen()
  screen.contains("noc@acme.example")
    and not screen.replace("noc@acme.example, not joined", "").contains("noc@acme.example")
}

test "once a holder joins, the mark goes, and their card says that it subdivides their route" {
  play(() => {
    (engineer, _) = with_bo()
    save_list(engineer, the_list)
    theirs = joined_from("Noc@ACME.example", company: "Acme Networks").open_tab("/")
    expect theirs.texts(css(".request h3")) == ["198.18.2.0/24", "198.18.0.0/22"]
    expect theirs.texts(css(".request .written")).all(it => it == "Entered by our engineer")
    ask_by_form(theirs, "198.18.3.0/24")

    tab = engineer.open_tab("/routes")
    expect tab.is_visible("Noc@ACME.example") and not tab.screen().contains("not joined")
    tab.visit("/desk")
    expect tab.has_text(css(".verdict"), "It subdivides their own 198.18.0.0/22.")
    tab.click("Approve 198.18.3.0/24 for Acme Networks (Noc@ACME.example)")
    tab.click("Approve")
    expect tab.texts(css(".totals dd")) == ["0", "0", "4", "1,280"]
  })
}

test "each kind of line break ends a line of the list" {
  set_time_limit(2m)
  play(() => {
    engineer = signed_in("engineer")
    tab = engineer.open_tab("/routes")
    for at, ending in ["\u{2028}", "\u{2029}", "\u{85}", "\u{b}", "\u{c}", "\r", "\r\n"] {
      first: Text = "44.{at}.4.0/24, a@example.com, A"
      tab.click("Enter routes")
      tab.paste("List of routes", "# ours{ending}{first}")
      tab.click("Preview")
      expect totals(tab) == ["1", "0", "0", "0"] and line_numbers(tab) == ["2"]

      tab.type("List of routes", "")
      tab.paste("List of routes", "{first}{ending}44.{at}.5.0/24, b@example.com, B")
      tab.click("Preview")
      expect totals(tab) == ["2", "0", "0", "0"] and line_numbers(tab) == ["1", "2"]
      tab.click("Save these routes")
      expect routes_of(engineer)[2 * at..] == [
        "44.{at}.4.0/24 A (a@example.com, not joined)",
        "44.{at}.5.0/24 B (b@example.com, not joined)",
      ]
    }
  })
}
