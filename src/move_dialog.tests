// Moving a route, through the page.
import test_tabs { BrowserTab, css }
import server/scenarios { TestClient, checkpoint, wait }
import ./helpers {
  Sale, after_the_sale, before_the_sale, bos_routes, fill_move, invited, mails, move_labels,
  page_of, revocation, routes_of, save_list, unjoined_acme,
}
import ./main { play }

with scenarios, test_tabs

const the_move: List<Text> = ["CY@example.com", "Somebody", "Sold, as you asked."]

fn typed(tab: BrowserTab) -> List<Text> { move_labels.map(label => tab.value(label)) }

fn opened(engineer: TestClient, block: Str = "198.19.0.0/24") -> BrowserTab {
  tab = engineer.open_tab("/routes")
  tab.click("Move {block}")
  tab
}

test "she moves a route, and every screen shows it" {
  play(() => {
    (Sale { engineer, bo, cy, .. }, since) = (before_the_sale(), checkpoint())
    tab = opened(engineer)
    expect tab.texts(css("dialog h2")) == ["Move 198.19.0.0/24"]
    expect tab.texts(css("dialog p"))[..2] == [
      "198.19.0.0 to 198.19.0.255 · 256 addresses",
      "Its present holder is Bo (bo@example.com).",
    ]

    fill_move(tab, the_move)
    tab.set_network(each(:ok, :lost_reply(1)))
    tab.click("Move")
    wait(3s)
    expect tab.is_visible("Moved 198.19.0.0/24 from Bo (bo@example.com) to Cy (cy@example.com).")
    expect tab.count(css("dialog")) == 0 and mails(since) == [1, 0, 1]
    expect tab.texts(css("td .cidr")) == ["198.19.0.0/24", "203.0.113.0/24"]
    expect tab.texts(css("td:nth-child(2) .cell")) == ["Cy cy@example.com", "Bo bo@example.com"]
    tab.type("Who gets this address?", "198.19.0.7")
    expect tab.texts(css(".lookup p"))
      == ["198.19.0.7 goes to Cy (cy@example.com), by 198.19.0.0/24."]
    tab.click("Move 198.19.0.0/24")
    expect typed(tab) == ["", "", ""] and tab.has_text(css("dialog"), "holder is Cy (cy@")
    tab.click("Cancel")

    tab.click("Desk")
    expect tab.texts(css(".totals dd")) == ["0", "0", "2", "512"]
    tab.click("History")
    tab.type("Search", "198.19.0.0/24")
    wait(1s)
    expect tab.texts(css("td:nth-child(2) .cell")) == ["Cy cy@example.com", "Bo bo@example.com"]
    expect tab.texts(css("td .badge")) == ["Approved", "Revoked"]

    (bos, cys) = (bo.open_tab("/"), cy.open_tab("/"))
    expect bos.texts(css(".request h3")) == ["203.0.113.0/24", "198.19.0.0/24"]
    expect bos.texts(css(".request .badge")) == ["Approved", "Revoked"]
    expect bos.screen().contains("Sold, as you asked.")
    expect cys.texts(css(".request .badge")) == ["Approved"]
    expect cys.texts(css(".request .written")) == ["Entered by our engineer"]
  })
}

test "holders who haven't joined are marked in the dialog and the notice, in plain ASCII" {
  play(() => {
    Sale { engineer, .. } = before_the_sale()
    save_list(engineer, "192.0.2.0/24, noc@acm\u{435}.example, Acme")
    mistyped = "Acme (noc@acm[U+0435].example, not joined)"
    tab = opened(engineer, block: "192.0.2.0/24")
    expect tab.is_visible("Its present holder is {mistyped}.")
    fill_move(tab, ["noc@acme.example", "Acme", "Entered by mistake."])
    tab.click("Move")
    expect tab.is_visible("Moved 192.0.2.0/24 from {mistyped} to {unjoined_acme}.")
    expect tab.texts(css("td:nth-child(2) .cell"))[0] == "Acme noc@acme.example, not joined"
  })
}

test "a refusal says why and keeps what she typed, which she can then put right" {
  play(() => {
    (Sale { engineer, cy, .. }, since) = (before_the_sale(), checkpoint())
    tab = opened(engineer)
    for (at, text, why) in [
      (0, "cy.example.com", "“cy.example.com” isn't a valid email address."),
      (1, " ", "The name is missing."),
      (2, " ", "Write a note of up to 500 characters."),
      (0, "BO@example.com", "Bo (bo@example.com) already has 198.19.0.0/24."),
      (2, "Sold to cy@example.com.", "Leave out cy@example.com."),
    ] {
      var fields = the_move
      fields[at] = text
      fill_move(tab, fields)
      tab.click("Move")
      expect tab.has_text(css("dialog"), why) and typed(tab) == fields
    }

    expect routes_of(engineer) == bos_routes and page_of(cy) == [] and mails(since) == [0, 0, 0]
    fill_move(tab, the_move)
    tab.click("Move")
    expect routes_of(engineer) == after_the_sale
  })
}

test "if another engineer revokes the route, her dialog stays to say so, with what she typed" {
  play(() => {
    Sale { engineer, cy, sold, .. } = before_the_sale()
    (stand_in, tab) = (invited("stand-in", :engineer).0, opened(engineer))
    fill_move(tab, the_move)
    stand_in.send(revocation(sold))
    wait(each(0s, 1m))
    tab.click("Move")
    wait(1m)
    expect tab.has_text(css("dialog"), "198.19.0.0/24 has already been revoked.")
    expect typed(tab) == the_move and page_of(cy) == []
    tab.click("Cancel")
    expect tab.texts(css("td .cidr")) == ["203.0.113.0/24"]
  })
}

test "Escape asks before it discards any field, and another route's dialog starts empty" {
  play(() => {
    Sale { engineer, .. } = before_the_sale()
    tab = opened(engineer)
    tab.press("escape")
    expect tab.count(css("dialog")) == 0

    label = move_labels[each(0..3)]
    tab.click("Move 198.19.0.0/24")
    tab.type(label, "Half done")
    tab.press("escape")
    tab.click("Keep it")
    expect tab.value(label) == "Half done"
    tab.press("escape")
    tab.click("Discard it")
    tab.click("Move 203.0.113.0/24")
    expect typed(tab) == ["", "", ""]
  })
}
