// Which entered routes are handed over when their holder joins, accepts an invitation or is added
// by ADMIN_EMAIL. test/two_spellings.py tests the hand-over at a start.
import tasks
import test_tabs { css }
import server/scenarios { TestClient, anonymous, checkpoint, kill, start, wait }
import ../share/blocks { block }
import ./desk
import ./helpers {
  as_listed, ask, code_sent_to, fill_move, follow_link, granted, id_of, invite, joined_from, moving,
  outcomes, page_of, post_join, revocation, route, routes_of, save_list, signed_in, signed_in_from,
  the_list, unjoined_acme, with_bo,
}
import ./main { play }
import ./people
import ./requests
import ./reset

with scenarios, test_tabs

const acmes_page: List<Text> = [
  "198.18.2.0/24 approved: Entered by our engineer",
  "198.18.0.0/22 approved: Entered by our engineer",
]

test "the routes go to whoever confirms the address, who can then subdivide them" {
  play(() => {
    (engineer, _) = with_bo()
    save_list(engineer, the_list)
    kill()
    start([])
    expect page_of(joined_from("noc@acm\u{435}.example", company: "Acme")) == []
    (known, unknown) =
      (post_join("noc@acme.example", "Acme", none), post_join("cy@example.com", "Cy", none))
    expect (known.status(), known.body) == (unknown.status(), unknown.body)
    expect routes_of(engineer) == as_listed

    holder = joined_from("Noc@ACME.example", company: "Acme Networks")
    expect page_of(holder) == acmes_page
    expect routes_of(engineer)
      == as_listed.map(it => it.replace(unjoined_acme, "Acme Networks (Noc@ACME.example)"))
    expect outcomes(engineer, the_list) == ["2 here", "4 here", "5 here", "6 here"]
    expect ask(holder, "198.18.2.0/24") fails e and e.message.contains("already approved for you")
    expect granted(engineer, holder, "198.18.3.0/24").number == 3

    // Now that the address is confirmed, it's mailed her decisions.
    wait(1m)
    since = checkpoint()
    engineer.send(revocation(route(engineer, "198.18.0.0/22")))
    wait(1m)
    expect since.outgoing_calls("MAIL").size == 1
  })
}

test "a withdrawn invitation loses no route, and an accepted one brings those in use" {
  play(() => {
    (engineer, _) = with_bo()
    if each(true, false) {
      save_list(engineer, the_list)
      _ = invite(engineer, "Acme Inc", "noc@acme.example")
    } else {
      engineer.send(Server.people.invite("Acme", "noc@acme.example", :customer))
      save_list(engineer, the_list)
    }

    expect routes_of(engineer) == as_listed
    engineer.send(Server.people.withdraw(id_of(engineer, "noc@acme.example")))
    expect routes_of(engineer) == as_listed

    wait(1m)
    (entry, since) = (route(engineer, "198.18.2.0/24"), checkpoint())
    engineer.send(revocation(entry, note: "No longer in use."))
    wait(1m)
    expect since.outgoing_calls("MAIL").is_empty()
    expect outcomes(engineer, the_list) == ["2 here", "4 new, was revoked", "5 here", "6 here"]

    follow_link(invite(engineer, "Acme Inc", "noc@acme.example"))
    mine = signed_in_from("noc@acme.example").send(Server.requests.mine())
    expect mine.map(it => "{it.block.text()} {it.status.name} {it.note}")
      == ["198.18.0.0/22 approved "]
    expect routes_of(engineer)[0] == "198.18.0.0/22 Acme Inc (noc@acme.example)"
    expect outcomes(engineer, the_list)[1] == "4 new, was revoked"
  })
}

test "a disabled invitation's link hands nothing over, even once it's enabled, but a new one does" {
  play(() => {
    engineer = signed_in("engineer")
    save_list(engineer, "192.0.2.0/24, noc@acme.example, Acme")
    old_link = invite(engineer, "Acme Inc", "noc@acme.example")
    for is_disabled in [true, false] {
      engineer.send(Server.people.set_disabled(id_of(engineer, "noc@acme.example"), is_disabled))
      expect follow_link(old_link) fails e
        and e.message == "This link has been used or has expired."
      expect routes_of(engineer) == ["192.0.2.0/24 {unjoined_acme}"]
    }

    follow_link(invite(engineer, "Acme Inc", "noc@acme.example"))
    expect routes_of(engineer) == ["192.0.2.0/24 Acme Inc (noc@acme.example)"]
  })
}

test "resetting a password later changes no route" {
  play(() => {
    (engineer, _) = with_bo()
    save_list(engineer, the_list)
    _ = joined_from("noc@acme.example", company: "Acme")
    (before, since) = (engineer.send(Server.desk.routes()), checkpoint())
    anonymous().send(Server.reset.send_link("noc@acme.example"))
    anonymous()
      .send(Server.reset.set_password(code_sent_to("noc@acme.example", since), "a-new-password"))
    expect engineer.send(Server.desk.routes()) == before
  })
}

test "an engineer's own routes are hers, even if her account is added later" {
  play(() => {
    engineer = signed_in("engineer")
    save_list(engineer, "{the_list}\n192.0.2.0/24, Engineer@example.com, Us")
    expect page_of(engineer) == ["192.0.2.0/24 approved: Entered by our engineer"]
    start(["ADMIN_EMAIL=noc@acme.example"])
    expect page_of(signed_in_from("noc@acme.example")) == acmes_page
  })
}

test "a holder who joins while a list is being saved twice gets each route once" {
  play(() => {
    ((engineer, _), since) = (with_bo(), checkpoint())
    save_list(engineer, "198.18.0.0/22, noc@acme.example, Acme")
    _ = post_join("noc@acme.example", "Acme", none)
    code = code_sent_to("noc@acme.example", since)
    simulate(only: [], () => {
      _ = tasks.map_index(3, i => {
        if i == 0 {
          _ = post_join("noc@acme.example", "Acme", code)
        } else {
          save_list(engineer, the_list)
        }
      })

      expect page_of(signed_in_from("noc@acme.example")) == acmes_page
      expect routes_of(engineer) == as_listed.map(it => it.replace(", not joined", ""))
    })
  })
}

test "a crash while a holder joins leaves the routes with their address or their account" {
  play(() => {
    ((engineer, _), since) = (with_bo(), checkpoint())
    save_list(engineer, the_list)
    _ = post_join("noc@acme.example", "Acme", none)
    code = code_sent_to("noc@acme.example", since)
    _ = simulate(() => post_join("noc@acme.example", "Acme", code))
    kill()
    start([])
    has_joined = engineer.send(Server.people.list()).any(it => it.email == "noc@acme.example")
    expect routes_of(engineer)
      == as_listed.map(it => if has_joined { it.replace(", not joined", "") } else { it })
  })
}

// ## A route that was moved or revoked before its holder joined

fn revocations(engineer: TestClient) -> List<Text> {
  revoked = engineer.send(Server.desk.history()).filter(entry => entry.status is :revoked)
  revoked.map(entry => "{entry.block.text()} {entry.customer.label()}: {entry.note}")
}

test "whoever owns a mistyped address is sent nothing of the route that was moved off it" {
  play(() => {
    engineer = signed_in("engineer")
    for text in ["192.0.2.0/24", "198.51.100.0/24"] {
      save_list(engineer, "{text}, noc@acne.example, Acme")
    }

    office = engineer.open_tab("/routes")
    office.click("Move 192.0.2.0/24")
    fill_move(office, ["noc@acme.example", "Acme", "Entered by mistake."])
    office.click("Move")

    theirs = joined_from("noc@acne.example", company: "Acne Clinic").open_tab("/")
    for _ in 0..2 {
      expect theirs.texts(css(".request h3")) == ["198.51.100.0/24"]
      expect theirs.texts(css(".request .badge")) == ["Approved"]
      expect revocations(engineer)
        == ["192.0.2.0/24 Acme (noc@acne.example, not joined): Entered by mistake."]
      kill()
      start([])
      theirs.reload()
    }

    sent = theirs.received_text()
    expect sent.contains("{block("198.51.100.0/24").first}")
    expect not sent.contains("{block("192.0.2.0/24").first}")
    expect not sent.contains("Entered by mistake.")

    engineer.send(revocation(route(engineer, "198.51.100.0/24")))
    theirs.reload()
    expect theirs.texts(css(".request .badge")) == ["Revoked"]
    expect theirs.texts(css(".note")) == ["Our engineer says: Your contract has ended."]
  })
}

test "an invitee doesn't get a route that was revoked, and a list still warns of it" {
  play(() => {
    (engineer, line) = (signed_in("engineer"), "198.18.2.0/24, noc@acme.example, Acme")
    save_list(engineer, "198.18.0.0/22, noc@acme.example, Acme\n{line}")
    engineer.send(revocation(route(engineer, "198.18.2.0/24")))
    code = invite(engineer, "Acme Inc", "noc@acme.example")
    expect outcomes(engineer, line) == ["1 new, was revoked"]

    follow_link(code)
    expect page_of(signed_in_from("noc@acme.example"))
      == ["198.18.0.0/22 approved: Entered by our engineer"]
    expect outcomes(engineer, line) == ["1 new, was revoked"]
    expect outcomes(engineer, line.replace("acme.", "acne.").replace("198.18.2", "198.19.2"))
      == ["1 new"]
  })
}

test "a note that History keeps doesn't stop its holder joining, even once it names another's block" {
  play(() => {
    (engineer, bo) = with_bo()
    save_list(engineer, the_list)
    engineer.send(revocation(route(engineer, "198.18.2.0/24"), note: "Try 192.0.2.0/24."))
    _ = granted(engineer, bo, "192.0.2.0/24")
    holder = joined_from("noc@acme.example", company: "Acme")
    expect holder.send(Server.requests.mine()).map(it => it.note) == [""]
    expect revocations(engineer) == ["198.18.2.0/24 {unjoined_acme}: Try 192.0.2.0/24."]
  })
}

test "a holder keeps their first name and spelling until they join, and History keeps them after" {
  play(() => {
    (engineer, as_entered) = (signed_in("engineer"), "Old Acme (Noc@Acme.example, not joined)")
    save_list(engineer, "192.0.2.0/24, Noc@Acme.example, Old Acme")
    engineer.send(revocation(route(engineer, "192.0.2.0/24"), note: "Ended."))
    save_list(engineer, "192.0.2.0/24, noc@acme.example, New Acme")
    expect routes_of(engineer) == ["192.0.2.0/24 {as_entered}"]

    mine = joined_from("noc@acme.example", company: "Acme Networks").send(Server.requests.mine())
    expect mine.map(it => "{it.number} {it.status.name}") == ["1 approved"]
    expect engineer.send(Server.desk.history()).map(it => "{it.status.name} {it.customer.label()}")
      == ["approved Acme Networks (noc@acme.example)", "revoked {as_entered}"]
  })
}

type Fate = kept | revoked | moved_away | entered_again
type WayIn = joining | invitation | admin_email

// The numbers are compared too, since a gap in them would tell of a route.
test "whoever joins has just the routes that are still theirs, whatever came before" (
  fates: [Fate; 4],
  way_in: WayIn,
) {
  set_time_limit(2m)
  play(() => {
    engineer = signed_in("engineer")
    var held = List<Text>()
    for at, fate in fates {
      text: Text = "44.0.{at}.0/24"
      line: Text = "{text}, noc@acme.example, Acme"
      save_list(engineer, line)
      if fate is :moved_away { _ = engineer.send(moving(route(engineer, text))) }
      if fate is :revoked | :entered_again { engineer.send(revocation(route(engineer, text))) }
      if fate is :entered_again { save_list(engineer, line) }
      if fate is :kept | :entered_again { held.push(text) }
    }

    before = revocations(engineer)
    match way_in {
      :joining => _ = joined_from("noc@acme.example", company: "Acme")
      :invitation => follow_link(invite(engineer, "Acme Inc", "noc@acme.example"))
      :admin_email => start(["ADMIN_EMAIL=noc@acme.example"])
    }

    holder = signed_in_from("noc@acme.example")
    ask(holder, "45.0.0.0/24")
    mine = holder.send(Server.requests.mine()).reversed()
    expect mine.map(it => it.block.text()) == held + ["45.0.0.0/24"]
    expect mine.map(it => it.number) == List.filled_by(mine.size, i => i + 1)
    expect revocations(engineer) == before
  })
}
