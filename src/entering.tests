// Previewing and saving a list of routes, by calling the server as the page would.
import tasks
import server/scenarios { TestClient, anonymous, checkpoint, kill, last_as_reply, start, wait }
import ../share/blocks { count_addresses }
import ./desk
import ./helpers {
  approval, as_listed, ask, asked, bad_list, declining, disabling, enabling, granted, id_of,
  outcomes, page_of, revocation, routes_of, save_list, signed_in, statuses_of, the_list,
  unjoined_acme, with_bo,
}
import ./main { play }
import ./people
import ./requests

with scenarios

fn holders(engineer: TestClient, text: Str) -> List<Text> {
  engineer.send(Server.entering.preview(text)).filter_map(line => line.holder?.label())
}

test "a preview says what would become of each line and whose it is, and changes nothing" {
  play(() => {
    (engineer, _) = with_bo()
    expect outcomes(engineer, the_list) == ["2 new", "4 new", "5 new", "6 here"]
    expect holders(engineer, the_list)
      == [unjoined_acme, unjoined_acme, "Bo (bo@example.com)", unjoined_acme]
    expect routes_of(engineer) == []
  })
}

test "a problem says what's wrong, or whose block is in the way" {
  play(() => {
    (engineer, bo) = with_bo()
    _ = granted(engineer, bo, "198.19.0.0/24")
    expect outcomes(engineer, bad_list) == [
      "1: It overlaps 192.0.2.128/25, which line 2 gives to Di (di@example.com, not joined).",
      "2: It overlaps 192.0.2.0/24, which line 1 gives to Cy (cy@example.com, not joined).",
      "3: It overlaps 198.19.0.0/24, which is approved for Bo (bo@example.com).",
      "4: A /24 can't begin at 203.0.113.5. Check the address and the length.",
      "5: “cy.example.com” isn't a valid email address.",
      "6: The name is missing.",
      "7 new",
    ]
    expect holders(engineer, bad_list).last() == "Buch (noc@b[U+00FC]cher.example, not joined)"
  })
}

test "a line is the first of the kinds that fits it" {
  play(() => {
    (engineer, bo) = with_bo()
    held = granted(engineer, bo, "198.19.0.0/24")
    engineer.send(revocation(granted(engineer, bo, "198.19.1.0/24")))
    engineer.send(revocation(granted(engineer, bo, "198.19.2.0/24")))
    _ = asked(engineer, bo, "198.19.2.0/24")
    list = [0, 1, 2, 2].map(third => "198.19.{third}.0/24, BO@example.com, Bo").join("\n")
    expect outcomes(engineer, list) == ["1 here", "2 new, was revoked", "3 approves", "4 here"]

    // The last line has no name, but its block is still another holder's.
    in_the_way =
      "It overlaps 198.19.0.0/16, which line 5 gives to No name (cy@example.com, not joined)."
    expect outcomes(engineer, "{list}\n198.19.0.0/16, cy@example.com")
      == ["1 here", "2: {in_the_way}", "3: {in_the_way}", "4 here", "5: The name is missing."]

    engineer.send(disabling(held))
    expect outcomes(engineer, list)
      == ["1 here", "2: Their account is disabled.", "3: Their account is disabled.", "4 here"]
  })
}

test "someone who is invited hasn't joined, and has the name that their invitation gave" {
  play(() => {
    engineer = signed_in("engineer")
    engineer.send(Server.people.invite("Acme Inc", "Noc@acme.example", :customer))
    expect holders(engineer, the_list)[0] == "Acme Inc (Noc@acme.example, not joined)"

    engineer.send(Server.people.set_disabled(id_of(engineer, "Noc@acme.example"), true))
    expect outcomes(engineer, the_list)[0] == "2: Their account is disabled."
  })
}

test "only an engineer previews or saves a list" {
  play(() => {
    (engineer, bo) = with_bo()
    expect save_list(bo, the_list) fails e and e.kind is :forbidden
    expect save_list(anonymous(), the_list) fails e and e.kind is :signed_out
    expect routes_of(engineer) == []
    expect bo.send(Server.entering.preview(the_list)) fails e and e.kind is :forbidden
    expect anonymous().send(Server.entering.preview(the_list)) fails e and e.kind is :signed_out
  })
}

test "a saved list's routes are approved with no mail, and saving it again changes nothing" {
  play(() => {
    ((engineer, bo), since) = (with_bo(), checkpoint())
    expect engineer.send(Server.entering.save(the_list)) == Saved { entered: 3, approved: 0 }
    overview = engineer.send(Server.desk.overview())
    expect routes_of(engineer) == as_listed and overview.waiting.is_empty()
    expect count_addresses(overview.approved.map(entry => entry.block)) == 1_280
    expect engineer.send(Server.desk.history()).size == 3
    expect page_of(bo) == ["198.19.0.0/24 approved: Entered by our engineer"]

    expect outcomes(engineer, the_list) == ["2 here", "4 here", "5 here", "6 here"]
    wait(1m)
    expect engineer.send(Server.entering.save(the_list)) == Saved { entered: 0, approved: 0 }
    expect engineer.send(Server.desk.overview()) == overview
    expect since.outgoing_calls("MAIL").is_empty()
  })
}

test "a holder who hasn't joined keeps their first name and spelling in a later list" {
  play(() => {
    (engineer, _) = with_bo()
    save_list(engineer, the_list)
    engineer.send(Server.people.invite("Acme Inc", "NOC@acme.example", :customer))
    save_list(engineer, "198.18.1.0/24, NOC@ACME.example, Another name")
    expect routes_of(engineer).has("198.18.1.0/24 {unjoined_acme}")
    expect routes_of(engineer).count(route => route.ends_with(unjoined_acme)) == 3
  })
}

test "a new holder is named by their first line that has a name, even on the lines before it" {
  play(() => {
    list = ["CY@example.com", "Cy@example.com, Cy", "cy@example.com, Other", "di@example.com"]
    lines = List.filled_by(4, i => "44.0.{i}.0/24, {list[i]}")
    expect holders(signed_in("engineer"), lines.join("\n"))
      == List.filled(3, Text("Cy (Cy@example.com, not joined)"))
        + ["No name (di@example.com, not joined)"]
  })
}

test "an entered route stands in another customer's way, and is kept out of their notes" {
  play(() => {
    (engineer, bo) = with_bo()
    bos = asked(engineer, bo, "198.18.1.0/24")
    save_list(engineer, the_list)
    expect engineer.send(approval(bos)) fails e
      and e.message.contains("it overlaps 198.18.0.0/22, which is approved for {unjoined_acme}.")
    for (note, secret) in [
      ("Ask noc@acme.example.", "noc@acme.example (not joined)"),
      ("It's in 198.18.0.0/22.", "198.18.0.0/22"),
    ] {
      expect engineer.send(declining(bos, note: note)) fails e
        and e.message.ends_with("Leave out {secret}.")
    }
  })
}

test "a list with any problem isn't saved, not even its good lines" {
  play(() => {
    (engineer, bo) = with_bo()
    _ = granted(engineer, bo, "198.19.0.0/24")
    expect save_list(engineer, bad_list) fails e
      and e.message.starts_with("Nothing was saved, because the list has 6 problems. Line 1: It")
    expect routes_of(engineer) == ["198.19.0.0/24 Bo (bo@example.com)"]
  })
}

test "a line approves its holder's waiting request, with its mail, unless they're disabled" {
  play(() => {
    (engineer, bo) = with_bo()
    bo.send(Server.requests.send(blocks.block("198.19.0.0/24"), "Our office"))
    (bos, since) = (copy engineer.send(Server.desk.overview()).waiting[0], checkpoint())
    engineer.send(disabling(bos))
    expect outcomes(engineer, the_list)[2] == "5: Their account is disabled."
    expect save_list(engineer, the_list) fails _
    expect routes_of(engineer) == []

    engineer.send(enabling(bos))
    expect outcomes(engineer, the_list)[2] == "5 approves"
    expect engineer.send(Server.entering.save(the_list)) == Saved { entered: 2, approved: 1 }
    expect page_of(signed_in("bo")) == ["198.19.0.0/24 approved: Our office"]
    wait(1m)
    expect since.outgoing_calls("MAIL").size == 1
    expect last_as_reply(since.outgoing_calls("MAIL bo@example.com"))
      .contains("approved your block 198.19.0.0/24")
  })
}

test "a revoked block can be entered again, and its old entry stays revoked" {
  play(() => {
    (engineer, bo) = with_bo()
    for _ in 0..2 {
      save_list(engineer, "198.19.0.0/24, bo@example.com, Bo")
      if page_of(bo).size == 1 {
        engineer.send(revocation(engineer.send(Server.desk.routes())[0]))
      }
    }

    expect statuses_of(bo) == [:approved, :revoked]
  })
}

test "entered routes use none of their holder's limits" {
  play(() => {
    (engineer, bo) = with_bo()
    save_list(engineer, List.filled_by(200, i => "44.0.{i}.0/24, bo@example.com, Bo").join("\n"))
    ask(bo, "44.0.0.0/25")
    expect page_of(bo).size == 201
  })
}

test "of two lists and an approval that want one address at once, exactly one succeeds" {
  play(() => {
    (engineer, bo) = with_bo()
    bos = asked(engineer, bo, "192.0.2.0/26")
    lists: List<Text> = [
      "10.1.0.0/24, cy@example.com, Cy\n192.0.2.0/24, cy@example.com, Cy",
      "10.2.0.0/24, di@example.com, Di\n192.0.2.0/25, di@example.com, Di",
    ]

    simulate(only: [], () => {
      succeeded = tasks.map_index(3, i => {
        reply = if i == 2 {
          engineer.post_call(approval(bos))
        } else {
          engineer.post_call(Server.entering.save(lists[i]))
        }

        reply.status() == 200
      })

      expect succeeded.count(it => it) == 1
      expect routes_of(engineer).size == if succeeded[2] { 1 } else { 2 }
    })
  })
}

test "a list is saved whole or not at all, and once, even if the server crashes or its disk fails" {
  play(() => {
    (engineer, _) = with_bo()
    _ = simulate(() => engineer.post_call(Server.entering.save(the_list)))
    kill()
    start([])
    expect routes_of(engineer) == [] or routes_of(engineer) == as_listed
    save_list(engineer, the_list)
    expect routes_of(engineer) == as_listed
  })
}
