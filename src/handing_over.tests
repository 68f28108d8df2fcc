// What becomes of entered routes when their holder joins, or is invited.
import tasks
import server/scenarios { anonymous, checkpoint, kill, start, wait }
import ./desk
import ./helpers {
  as_listed, ask, code_sent_to, follow_link, granted, id_of, invite, joined_from, outcomes, page_of,
  post_join, revocation, route, routes_of, save_list, signed_in, signed_in_from, the_list,
  unjoined_acme, with_bo,
}
import ./main { play }
import ./people
import ./requests
import ./reset

with scenarios

const acmes_page: List<Text> = [
  "198.18.2.0/24 approved: Entered by our engineer",
  "198.18.0.0/22 approved: Entered by our engineer",
]

test "the routes go to whoever confirms the address, who can then subdivide them" {
  play(() => {
    (engineer, _) = with_bo()
    save_list(engineer, the_list)
    kill()
    start([])
    expect page_of(joined_from("noc@acm\u{435}.example", company: "Acme")) == []
    (known, unknown) =
      (post_join("noc@acme.example", "Acme", none), post_join("cy@example.com", "Cy", none))
    expect (known.status(), known.body) == (unknown.status(), unknown.body)
    expect routes_of(engineer) == as_listed

    holder = joined_from("Noc@ACME.example", company: "Acme Networks")
    expect page_of(holder) == acmes_page
    expect routes_of(engineer)
      == as_listed.map(it => it.replace(unjoined_acme, "Acme Networks (Noc@ACME.example)"))
    expect outcomes(engineer, the_list) == ["2 here", "4 here", "5 here", "6 here"]
    expect ask(holder, "198.18.2.0/24") fails e and e.message.contains("already approved for you")
    expect granted(engineer, holder, "198.18.3.0/24").number == 3

    // Now that the address is confirmed, it's mailed her decisions.
    wait(1m)
    since = checkpoint()
    engineer.send(revocation(route(engineer, "198.18.0.0/22")))
    wait(1m)
    expect since.outgoing_calls("MAIL").size == 1
  })
}

test "an address that only folds into a holder's gets none of their routes" {
  play(() => {
    save_list(signed_in("engineer"), "192.0.2.0/24, sales@bu\u{308}cher.example, Buch")
    expect page_of(joined_from("\u{17f}ales@bücher.example", company: "Buch")) == []
    expect page_of(joined_from("Sales@bücher.example", company: "Buch")).size == 1
  })
}

test "a withdrawn invitation loses no route, and an accepted one brings those in use" {
  play(() => {
    (engineer, _) = with_bo()
    if each(true, false) {
      save_list(engineer, the_list)
      _ = invite(engineer, "Acme Inc", "noc@acme.example")
    } else {
      engineer.send(Server.people.invite("Acme", "noc@acme.example", :customer))
      save_list(engineer, the_list)
    }

    expect routes_of(engineer) == as_listed
    engineer.send(Server.people.withdraw(id_of(engineer, "noc@acme.example")))
    expect routes_of(engineer) == as_listed

    wait(1m)
    (entry, since) = (route(engineer, "198.18.2.0/24"), checkpoint())
    engineer.send(revocation(entry, note: "No longer in use."))
    wait(1m)
    expect since.outgoing_calls("MAIL").is_empty()
    expect outcomes(engineer, the_list) == ["2 here", "4 new, was revoked", "5 here", "6 here"]

    follow_link(invite(engineer, "Acme Inc", "noc@acme.example"))
    mine = signed_in_from("noc@acme.example").send(Server.requests.mine())
    expect mine.map(it => "{it.block.text()} {it.status.name} {it.note}")
      == ["198.18.0.0/22 approved "]
    expect routes_of(engineer)[0] == "198.18.0.0/22 Acme Inc (noc@acme.example)"
    expect outcomes(engineer, the_list)[1] == "4 new, was revoked"
  })
}

test "a holder can join although their old note names a block that's now another's" {
  play(() => {
    (engineer, bo) = with_bo()
    save_list(engineer, the_list)
    entry = route(engineer, "198.18.2.0/24")
    engineer.send(revocation(entry, note: "Try 192.0.2.0/24."))
    _ = granted(engineer, bo, "192.0.2.0/24")
    holder = joined_from("noc@acme.example", company: "Acme")
    expect holder.send(Server.requests.mine()).map(it => it.note) == [""]
  })
}

test "resetting a password later changes no route" {
  play(() => {
    (engineer, _) = with_bo()
    save_list(engineer, the_list)
    _ = joined_from("noc@acme.example", company: "Acme")
    (before, since) = (engineer.send(Server.desk.routes()), checkpoint())
    anonymous().send(Server.reset.send_link("noc@acme.example"))
    anonymous()
      .send(Server.reset.set_password(code_sent_to("noc@acme.example", since), "a-new-password"))
    expect engineer.send(Server.desk.routes()) == before
  })
}

test "an engineer's own routes are hers, even if her account is added later" {
  play(() => {
    engineer = signed_in("engineer")
    save_list(engineer, "{the_list}\n192.0.2.0/24, Engineer@example.com, Us")
    expect page_of(engineer) == ["192.0.2.0/24 approved: Entered by our engineer"]
    start(["ADMIN_EMAIL=noc@acme.example"])
    expect page_of(signed_in_from("noc@acme.example")) == acmes_page
  })
}

test "a holder who joins while a list is being saved twice gets each route once" {
  play(() => {
    ((engineer, _), since) = (with_bo(), checkpoint())
    save_list(engineer, "198.18.0.0/22, noc@acme.example, Acme")
    _ = post_join("noc@acme.example", "Acme", none)
    code = code_sent_to("noc@acme.example", since)
    simulate(only: [], () => {
      _ = tasks.map_index(3, i => {
        if i == 0 {
          _ = post_join("noc@acme.example", "Acme", code)
        } else {
          save_list(engineer, the_list)
        }
      })

      expect page_of(signed_in_from("noc@acme.example")) == acmes_page
      expect routes_of(engineer) == as_listed.map(it => it.replace(", not joined", ""))
    })
  })
}

test "a crash while a holder joins leaves the routes with their address or their account" {
  play(() => {
    ((engineer, _), since) = (with_bo(), checkpoint())
    save_list(engineer, the_list)
    _ = post_join("noc@acme.example", "Acme", none)
    code = code_sent_to("noc@acme.example", since)
    _ = simulate(() => post_join("noc@acme.example", "Acme", code))
    kill()
    start([])
    has_joined = engineer.send(Server.people.list()).any(it => it.email == "noc@acme.example")
    expect routes_of(engineer)
      == as_listed.map(it => if has_joined { it.replace(", not joined", "") } else { it })
  })
}
