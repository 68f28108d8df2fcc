// Where a move meets the older rules, other people's changes and failures.
import tasks
import server/scenarios { TestClient, checkpoint, kill, start, wait }
import ./desk { Entry }
import ./helpers {
  Sale, after_the_sale, approval, ask, asked, before_the_sale, bos_routes, disabling, granted,
  id_of, joined, joined_from, mails, moving, page_of, revocation, route, routes_of, save_list,
  signed_in, statuses_of, unjoined_acme, with_bo,
}
import ./main { play }
import ./people
import ./requests
import ./samples

with scenarios

// Every request that the engineer can see.
fn everything(engineer: TestClient) -> List<Entry> {
  engineer.send(Server.desk.history()) + engineer.send(Server.desk.overview()).waiting
}

test "a route isn't moved while its holder has another inside it or around it" {
  play(() => {
    Sale { engineer, bo, sold, .. } = before_the_sale()
    text = each("198.19.0.128/25", "198.19.0.255/32", "198.18.0.0/15")
    other = granted(engineer, bo, text)
    wait(1m)
    (before, since) = (everything(engineer), checkpoint())
    expect engineer.send(moving(sold)) fails e
      and e.message
        == "198.19.0.0/24 wasn't moved, because it overlaps {text}, which would stay approved for Bo (bo@example.com). Nothing has changed."
    expect everything(engineer) == before and mails(since) == [0, 0, 0]

    engineer.send(revocation(other))
    _ = engineer.send(moving(sold))
    expect routes_of(engineer) == after_the_sale
  })
}

test "a move that's wrong in every way is refused for one thing at a time, in order" {
  play(() => {
    ((engineer, bo), _) = (with_bo(), joined("cy", company: "Cy"))
    (whole, part) = (granted(engineer, bo, "198.19.0.0/24"), granted(engineer, bo, "198.19.0.0/25"))
    (cy_id, note) = (id_of(engineer, "cy@example.com"), "Sold to cy@example.com.")
    engineer.send(Server.people.set_disabled(cy_id, true))
    expect engineer.send(moving(whole, email: "cy.example.com", name: " ", note: note)) fails e
      and e.message == "“cy.example.com” isn't a valid email address."
    expect engineer.send(moving(whole, email: "cy@example.com", name: " ", note: note)) fails e
      and e.message == "The name is missing."

    to_cy = moving(whole, email: "cy@example.com", name: "Cy", note: note)
    expect engineer.send(to_cy) fails e
      and e.message == "The account of Cy (cy@example.com) is disabled."
    engineer.send(Server.people.set_disabled(cy_id, false))
    expect engineer.send(to_cy) fails e
      and e.message
        == "198.19.0.0/24 wasn't moved, because it overlaps 198.19.0.0/25, which would stay approved for Bo (bo@example.com). Nothing has changed."
    engineer.send(revocation(part))
    expect engineer.send(to_cy) fails e
      and e.message == "This note would give another customer away. Leave out cy@example.com."

    _ = engineer.send(moving(whole, email: "cy@example.com", name: "Cy", note: "Sold."))
    expect routes_of(engineer) == ["198.19.0.0/24 Cy (cy@example.com)"]
  })
}

test "a move leaves every other request as it was, even one for that block or a part of it" {
  play(() => {
    Sale { engineer, bo, cy, sold } = before_the_sale()
    _ = granted(engineer, bo, "198.19.1.0/24")
    for customer in [bo, copy cy] { ask(customer, "198.19.0.0/25") }
    ask(joined("di", company: "Di"), "198.19.0.0/24")
    before = everything(engineer)
    _ = engineer.send(moving(sold))
    after = everything(engineer)
    expect before.filter(entry => not after.has(entry)).map(it => (it.customer, it.number))
      == [(sold.customer, sold.number)]
    expect after.size == before.size + 1 and statuses_of(cy) == [:approved, :waiting]
  })
}

test "a route is moved away from a disabled account, but not to one, or to a disabled invitation" {
  play(() => {
    Sale { engineer, cy, sold, .. } = before_the_sale()
    if each(true, false) { ask(cy, "198.19.0.0/24") }
    engineer.send(Server.people.invite("Di", "di@example.com", :customer))
    for person in engineer.send(Server.people.list()) {
      if person.name == "Cy" or person.name == "Di" {
        engineer.send(Server.people.set_disabled(person.id, true))
      }
    }

    expect engineer.send(moving(sold)) fails e
      and e.message == "The account of Cy (cy@example.com) is disabled."
    expect engineer.send(moving(sold, email: "di@example.com")) fails e
      and e.message == "The account of Di (di@example.com, not joined) is disabled."
    expect routes_of(engineer) == bos_routes

    engineer.send(disabling(sold))
    expect engineer.send(moving(sold, email: "noc@acme.example", name: "Acme")).label()
      == unjoined_acme
  })
}

test "the note can't give away the new holder, even before they have a request, or anyone else" {
  play(() => {
    Sale { engineer, cy, sold, .. } = before_the_sale()
    if each(true, false) { ask(cy, "198.19.0.0/24") }
    save_list(engineer, "192.0.2.0/24, noc@acme.example, Acme")
    (before, since) = (everything(engineer), checkpoint())
    for (email, note, found) in [
      ("cy@example.com", "Sold to (CY@Example.com).", "cy@example.com"),
      ("cy@example.com", "cy@example.com, 192.0.2.0/24", "192.0.2.0/24, cy@example.com"),
      ("cy@example.com", "Ask noc@acme.example.", "noc@acme.example (not joined)"),
      ("d\u{456}@example.com", "d[U+0456]@example.com", "d[U+0456]@example.com (not joined)"),
    ] {
      expect engineer.send(moving(sold, email: email, note: note)) fails e
        and e.field == "note"
        and e.message == "This note would give another customer away. Leave out {found}."
    }

    expect everything(engineer) == before and mails(since) == [0, 0, 0]
    allowed = "bo@example.com keeps 203.0.113.0/24, and 198.19.0.0/24 is engineer@example.com's."
    _ = engineer.send(moving(sold, email: "engineer@example.com", note: allowed))
  })
}

test "the new holder is found and named as in a list" {
  play(() => {
    Sale { engineer, sold, .. } = before_the_sale()
    save_list(engineer, "192.0.2.0/24, noc@acme.example, Acme")
    engineer.send(Server.people.invite("Di Inc", "Di@example.com", :customer))
    (email, label) = each(
      ("NOC@Acme.example", unjoined_acme),
      ("di@example.com", "Di Inc (Di@example.com, not joined)"),
      (" c\u{443}@example.com ", "Somebody (c[U+0443]@example.com, not joined)"),
    )
    expect engineer.send(moving(sold, email: email, name: " Somebody ")).label() == label
    expect routes_of(engineer).has("198.19.0.0/24 {label}")
    expect engineer.send(moving(route(engineer, "198.19.0.0/24"), email: email)) fails e
      and e.message == "{label} already has 198.19.0.0/24."
  })
}

test "a move uses none of the new holder's limits, and isn't stopped by them" {
  play(() => {
    Sale { engineer, cy, sold, .. } = before_the_sale()
    for number in 1..=199 {
      ask(cy, "44.0.{number}.0/24")
      if number <= 150 { cy.send(Server.requests.withdraw(number)) }
    }

    _ = engineer.send(moving(sold))
    ask(cy, "44.1.0.0/24")
    expect ask(cy, "44.1.1.0/24") fails _
    _ = engineer.send(moving(route(engineer, "203.0.113.0/24")))
    expect statuses_of(cy).count(status => status is :approved) == 2
  })
}

test "a sample's route that's moved stays when the samples are removed" {
  play(() => {
    (engineer, cy) = (signed_in("engineer"), joined("cy", company: "Cy"))
    engineer.send(Server.samples.load())
    routes = engineer.send(Server.desk.routes())
    alone = routes.first_where(one => routes.count(it => it.block.overlaps(one.block)) == 1)
      else panic("every sample is nested")
    _ = engineer.send(moving(alone))
    engineer.send(Server.samples.remove())
    expect routes_of(engineer) == ["{alone.block.text()} Cy (cy@example.com)"]
  })
}

test "if the present holder has just joined, the move is refused and says so" {
  play(() => {
    Sale { engineer, cy, .. } = before_the_sale()
    save_list(engineer, "192.0.2.0/24, noc@acme.example, Acme")
    stale = route(engineer, "192.0.2.0/24")
    holder = joined_from("noc@acme.example", company: "Acme")
    expect engineer.send(moving(stale)) fails e and e.message.contains("may have just joined")
    expect statuses_of(holder) == [:approved] and page_of(cy) == []
  })
}

test "of two moves and a revocation of one route at once, one succeeds, and no rival gets in" {
  play(() => {
    Sale { engineer, bo, sold, .. } = before_the_sale()
    rivals = asked(engineer, joined("eve", company: "Eve"), "198.19.0.0/25")
    simulate(only: [], () => {
      succeeded = tasks.map_index(4, i => {
        reply = match i {
          0 => engineer.post_call(moving(sold))
          1 => engineer.post_call(moving(sold, email: "noc@acme.example", name: "Acme"))
          2 => engineer.post_call(revocation(sold))
          else => engineer.post_call(approval(rivals))
        }

        expect reply.status() is 200 | 400
        reply.status() == 200
      })

      winners: List<Text> = match succeeded {
        [true, false, false, false] => ["198.19.0.0/24 Cy (cy@example.com)"]
        [false, true, false, false] => ["198.19.0.0/24 {unjoined_acme}"]
        [false, false, true, false] => []
        [false, false, true, true] => ["198.19.0.0/25 Eve (eve@example.com)"]
        else => panic("these can't all be the answers")
      }

      expect routes_of(engineer) == winners + bos_routes[1..]
      expect statuses_of(bo) == [:approved, :revoked]
    })
  })
}

test "a move and its mail happen whole or not at all, even if the server crashes or its disk fails" {
  set_time_limit(3m)
  play(() => {
    (Sale { engineer, cy, sold, .. }, since) = (before_the_sale(), checkpoint())
    is_waiting = each(true, false)
    if is_waiting { ask(cy, "198.19.0.0/24") }
    before = everything(engineer)
    _ = simulate(() => engineer.post_call(moving(sold)))
    kill()
    start([])
    if routes_of(engineer) == after_the_sale {
      expect mails(since)[..2].map(count => count > 0) == [true, is_waiting]
    } else {
      expect everything(engineer) == before and mails(since) == [0, 0, 0]
    }
  })
}
