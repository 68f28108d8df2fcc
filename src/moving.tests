// Moving a route to another holder, by calling the server as the page would.
import server/scenarios { TestClient, anonymous, checkpoint, kill, last_as_reply, start }
import ../share/blocks { block, count_addresses }
import ./desk
import ./helpers {
  Sale, after_the_sale, before_the_sale, bos_routes, invited, joined_from, mails, moving, page_of,
  revocation, route, routes_of, save_list,
}
import ./main { play }
import ./requests

with scenarios

const entered = "198.19.0.0/24 approved: Entered by our engineer"

fn notes_of(customer: TestClient) -> List<Text> {
  customer.send(Server.requests.mine()).map(it => "{it.block.text()} {it.status.name}: {it.note}")
}

test "a move revokes the route with its note and mail, and enters it for the new holder" {
  play(() => {
    (Sale { engineer, bo, cy, sold }, since) = (before_the_sale(), checkpoint())
    expect engineer.send(moving(sold)).label() == "Cy (cy@example.com)"
    for _ in 0..2 {
      approved = engineer.send(Server.desk.overview()).approved
      expect approved.size == 2 and count_addresses(approved.map(entry => entry.block)) == 512
      expect routes_of(engineer) == after_the_sale and page_of(cy) == [entered]
      expect notes_of(bo)
        == ["203.0.113.0/24 approved: ", "198.19.0.0/24 revoked: Sold, as you asked."]
      history = engineer.send(Server.desk.history()).filter(entry => entry.block == sold.block)
      expect history.map(it => "{it.status.name} {it.customer.name}")
        == ["approved Cy", "revoked Bo"]
      expect mails(since) == [1, 0, 1]
      kill()
      start([])
    }

    mail = last_as_reply(since.outgoing_calls("MAIL bo@example.com"))
    expect mail.contains("revoked your block 198.19.0.0/24")
      and mail.contains("Sold, as you asked.")
  })
}

test "a move approves the new holder's waiting request for that very block, with its mail" {
  play(() => {
    (Sale { engineer, cy, sold, .. }, since) = (before_the_sale(), checkpoint())
    cy.send(Server.requests.send(block("198.19.0.0/24"), "We bought it"))
    _ = engineer.send(moving(sold))
    expect engineer.send(Server.desk.overview()).waiting == []
    expect page_of(cy) == ["198.19.0.0/24 approved: We bought it"] and mails(since) == [1, 1, 2]
    expect last_as_reply(since.outgoing_calls("MAIL cy@example.com"))
      .contains("approved your block 198.19.0.0/24")
  })
}

test "a mistyped address is put right with no mail, and the route is there when its holder joins" {
  play(() => {
    (Sale { engineer, .. }, since) = (before_the_sale(), checkpoint())
    save_list(engineer, "192.0.2.0/24, noc@acne.example, Acme")
    mistyped = route(engineer, "192.0.2.0/24")
    _ = engineer.send(
      moving(mistyped, email: "noc@acme.example", name: "Acme", note: "Entered by mistake.")
    )
    expect routes_of(engineer) == ["192.0.2.0/24 Acme (noc@acme.example, not joined)"] + bos_routes
    expect mails(since) == [0, 0, 0]
    expect page_of(joined_from("noc@acme.example", company: "Acme"))
      == ["192.0.2.0/24 approved: Entered by our engineer"]
  })
}

test "a bad field, the present holder and anyone but an engineer are refused" {
  play(() => {
    (Sale { engineer, bo, cy, sold }, since) = (before_the_sale(), checkpoint())
    expect engineer.send(moving(sold, email: "cy.example.com")) fails e and e.field == "email"
    expect engineer.send(moving(sold, name: " ")) fails e and e.field == "name"
    expect engineer.send(moving(sold, email: "BO@example.com")) fails e
      and e.message == "Bo (bo@example.com) already has 198.19.0.0/24."
    for note in [Text(" "), "é".repeat(501)] {
      fields = `"number": 1, "email": "cy@example.com", "name": "Cy"`
      body: Text = "\{\"customer_id\": \"{sold.customer.id}\", {fields}, \"note\": \"{note}\"}"
      reply = engineer.post("/_calls/moving/move", body)
      expect reply.status() == 400 and reply.contains("Write a note of up to 500 characters.")
    }

    for customer in [bo, cy] {
      expect customer.send(moving(sold)) fails e and e.kind is :forbidden
    }

    expect anonymous().send(moving(sold)) fails e and e.kind is :signed_out
    expect routes_of(engineer) == bos_routes and page_of(cy) == [] and mails(since) == [0, 0, 0]
  })
}

test "a route that another engineer has just revoked isn't moved" {
  play(() => {
    Sale { engineer, cy, sold, .. } = before_the_sale()
    invited("stand-in", :engineer).0.send(revocation(sold))
    expect engineer.send(moving(sold)) fails e
      and e.message == "The request for 198.19.0.0/24 has already been revoked."
    expect page_of(cy) == []
  })
}

test "a move that arrives twice happens once, and the route can be moved back" {
  play(() => {
    (Sale { engineer, bo, cy, sold }, since) = (before_the_sale(), checkpoint())
    is_retry = each(true, false)
    sender = if is_retry { engineer.with_header("idempotency-key", "the-move") } else { engineer }
    _ = sender.send(moving(sold))
    expect sender.post_call(moving(sold)).status() == if is_retry { 200 } else { 400 }
    expect page_of(cy) == [entered] and mails(since) == [1, 0, 1]

    cys = route(engineer, "198.19.0.0/24")
    _ = engineer.send(
      moving(cys, email: "bo@example.com", name: "Bo", note: "The sale fell through.")
    )
    expect notes_of(cy) == ["198.19.0.0/24 revoked: The sale fell through."]
    expect page_of(bo)[0] == entered and mails(since) == [1, 1, 2]
    expect notes_of(bo) == [
      "198.19.0.0/24 approved: ",
      "203.0.113.0/24 approved: ",
      "198.19.0.0/24 revoked: Sold, as you asked.",
    ]

    // The first move, if it's very late, doesn't take Bo's new route.
    expect engineer.send(moving(sold)) fails _
    expect routes_of(engineer) == bos_routes
  })
}
