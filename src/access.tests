import server/access_test { Customer }
import server/scenarios { TestClient, anonymous, checkpoint }
import server/two_worlds
import ../share/blocks { block }
import ../share/statuses { Status }
import ./account
import ./entering
import ./helpers {
  ask, asked, code_sent_to, declining, granted, invited, joined, joined_from, revocation, signed_in,
  statuses_of,
}
import ./main { play }
import ./moving
import ./people
import ./requests
import ./reset

// This fails if a user can see or change what's another's, or use what's only for the engineer. It
// finds each export by itself.
test "each route keeps users apart" with scenarios {
  set_time_limit(5m)
  access_test.run(play, set_up_users, [
    :shared("/_calls/account/join"),
    :shared("/_calls/reset/*"),
    // Anyone may ask for any block. Refusing one that's taken would reveal that it is.
    :shared_input("POST /_calls/requests/send", "first"),
  ])
}

// The test above lets a `:shared` route send anything. This one plays a scene twice, changing only
// a secret, and fails if any route then sends an outsider something different.
test "only the engineer can tell what a customer's email address is" with scenarios {
  set_time_limit(5m)
  two_worlds.run(play, worlds => {
    (engineer, (bo, bos_id)) = (signed_in("engineer"), invited("bo"))
    _ = worlds.secretly_either(
      owner: engineer,
      outsiders: [copy bo, anonymous()],
      () => engineer.post_call(Server.people.invite("Ann", "ann@example.com", :customer)),
      () => engineer.post_call(Server.people.invite("Ann", "amy@example.com", :customer)),
    )

    for outsider in [bo, anonymous()] {
      send_list(outsider, "192.0.2.0/24, ann@example.com, Ann")
      send_move(outsider, bos_id, "ann@example.com")
    }
  })
}

// Ann has a request with each status. Bo tries blocks that are inside, around and the same as
// those, and her requests' numbers, and then every other call.
test "nothing that a customer reads or sends tells them of another's requests or blocks"
    with scenarios {
  set_time_limit(5m)
  two_worlds.run(play, worlds => {
    (engineer, ann, bo) = (signed_in("engineer"), joined("ann"), joined("bo"))
    _ = granted(engineer, bo, "198.19.0.0/24")
    _ = worlds.secretly(owner: ann, outsiders: [copy bo, anonymous()], () => {
      ask_with_each_status(engineer, ann, "198.18")
      ann.post_call(Server.requests.send(block("192.0.2.0/24"), "A secret project"))
    })

    for number in 1..=7 { _ = bo.post_call(Server.requests.withdraw(number)) }
    for third in 0..=4 {
      for text in ["198.18.{third}.0/24", "198.18.{third}.128/25"] { ask(bo, text) }
    }

    for text in ["198.18.0.0/16", "192.0.2.0/24"] { ask(bo, text) }
    bo.send(Server.requests.withdraw(2))
    for outsider in [copy bo, anonymous()] {
      send_list(outsider, "198.18.0.0/16, bo@example.com, Bo")
    }

    // A decision shows him nothing more, even on a block that she once had or asked for.
    engineer.send(declining(asked(engineer, bo, "198.18.0.0/25")))
    for third in 1..=4 { _ = granted(engineer, bo, "198.18.{third}.0/25") }

    // The test can't make this call by itself, since it takes a mailed code.
    for (outsider, name) in [(anonymous(), "cy"), (copy bo, "di")] {
      _ = joined(name)
      since = checkpoint()
      outsider.send(Server.reset.send_link("{name}@example.com"))
      outsider.send(
        Server.reset.set_password(code_sent_to("{name}@example.com", since), "another-password")
      )
    }
  })
}

// The secret is that Acme's routes were entered. Everyone but the engineer then tries Acme's
// address, and its blocks.
test "nobody learns of an entered route until they've confirmed its email address" with scenarios {
  set_time_limit(5m)
  two_worlds.run(play, worlds => {
    (engineer, bo) = (signed_in("engineer"), joined("bo"))
    stranger = joined_from("noc@acm\u{435}.example", company: "Acme")
    outsiders = [bo, stranger, anonymous()]
    _ = worlds.secretly(owner: copy engineer, outsiders: outsiders, () => {
      engineer.post_call(Server.entering.save("198.18.0.0/22, noc@acme.example, Acme"))
    })

    for outsider in outsiders {
      for code in [none, some(Text("k7qm-2x9d-ht4b"))] {
        _ = outsider.post_call(Server.account.join("Acme", "noc@acme.example", "a-password", code))
      }

      _ = outsider.post_call(Server.account.sign_in("noc@acme.example", "a-password"))
      _ = outsider.post_call(Server.reset.send_link("noc@acme.example"))
      _ = outsider.post_call(Server.requests.send(block("198.18.0.0/22"), "Ours"))
      send_list(outsider, "198.18.0.0/22, noc@acme.example, Acme")
      send_move(outsider, "unjoined-noc@acme.example", "bo@example.com")
    }

    // The test can't make this call by itself, since it takes a mailed code.
    for (outsider, name) in [
      (anonymous(), "cy"),
      (copy outsiders[0], "di"),
      (copy outsiders[1], "eve"),
    ] {
      _ = joined(name)
      since = checkpoint()
      outsider.send(Server.reset.send_link("{name}@example.com"))
      outsider.send(
        Server.reset.set_password(code_sent_to("{name}@example.com", since), "another-password")
      )
    }
  })
}

fn send_list(outsider: TestClient, text: Str) {
  _ = outsider.post_call(Server.entering.preview(text))
  _ = outsider.post_call(Server.entering.save(text))
}

fn send_move(outsider: TestClient, from_id: Str, to: Str) {
  _ = outsider.post_call(Server.moving.move(from_id, 1, to, "Somebody", "Sold."))
}

// In order, the five /24s in this /16 are approved, revoked, declined, withdrawn and waiting.
fn ask_with_each_status(engineer: TestClient, customer: TestClient, network: Str) {
  _ = granted(engineer, customer, "{network}.0.0/24")
  engineer.send(revocation(granted(engineer, customer, "{network}.1.0/24")))
  engineer.send(declining(asked(engineer, customer, "{network}.2.0/24")))
  customer.send(Server.requests.withdraw(asked(engineer, customer, "{network}.3.0/24").number))
  _ = asked(engineer, customer, "{network}.4.0/24")
  expect Status.all.all(status => statuses_of(customer).has(status))
}

// This is called for each of two users, on one server. If the test can't make an export work, it
// prints a line to add here, and a release waits for that.
fn set_up_users(name: Str) -> Customer {
  (user, signed_out, engineer) = (joined(name), joined("old-{name}"), signed_in("engineer"))
  expect signed_out.post("/_calls/sign_out", "").status() == 204
  (leaver, leaver_id) = invited("left-{name}", :engineer)
  network = if name == access_test.names[0] { "198.18" } else { "198.19" }
  ask_with_each_status(engineer, user, network)
  Customer {
    people: [user],
    staff: [copy engineer],  // She may see every customer's data.
    staff_only: [
      "/_calls/people/*", "/_calls/desk/*", "/_calls/decisions/*", "/_calls/entering/*",
      "/_calls/moving/*", "/_calls/samples/*",
    ],
    refused: [(signed_out, "/_calls/account/me")],
    leavers: [(leaver, engineer.new_call(Server.people.set_disabled(leaver_id, true)))],
  }
}
