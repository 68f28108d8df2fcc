import server/scenarios {
  TestClient, becomes_true, checkpoint, kill, last_as_reply, set_peer, start, wait,
}
import ../share/statuses { Status }
import ./desk
import ./helpers { approval, asked, declining, granted, joined, revocation, signed_in }
import ./main { play }
import ./samples

with scenarios

test "a customer is mailed each decision, but hears nothing of a refused approval" {
  play(() => {
    (engineer, ann, bo) = (signed_in("engineer"), joined("ann"), joined("bo"))
    since = checkpoint()
    _ = granted(engineer, ann, "198.18.4.0/22")
    bos = asked(engineer, bo, "198.18.5.0/24")
    expect engineer.send(approval(bos)) fails _
    wait(1m)
    expect since.outgoing_calls("MAIL").size == 1
    expect last_as_reply(since.outgoing_calls("MAIL ann@example.com"))
      .contains("approved your block 198.18.4.0/22, which runs from 198.18.4.0 to 198.18.7.255.")

    engineer.send(declining(bos))
    expect becomes_true(20s, () => not since.outgoing_calls("MAIL bo@example.com").is_empty())
    expect last_as_reply(since.outgoing_calls("MAIL bo@example.com")).body.lines() == [
      "Our engineer has declined your block 198.18.5.0/24, which runs from 198.18.5.0 to 198.18.5.255.",
      "",
      "The engineer's note:",
      "Please check the block.",
      "",
      "All of your requests are at https://app.example/requests",
    ]
  })
}

// Both customers' requests have the same numbers, and their blocks overlap.
test "each kind of decision is mailed to that customer alone, and names no other block" {
  play(() => {
    (engineer, ann, bo) = (signed_in("engineer"), joined("ann"), joined("bo"))
    (anns, bos) = (asked(engineer, ann, "198.18.4.0/22"), asked(engineer, bo, "198.18.5.0/24"))
    bos_second = asked(engineer, bo, "198.18.6.0/24")
    for (decision, name, news) in [
      (approval(anns), "ann", "approved your block 198.18.4.0/22"),
      (declining(bos), "bo", "declined your block 198.18.5.0/24"),
      (revocation(anns), "ann", "revoked your block 198.18.4.0/22"),
      (approval(bos_second), "bo", "approved your block 198.18.6.0/24"),
    ] {
      since = checkpoint()
      engineer.send(decision)
      wait(1m)
      expect since.outgoing_calls("MAIL").size == 1
      body = last_as_reply(since.outgoing_calls("MAIL {name}@example.com")).body

      // The three addresses are the block's own, and its first and last.
      expect body.contains(news) and body.split_text("198.18.").list().size == 1 + 3
    }
  })
}

test "an approval's mail that was held up doesn't arrive after its revocation's" {
  play(() => {
    (engineer, ann) = (signed_in("engineer"), joined("ann"))
    since = checkpoint()
    set_peer("smtp", :down)
    anns = granted(engineer, ann, "198.18.4.0/22")
    wait(30m)
    set_peer("smtp", :ok)
    engineer.send(revocation(anns))
    wait(1h)
    expect last_as_reply(since.outgoing_calls("MAIL ann@example.com"))
      .contains("revoked your block 198.18.4.0/22")
  })
}

test "a revocation's mail waits for the relay to take the approval's" {
  play(() => {
    (engineer, ann) = (signed_in("engineer"), joined("ann"))
    since = checkpoint()
    set_peer("smtp", :slow(20s))
    anns = granted(engineer, ann, "198.18.4.0/22")
    wait(1s)
    engineer.send(revocation(anns))
    wait(10s)
    expect since.outgoing_calls("MAIL").size == 1
    wait(1m)
    expect last_as_reply(since.outgoing_calls("MAIL")).contains("revoked your block")
  })
}

// Ann's two blocks begin at the same address, and Bo's is Ann's smaller one.
table Subject | customer: Str | block: Str {
  anns_whole  | "ann"         | "198.18.4.0/22"
  anns_part   | "ann"         | "198.18.4.0/24"
  bos         | "bo"          | "198.18.4.0/24"
}

type Relay = up | down | slow | stalled
type Pause = no_pause | minutes | restart

data Round { subject: Subject, is_welcome: Bool, relay: Relay, pause: Pause }

test "whatever the relay does, the last mail about a block tells of the last decision on it" (
  rounds: [Round; 5],
) {
  set_time_limit(2m)
  play(() => {
    (engineer, ann, bo) = (signed_in("engineer"), joined("ann"), joined("bo"))
    since = checkpoint()
    var latest = Map<Subject, Status>()
    for round in rounds {
      set_relay(round.relay)
      customer = if round.subject is :bos { bo } else { ann }
      latest[round.subject] = decide(engineer, customer, round)
      match round.pause {
        :no_pause => {}
        :minutes => wait(5m)
        :restart => {
          kill()
          start([])
        }
      }
    }

    set_relay(:up)
    wait(30m)
    for subject, status in latest {
      about_it = since.outgoing_calls("MAIL {subject.customer}@example.com")
        .filter(mail => mail.contains("your block {subject.block},"))
      expect last_as_reply(about_it).contains("has {status.name} your block")
    }
  })
}

fn set_relay(relay: Relay) {
  response: scenarios.PeerResponse = match relay {
    :up => :ok
    :down => :down
    :slow => :slow(5s)
    :stalled => :stall
  }

  set_peer("smtp", response, optional: true)
}

// Revokes the customer's block if it's approved. Otherwise they ask for it, and get an answer.
fn decide(engineer: TestClient, customer: TestClient, round: Round) -> Status {
  routes = engineer.send(Server.desk.routes())
  theirs = routes.filter(it => it.customer.email == "{round.subject.customer}@example.com")
  if theirs.first_where(it => it.block.text() == round.subject.block) is some(held) {
    engineer.send(revocation(held))
    return :revoked
  }

  entry = asked(engineer, customer, round.subject.block)
  is_approved = round.is_welcome and engineer.post_call(approval(entry)).status() == 200
  if is_approved { return :approved }
  engineer.send(declining(entry))
  :declined
}

test "sample customers aren't mailed" {
  play(() => {
    (engineer, since) = (signed_in("engineer"), checkpoint())
    engineer.send(Server.samples.load())
    engineer.send(declining(engineer.send(Server.desk.overview()).waiting[0]))
    wait(1m)
    expect since.outgoing_calls("MAIL").is_empty()
  })
}
