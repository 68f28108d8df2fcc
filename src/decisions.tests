// The engineer's decisions, made by calling the server as the page would.
import calls
import tasks
import server/scenarios { anonymous, kill, start }
import ./desk
import ./helpers {
  approval, ask, asked, declining, granted, invited, joined, revocation, signed_in, statuses_of,
}
import ./main { play }
import ./people
import ./requests

with scenarios

test "a block that overlaps another customer's is refused, and nothing changes" {
  play(() => {
    (engineer, ann, bo) = (signed_in("engineer"), joined("ann"), joined("bo"))
    _ = granted(engineer, ann, "198.18.4.0/22")
    for text in [
      "198.18.4.0/22", "198.18.5.0/24", "198.18.4.0/32", "198.18.7.255/32", "0.0.0.0/0",
    ] {
      entry = asked(engineer, bo, text)
      before = (engineer.send(Server.desk.overview()), bo.send(Server.requests.mine()))
      expect engineer.send(approval(entry)) fails e
        and e.message.contains(
          "it overlaps 198.18.4.0/22, which is approved for ann (ann@example.com)."
        )
      expect (engineer.send(Server.desk.overview()), bo.send(Server.requests.mine())) == before
    }

    for next_door in ["198.18.3.255/32", "198.18.8.0/21"] { _ = granted(engineer, bo, next_door) }
  })
}

test "a customer can subdivide their own block, or surround it" {
  play(() => {
    (engineer, ann) = (signed_in("engineer"), joined("ann"))
    for text in ["198.18.4.0/22", "198.18.5.0/24", "198.18.0.0/16"] {
      _ = granted(engineer, ann, text)
    }

    expect statuses_of(ann) == [:approved, :approved, :approved]
    expect ask(ann, "198.18.5.0/24") fails e and e.message.contains("already approved for you")
  })
}

test "of four overlapping requests that are approved at once, exactly one succeeds" {
  play(() => {
    engineer = signed_in("engineer")
    entries = [("ann", 24), ("bo", 25), ("cy", 24), ("di", 23)].map(
      ((name, length)) => asked(engineer, joined(name), "192.0.2.0/{length}")
    )
    simulate(only: [], () => {
      replies = tasks.map_index(entries.size, i => engineer.post_call(approval(entries[i])))
      expect replies.count(reply => reply.status() == 200) == 1
      expect engineer.send(Server.desk.overview()).approved.size == 1
    })
  })
}

test "if a withdrawal races an approval, the customer's status is the one that succeeded" {
  play(() => {
    (engineer, ann) = (signed_in("engineer"), joined("ann"))
    entry = asked(engineer, ann, "192.0.2.0/24")
    simulate(only: [], () => {
      succeeded = tasks.map_index(2, i => {
        reply = if i == 0 {
          engineer.post_call(approval(entry))
        } else {
          ann.post_call(Server.requests.withdraw(1))
        }

        reply.status() == 200
      })

      expect succeeded[0] != succeeded[1]
      expect statuses_of(ann)[0] == if succeeded[0] { :approved } else { :withdrawn }
    })
  })
}

test "only the engineer decides, or sees the desk" {
  play(() => {
    (engineer, ann) = (signed_in("engineer"), joined("ann"))
    (held, entry) = (granted(engineer, ann, "198.18.0.0/24"), asked(engineer, ann, "192.0.2.0/24"))
    for call in [approval(entry), declining(entry), revocation(held)] {
      expect ann.send(call) fails e and e.kind is :forbidden
      expect anonymous().send(call) fails e and e.kind is :signed_out
    }

    expect ann.send(Server.desk.overview()) fails e and e.kind is :forbidden
    expect statuses_of(ann) == [:waiting, :approved]
  })
}

test "a stand-in who has been demoted or disabled can't decide, or see the desk" {
  play(() => {
    (engineer, ann, (bo, bo_id)) = (signed_in("engineer"), joined("ann"), invited("bo", :engineer))
    (held, entry) = (granted(bo, ann, "198.18.0.0/24"), asked(bo, ann, "192.0.2.0/24"))
    is_demoted = each(true, false)
    if is_demoted {
      engineer.send(Server.people.set_role(bo_id, :customer))
    } else {
      engineer.send(Server.people.set_disabled(bo_id, true))
    }

    kind: calls.CallErrorKind = if is_demoted { :forbidden } else { :signed_out }
    for call in [approval(entry), declining(entry), revocation(held)] {
      expect bo.send(call) fails e and e.kind == kind
    }

    expect bo.send(Server.desk.overview()) fails e and e.kind == kind
    expect statuses_of(ann) == [:waiting, :approved]
  })
}

test "a request is decided once" {
  play(() => {
    (engineer, ann) = (signed_in("engineer"), joined("ann"))
    (first, second) = (asked(engineer, ann, "192.0.2.0/24"), asked(engineer, ann, "198.18.0.0/24"))
    expect engineer.send(revocation(first)) fails e and e.message.contains("hasn't been approved")
    engineer.send(declining(first))
    engineer.send(approval(second))
    expect engineer.send(approval(first)) fails e and e.message.contains("already been declined")
    expect engineer.send(declining(second)) fails e and e.message.contains("already been approved")
    expect ann.send(Server.requests.withdraw(2)) fails e and e.message.contains("already approved")
    expect ann.send(Server.requests.mine()).map(it => it.note) == ["", "Please check the block."]
  })
}

test "revoking frees a block for someone else, apart from what was subdivided from it" {
  play(() => {
    (engineer, ann, bo) = (signed_in("engineer"), joined("ann"), joined("bo"))
    whole = granted(engineer, ann, "192.0.2.0/24")
    _ = granted(engineer, ann, "192.0.2.0/25")
    engineer.send(revocation(whole))
    _ = granted(engineer, bo, "192.0.2.128/25")
    expect granted(engineer, bo, "192.0.2.0/26") fails e and e.message.contains("192.0.2.0/25")
    expect engineer.send(approval(whole)) fails e and e.message.contains("already been revoked")
  })
}

test "an approval is saved once and still counts, even if the server crashes or its disk fails" {
  play(() => {
    (engineer, ann, bo) = (signed_in("engineer"), joined("ann"), joined("bo"))
    (anns, bos) = (asked(engineer, ann, "192.0.2.0/24"), asked(engineer, bo, "192.0.2.0/25"))
    same_call = engineer.with_header("idempotency-key", "first-approval")
    _ = simulate(() => same_call.post_call(approval(anns)))
    same_call.send(approval(anns))
    kill()
    start([])
    expect engineer.send(approval(bos)) fails e and e.message.contains("overlaps 192.0.2.0/24")
  })
}
