// What a customer can do by calling the server, with or without the page.
import server/scenarios { TestClient, anonymous, kill, start }
import ../share/blocks { block }
import ./account { joined }
import ./main { play }

with scenarios

pub fn ask(customer: TestClient, text: Str) {
  customer.send(Server.requests.send(block(text), "For our office"))
}

fn listed(customer: TestClient) -> List<Text> {
  customer.send(Server.requests.mine()).map(it => "{it.number}: {it.block.text()}")
}

test "each customer sees only their own requests, numbered from 1 and newest first" {
  play(() => {
    (ann, bo) = (joined("ann"), joined("bo"))
    ask(ann, "192.0.2.0/24")
    ask(bo, "198.51.100.0/24")
    ask(ann, "203.0.113.0/25")
    expect listed(ann) == ["2: 203.0.113.0/25", "1: 192.0.2.0/24"]
    expect listed(bo) == ["1: 198.51.100.0/24"]
    expect listed(anonymous()) fails e and e.kind is :signed_out
    expect ask(anonymous(), "192.0.2.0/24") fails e and e.kind is :signed_out
  })
}

test "a request is saved once, even if it's sent again after the server is killed" {
  play(() => {
    ann = joined("ann")
    same_call = ann.with_header("idempotency-key", "first-request")
    ask(same_call, "192.0.2.0/24")
    kill()
    start([])
    ask(same_call, "192.0.2.0/24")
    expect listed(ann) == ["1: 192.0.2.0/24"]
  })
}
