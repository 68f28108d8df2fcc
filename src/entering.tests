// Previewing and saving a list of routes, by calling the server as the page would.
import server/scenarios { TestClient, anonymous }
import ./account { joined_as, signed_in }
import ./decisions { asked, disabling, granted, revocation }
import ./desk
import ./main { play }
import ./people
import ./route_list { the_list }

with scenarios

// The engineer, and Bo, who has an account.
pub fn with_bo() -> (TestClient, TestClient) {
  (signed_in("engineer"), joined_as("bo", company: "Bo"))
}

// Each line's number and outcome, with any problem's message.
pub fn outcomes(engineer: TestClient, text: Str) -> List<Text> {
  engineer.send(Server.entering.preview(text)).map(line => match line.outcome {
    :problem(message) => "{line.number}: {message}"
    :already_here(_) => "{line.number} here"
    :approves(_) => "{line.number} approves"
    :new(false) => "{line.number} new"
    :new(true) => "{line.number} new, was revoked"
  })
}

fn holders(engineer: TestClient, text: Str) -> List<Text> {
  engineer.send(Server.entering.preview(text)).filter_map(line => line.holder?.label())
}

// Each approved block, with its holder.
pub fn routes_of(engineer: TestClient) -> List<Text> {
  approved = engineer.send(Server.desk.routes())
  approved.map(entry => "{entry.block.text()} {entry.customer.label()}").sorted()
}

pub const acme = "Acme (noc@acme.example, not joined)"

test "a preview says what would become of each line and whose it is, and changes nothing" {
  play(() => {
    (engineer, _) = with_bo()
    expect outcomes(engineer, the_list) == ["2 new", "4 new", "5 new", "6 here"]
    expect holders(engineer, the_list) == [acme, acme, "Bo (bo@example.com)", acme]
    expect routes_of(engineer) == []
  })
}

pub const bad_list = """
  192.0.2.0/24, cy@example.com, Cy
  192.0.2.128/25, di@example.com, Di
  198.19.0.0/23, cy@example.com, Cy
  203.0.113.5/24, cy@example.com, Cy
  198.51.100.0/24, cy.example.com, Cy
  198.18.8.0/24, cy@example.com
  198.18.9.0/24, noc@bücher.example, Buch
  """

test "a problem says what's wrong, or whose block is in the way" {
  play(() => {
    (engineer, bo) = with_bo()
    _ = granted(engineer, bo, "198.19.0.0/24")
    expect outcomes(engineer, bad_list) == [
      "1: It overlaps 192.0.2.128/25, which line 2 gives to Di (di@example.com, not joined).",
      "2: It overlaps 192.0.2.0/24, which line 1 gives to Cy (cy@example.com, not joined).",
      "3: It overlaps 198.19.0.0/24, which is approved for Bo (bo@example.com).",
      "4: A /24 can't begin at 203.0.113.5. Check the address and the length.",
      "5: “cy.example.com” isn't a valid email address.",
      "6: The name is missing.",
      "7 new",
    ]
    expect holders(engineer, bad_list).last() == "Buch (noc@b[U+00FC]cher.example, not joined)"
  })
}

test "a line is the first of the kinds that fits it" {
  play(() => {
    (engineer, bo) = with_bo()
    held = granted(engineer, bo, "198.19.0.0/24")
    engineer.send(revocation(granted(engineer, bo, "198.19.1.0/24")))
    engineer.send(revocation(granted(engineer, bo, "198.19.2.0/24")))
    _ = asked(engineer, bo, "198.19.2.0/24")
    list = [0, 1, 2, 2].map(third => "198.19.{third}.0/24, BO@example.com, Bo").join("\n")
    expect outcomes(engineer, list) == ["1 here", "2 new, was revoked", "3 approves", "4 here"]

    // The last line has no name, but its block is still another holder's.
    in_the_way =
      "It overlaps 198.19.0.0/16, which line 5 gives to No name (cy@example.com, not joined)."
    expect outcomes(engineer, "{list}\n198.19.0.0/16, cy@example.com")
      == ["1 here", "2: {in_the_way}", "3: {in_the_way}", "4 here", "5: The name is missing."]

    engineer.send(disabling(held))
    expect outcomes(engineer, list)
      == ["1 here", "2: Their account is disabled.", "3: Their account is disabled.", "4 here"]
  })
}

test "someone who is invited hasn't joined, and has the name that their invitation gave" {
  play(() => {
    engineer = signed_in("engineer")
    engineer.send(Server.people.invite("Acme Inc", "Noc@acme.example", :customer))
    expect holders(engineer, the_list)[0] == "Acme Inc (Noc@acme.example, not joined)"

    invitee =
      engineer.send(Server.people.list()).first_where(it => it.is_invited) else panic("lost")
    engineer.send(Server.people.set_disabled(invitee.id, true))
    expect outcomes(engineer, the_list)[0] == "2: Their account is disabled."
  })
}

test "only an engineer previews a list" {
  play(() => {
    (_, bo) = with_bo()
    expect bo.send(Server.entering.preview(the_list)) fails e and e.kind is :forbidden
    expect anonymous().send(Server.entering.preview(the_list)) fails e and e.kind is :signed_out
  })
}
