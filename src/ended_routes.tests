// A route that was moved or revoked before its holder joined never reaches them.
import test_tabs { css }
import server/scenarios { TestClient, kill, start }
import ../share/blocks { block }
import ./desk
import ./helpers {
  ask, fill_move, follow_link, invite, joined_from, moving, outcomes, page_of, revocation, route,
  save_list, signed_in, signed_in_from,
}
import ./main { play }
import ./requests

with scenarios, test_tabs

fn revocations(engineer: TestClient) -> List<Text> {
  revoked = engineer.send(Server.desk.history()).filter(entry => entry.status is :revoked)
  revoked.map(entry => "{entry.block.text()} {entry.customer.label()}: {entry.note}")
}

test "whoever owns a mistyped address is sent nothing of the route that was moved off it" {
  play(() => {
    engineer = signed_in("engineer")
    for text in ["192.0.2.0/24", "198.51.100.0/24"] {
      save_list(engineer, "{text}, noc@acne.example, Acme")
    }

    office = engineer.open_tab("/routes")
    office.click("Move 192.0.2.0/24")
    fill_move(office, ["noc@acme.example", "Acme", "Entered by mistake."])
    office.click("Move")

    theirs = joined_from("noc@acne.example", company: "Acne Clinic").open_tab("/")
    for _ in 0..2 {
      expect theirs.texts(css(".request h3")) == ["198.51.100.0/24"]
      expect theirs.texts(css(".request .badge")) == ["Approved"]
      expect revocations(engineer)
        == ["192.0.2.0/24 Acme (noc@acne.example, not joined): Entered by mistake."]
      kill()
      start([])
      theirs.reload()
    }

    sent = theirs.received_text()
    expect sent.contains("{block("198.51.100.0/24").first}")
    expect not sent.contains("{block("192.0.2.0/24").first}")
    expect not sent.contains("Entered by mistake.")

    engineer.send(revocation(route(engineer, "198.51.100.0/24")))
    theirs.reload()
    expect theirs.texts(css(".request .badge")) == ["Revoked"]
    expect theirs.texts(css(".note")) == ["Our engineer says: Your contract has ended."]
  })
}

test "an invitee doesn't get a route that was revoked, and a list still warns of it" {
  play(() => {
    (engineer, line) = (signed_in("engineer"), "198.18.2.0/24, noc@acme.example, Acme")
    save_list(engineer, "198.18.0.0/22, noc@acme.example, Acme\n{line}")
    engineer.send(revocation(route(engineer, "198.18.2.0/24")))
    code = invite(engineer, "Acme Inc", "noc@acme.example")
    expect outcomes(engineer, line) == ["1 new, was revoked"]

    follow_link(code)
    expect page_of(signed_in_from("noc@acme.example"))
      == ["198.18.0.0/22 approved: Entered by our engineer"]
    expect outcomes(engineer, line) == ["1 new, was revoked"]
    expect outcomes(engineer, line.replace("acme.", "acne.").replace("198.18.2", "198.19.2"))
      == ["1 new"]
  })
}

test "a dialog says that a holder will read the note only if they've joined" {
  play(() => {
    engineer = signed_in("engineer")
    save_list(engineer, "192.0.2.0/24, noc@acme.example, Acme")
    has_joined = each(true, false)
    if has_joined { _ = joined_from("noc@acme.example", company: "Acme") }
    office = engineer.open_tab("/routes")
    office.click("{each("Move", "Revoke")} 192.0.2.0/24")
    expect office.has_text(css("dialog"), "will read") == has_joined
    expect office.has_text(css("dialog"), "only kept in your History") == not has_joined
  })
}

type Fate = kept | revoked | moved_away | entered_again
type WayIn = joining | invitation | admin_email

// The numbers are compared too, since a gap in them would tell of a route.
test "whoever joins has just the routes that are still theirs, whatever came before" (
  fates: [Fate; 4],
  way_in: WayIn,
) {
  set_time_limit(2m)
  play(() => {
    engineer = signed_in("engineer")
    var held = List<Text>()
    for at, fate in fates {
      text: Text = "44.0.{at}.0/24"
      line: Text = "{text}, noc@acme.example, Acme"
      save_list(engineer, line)
      if fate is :moved_away { _ = engineer.send(moving(route(engineer, text))) }
      if fate is :revoked | :entered_again { engineer.send(revocation(route(engineer, text))) }
      if fate is :entered_again { save_list(engineer, line) }
      if fate is :kept | :entered_again { held.push(text) }
    }

    before = revocations(engineer)
    match way_in {
      :joining => _ = joined_from("noc@acme.example", company: "Acme")
      :invitation => follow_link(invite(engineer, "Acme Inc", "noc@acme.example"))
      :admin_email => start(["ADMIN_EMAIL=noc@acme.example"])
    }

    holder = signed_in_from("noc@acme.example")
    ask(holder, "45.0.0.0/24")
    mine = holder.send(Server.requests.mine()).reversed()
    expect mine.map(it => it.block.text()) == held + ["45.0.0.0/24"]
    expect mine.map(it => it.number) == List.filled_by(mine.size, i => i + 1)
    expect revocations(engineer) == before
  })
}
