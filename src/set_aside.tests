// While an account is disabled, its waiting requests are set aside.
import tasks
import test_tabs { BrowserTab, css }
import server/scenarios { becomes_true, checkpoint, kill, start, wait }
import ./desk
import ./helpers {
  Provider, approval, ask, asked, declining, disabling, enabling, granted, joined, revocation,
  signed_in, statuses_of, with_acme_and_bo,
}
import ./main { play }
import ./people

with scenarios, test_tabs

fn cards(desk: BrowserTab) -> List<Text> { desk.texts(css(".desk-card h2")) }

test "a disabled account's requests leave an open desk, and come back in their old places" {
  play(() => {
    Provider { engineer, bo, .. } = with_acme_and_bo()
    _ = granted(engineer, bo, "198.19.0.0/24")
    ask(bo, "198.19.1.0/24")
    cy = joined("cy", company: "Cy")
    for text in ["198.19.1.0/25", "198.19.0.0/25"] { ask(cy, text) }
    (desk, office) = (engineer.open_tab("/desk"), engineer.open_tab("/people"))
    all_four: List<Text> = ["198.18.1.0/24", "198.19.1.0/24", "198.19.1.0/25", "198.19.0.0/25"]
    expect cards(desk) == all_four
    expect desk.has_text(css(".desk-card:nth-child(3) .rivals"), "Bo (bo@example.com) is waiting")
    wait(1m)
    (since, history) = (checkpoint(), engineer.send(Server.desk.history()))

    office.click("Disable bo@example.com")
    expect becomes_true(5s, () => cards(desk) == ["198.19.1.0/25", "198.19.0.0/25"])
    expect desk.texts(css(".totals dd")) == ["2", "1", "2", "1,280"]
    expect desk.count(css(".rivals")) == 0
    expect desk.texts(css(".verdict strong"))[1]
      == "Would take over 128 addresses from Bo (bo@example.com)."
    expect office.texts(css(".set-aside")) == ["2 set aside"]
    expect office.has_text(css("tbody tr:nth-child(2)"), "bo@example.com")
      and office.has_text(css("tbody tr:nth-child(2)"), "2 set aside")

    office.click("Enable bo@example.com")
    expect becomes_true(5s, () => cards(desk) == all_four)
    expect office.count(css(".set-aside")) == 0
    wait(1m)
    expect since.outgoing_calls("MAIL").is_empty()
    expect engineer.send(Server.desk.history()) == history
  })
}

test "an approval that arrives just after its account is disabled is refused until it's enabled" {
  play(() => {
    Provider { engineer, bo, .. } = with_acme_and_bo()
    free = asked(engineer, bo, "198.19.1.0/24")
    desk = engineer.open_tab("/desk")
    desk.click("Approve 198.19.1.0/24 for Bo (bo@example.com)")
    desk.set_network(:late_request(2s))
    desk.click("Approve")
    engineer.send(disabling(free))
    expect becomes_true(15s, () => desk.has_text(css("body"), "Bo (bo@example.com) is disabled"))
    desk.close()

    kill()
    start([])
    expect engineer.send(approval(free)) fails e and e.message.contains("is disabled")
    expect engineer.send(Server.desk.overview()).waiting.is_empty()
    engineer.send(enabling(free))
    engineer.send(approval(free))
    expect statuses_of(signed_in("bo")) == [:approved, :waiting]
  })
}

test "a disabled account's blocks stay in others' way until she revokes them" {
  play(() => {
    Provider { engineer, bos, .. } = with_acme_and_bo()
    acmes = engineer.send(Server.desk.routes())[0]
    engineer.send(disabling(acmes))
    expect engineer.send(Server.desk.routes()) == [acmes]
    expect engineer.send(approval(bos)) fails e and e.message.contains("overlaps 198.18.0.0/22")
    engineer.send(revocation(acmes))
    engineer.send(approval(bos))
  })
}

test "if disabling races an approval, the request is either approved or set aside" {
  play(() => {
    engineer = signed_in("engineer")
    anns = asked(engineer, joined("ann"), "192.0.2.0/24")
    simulate(only: [], () => {
      statuses = tasks.map_index(2, i => {
        engineer.post_call(if i == 0 { approval(anns) } else { disabling(anns) }).status()
      })

      overview = engineer.send(Server.desk.overview())
      set_aside = engineer.send(Server.people.list()).sum(person => person.set_aside)
      expect statuses[1] == 200 and overview.waiting.is_empty()
      expect (statuses[0], overview.approved.size, set_aside) is (200, 1, 0) | (400, 0, 1)
    })
  })
}

type Name = ann | bo
type Deed = ask | approve | decline | disable | enable
data Step { name: Name, deed: Deed }

// Each request is for a block of its own, so only a disabled account can stand in its way.
test "whatever happens, the desk has just the enabled accounts' waiting requests, oldest first" (
  steps: [Step; 8],
) {
  set_time_limit(2m)
  play(() => {
    engineer = signed_in("engineer")
    var waiting =
      Name.all.map(name => asked(engineer, joined(name.name), "198.19.{Int(name)}.0/24"))
    firsts = copy waiting
    var disabled = Set<Text>()
    for at, step in steps {
      first = firsts[Int(step.name)]
      id = first.customer.id
      oldest = waiting.find_where(entry => entry.customer.id == id)
      match step.deed {
        :ask => if not disabled.has(id) {
          waiting.push(asked(engineer, signed_in(step.name.name), "198.18.{at}.0/24"))
        }
        :approve => if oldest is some(place) {
          expect engineer.post_call(approval(waiting[place])).status()
            == if disabled.has(id) { 400 } else { 200 }
          if not disabled.has(id) { _ = waiting.remove(place) }
        }
        :decline => if oldest is some(place) { engineer.send(declining(waiting.remove(place))) }
        :disable => {
          engineer.send(disabling(first))
          _ = disabled.add(id)
        }
        :enable => {
          engineer.send(enabling(first))
          _ = disabled.swap_remove(id)
        }
      }

      expect engineer.send(Server.desk.overview()).waiting
        == waiting.filter(entry => not disabled.has(entry.customer.id))
      for person in engineer.send(Server.people.list()) {
        expect person.set_aside
          == waiting.count(entry => entry.customer.id == person.id and disabled.has(person.id))
      }
    }
  })
}
