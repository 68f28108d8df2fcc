import tasks
import test_tabs { open_tab }
import server/scenarios { TestClient, anonymous, checkpoint }
import ./account { mailed_code, signed_in }
import ./main { play }
import ./people
import ./reset
import ./roles { Role }

// Returns someone whom the engineer has invited, and their account's id.
pub fn invited(name: Str, role: Role = :customer, company: Str? = none) -> (TestClient, Text) {
  (engineer, since) = (signed_in("engineer"), checkpoint())
  engineer.send(Server.people.invite(company else name, "{name}@example.com", role))
  anonymous().send(Server.reset.set_password(mailed_code(name, since), "a-password"))
  (signed_in(name), id_of(engineer, name))
}

fn id_of(staff: TestClient, name: Str) -> Text {
  everyone = staff.send(Server.people.list())
  copy (everyone.first_where(it => it.email == "{name}@example.com") else panic("not listed")).id
}

test "the engineer invites a stand-in, demotes them, and disables them" with scenarios, test_tabs {
  play(() => {
    (office, since) = (signed_in("engineer").open_tab("/account"), checkpoint())
    office.click("People")
    office.type("Their name", "ann")
    office.type("Their email", "ann@example.com")
    office.type("Their role", "engineer")
    office.click("Invite")
    anonymous().send(Server.reset.set_password(mailed_code("ann", since), "a-password"))

    ann = signed_in("ann")
    expect ann.send(Server.people.list()).size == 2
    office.click("Make ann@example.com customer")
    expect ann.send(Server.people.list()) fails e and e.kind is :forbidden
    office.click("Disable ann@example.com")
    expect ann.send(Server.people.list()) fails e and e.kind is :signed_out
  })
}

test "making someone an engineer has to be confirmed" with scenarios, test_tabs {
  play(() => {
    (ann, _) = invited("ann")
    office = signed_in("engineer").open_tab("/people")
    office.click("Make ann@example.com engineer")
    expect ann.send(Server.account.me()).role is :customer
    office.click("Make engineer")
    expect ann.send(Server.account.me()).role is :engineer
  })
}

test "a customer can't give a role, or change anyone's account" with scenarios {
  play(() => {
    (ann, ann_id) = invited("ann")
    inviting = Server.people.invite("cy", "cy@example.com", :engineer)
    expect ann.send(inviting) fails e and e.kind is :forbidden
    expect ann.send(Server.people.set_role(ann_id, :engineer)) fails e and e.kind is :forbidden
    for person in signed_in("engineer").send(Server.people.list()) {
      expect ann.send(Server.people.set_disabled(person.id, true)) fails e and e.kind is :forbidden
    }
  })
}

test "an engineer can disable another, even the first, but not themselves" with scenarios {
  play(() => {
    ((ann, ann_id), first) = (invited("ann", :engineer), signed_in("engineer"))
    ann.send(Server.people.set_disabled(id_of(ann, "engineer"), true))
    expect first.send(Server.people.list()) fails e and e.kind is :signed_out
    expect ann.send(Server.people.set_disabled(ann_id, true)) fails e and e.kind is :forbidden
  })
}

test "if two engineers remove each other at once, one of them is left" with scenarios {
  play(() => {
    ((ann, ann_id), first) = (invited("ann", :engineer), signed_in("engineer"))
    rivals = [(copy ann, id_of(ann, "engineer")), (copy first, ann_id)]
    is_demotion = each(true, false)
    simulate(only: [], () => {
      _ = tasks.map_index(2, i => {
        (engineer, other_id) = rivals[i]
        if is_demotion {
          engineer.post_call(Server.people.set_role(other_id, :customer))
        } else {
          engineer.post_call(Server.people.set_disabled(other_id, true))
        }
      })

      expect [ann, first].count(it => it.post_call(Server.people.list()).status() == 200) == 1
    })
  })
}
