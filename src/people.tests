import tasks
import test_tabs
import server/scenarios { anonymous, checkpoint }
import ./account
import ./helpers { code_sent_to, follow_link, id_of, invite, invite_by_form, invited, signed_in }
import ./main { play }
import ./reset

test "the engineer invites a stand-in, demotes them, and disables them" with scenarios, test_tabs {
  play(() => {
    (office, since) = (signed_in("engineer").open_tab("/account"), checkpoint())
    office.click("People")
    office.type("Their role", "engineer")
    invite_by_form(office, "ann", "ann@example.com")
    follow_link(code_sent_to("ann@example.com", since))

    ann = signed_in("ann")
    expect ann.send(Server.people.list()).size == 2
    office.click("Make ann@example.com customer")
    expect ann.send(Server.people.list()) fails e and e.kind is :forbidden
    office.click("Disable ann@example.com")
    expect ann.send(Server.people.list()) fails e and e.kind is :signed_out
  })
}

test "making someone an engineer has to be confirmed" with scenarios, test_tabs {
  play(() => {
    (ann, _) = invited("ann")
    office = signed_in("engineer").open_tab("/people")
    office.click("Make ann@example.com engineer")
    expect ann.send(Server.account.me()).role is :customer
    office.click("Make engineer")
    expect ann.send(Server.account.me()).role is :engineer
  })
}

test "a customer can't give a role, or change anyone's account" with scenarios {
  play(() => {
    (ann, ann_id) = invited("ann")
    inviting = Server.people.invite("cy", "cy@example.com", :engineer)
    expect ann.send(inviting) fails e and e.kind is :forbidden
    expect ann.send(Server.people.set_role(ann_id, :engineer)) fails e and e.kind is :forbidden
    for person in signed_in("engineer").send(Server.people.list()) {
      expect ann.send(Server.people.set_disabled(person.id, true)) fails e and e.kind is :forbidden
    }
  })
}

test "an engineer can disable another, even the first, but not themselves" with scenarios {
  play(() => {
    ((ann, ann_id), first) = (invited("ann", :engineer), signed_in("engineer"))
    ann.send(Server.people.set_disabled(id_of(ann, "engineer@example.com"), true))
    expect first.send(Server.people.list()) fails e and e.kind is :signed_out
    expect ann.send(Server.people.set_disabled(ann_id, true)) fails e and e.kind is :forbidden
  })
}

test "a disabled stand-in's invitation works until it's deleted" with scenarios {
  play(() => {
    ((ann, ann_id), first) = (invited("ann", :engineer), signed_in("engineer"))
    link = invite(ann, "cy", "cy@example.com")
    first.send(Server.people.set_disabled(ann_id, true))
    is_deleted = each(false, true)
    if is_deleted {
      first.send(Server.people.withdraw(id_of(first, "cy@example.com")))
    }

    reply = anonymous().post_call(Server.reset.set_password(link, "a-password"))
    expect (reply.status() == 200) == not is_deleted
  })
}

test "if two engineers remove each other at once, one of them is left" with scenarios {
  play(() => {
    ((ann, ann_id), first) = (invited("ann", :engineer), signed_in("engineer"))
    rivals = [(copy ann, id_of(ann, "engineer@example.com")), (copy first, ann_id)]
    is_demotion = each(true, false)
    simulate(only: [], () => {
      _ = tasks.map_index(2, i => {
        (engineer, other_id) = rivals[i]
        if is_demotion {
          engineer.post_call(Server.people.set_role(other_id, :customer))
        } else {
          engineer.post_call(Server.people.set_disabled(other_id, true))
        }
      })

      expect [ann, first].count(it => it.post_call(Server.people.list()).status() == 200) == 1
    })
  })
}
