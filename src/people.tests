import tasks
import test_tabs { open_tab }
import server/scenarios { TestClient, anonymous, checkpoint, kill, start }
import ./account { mailed_code, signed_in }
import ./main { play }
import ./people
import ./reset
import ./roles { Role }

// Returns someone whom the lead has invited, and their account's id.
pub fn invited(name: Str, role: Role = :agent) -> (TestClient, Text) {
  (lead, since) = (signed_in("lead"), checkpoint())
  lead.send(Server.people.invite(name, "{name}@example.com", role))
  anonymous().send(Server.reset.set_password(mailed_code(name, since), "a-password"))
  (signed_in(name), id_of(lead, name))
}

pub fn id_of(staff: TestClient, name: Str) -> Text {
  everyone = staff.send(Server.people.list())
  copy (everyone.first_where(it => it.email == "{name}@example.com") else panic("not listed")).id
}

test "a lead invites another, demotes them, and disables them" with scenarios, test_tabs {
  play(() => {
    (office, since) = (signed_in("lead").open_tab("/account"), checkpoint())
    office.click("People")
    office.type("Their name", "ann")
    office.type("Their email", "ann@example.com")
    office.type("Their role", "Lead")
    office.click("Invite")
    anonymous().send(Server.reset.set_password(mailed_code("ann", since), "a-password"))

    ann = signed_in("ann")
    expect ann.send(Server.people.list()).size == 2
    office.click("Manage ann@example.com")
    office.click("Make an agent")
    expect ann.send(Server.people.list()) fails e and e.kind is :forbidden
    office.click("Manage ann@example.com")
    office.click("Disable")
    expect ann.send(Server.people.list()) fails e and e.kind is :signed_out
  })
}

test "an agent can't invite anyone, give a role or disable an account" with scenarios {
  play(() => {
    ((ann, ann_id), (_, bo_id)) = (invited("ann"), invited("bo"))
    inviting = Server.people.invite("cy", "cy@example.com", :agent)
    expect ann.send(inviting) fails e and e.kind is :forbidden
    expect ann.send(Server.people.set_role(ann_id, :lead)) fails e and e.kind is :forbidden
    expect ann.send(Server.people.set_disabled(bo_id, true)) fails e and e.kind is :forbidden
  })
}

test "a lead can disable another, even the first, but not themselves" with scenarios {
  play(() => {
    ((ann, ann_id), first) = (invited("ann", :lead), signed_in("lead"))
    ann.send(Server.people.set_disabled(id_of(ann, "lead"), true))
    expect first.send(Server.people.list()) fails e and e.kind is :signed_out
    expect ann.send(Server.people.set_disabled(ann_id, true)) fails e and e.kind is :forbidden
  })
}

test "a second Ann needs a name of her own, but an invitation can be sent again" with scenarios {
  play(() => {
    lead = signed_in("lead")
    for _ in 0..2 {
      lead.send(Server.people.invite("Ann", "ann@example.com", :agent))
    }

    expect lead.send(Server.people.invite("ANN", "roy@example.com", :agent)) fails e
      and e.kind is :invalid
    lead.send(Server.people.invite("Ann Roy", "roy@example.com", :agent))
    expect lead.send(Server.people.list()).map(it => it.name) == ["Support lead", "Ann", "Ann Roy"]
  })
}

test "a new ADMIN_EMAIL adds another lead, with a name of their own" with scenarios {
  play(() => {
    kill()
    start(["ADMIN_EMAIL=lee@example.com"])
    expect signed_in("lee").send(Server.people.list()).map(it => (copy it.name, it.role))
      == [("Support lead", :lead), ("Support lead 2", :lead)]
  })
}

test "of two leads who remove each other at once, one is left" with scenarios {
  play(() => {
    ((ann, ann_id), first) = (invited("ann", :lead), signed_in("lead"))
    first_id = id_of(ann, "lead")
    simulate(only: [], () => {
      _ = tasks.map_index(2, i => {
        if i == 0 {
          ann.post_call(Server.people.set_role(first_id, :agent))
        } else {
          first.post_call(Server.people.set_disabled(ann_id, true))
        }
      })

      expect [ann, first].count(it => it.post_call(Server.people.list()).status() == 200) == 1
    })
  })
}
