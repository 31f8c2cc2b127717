// What becomes of an invitation when the lead who sent it is demoted or disabled.
import server/scenarios { TestClient, anonymous, checkpoint, kill, start, wait }
import ./account { mailed_code, signed_in }
import ./main { play }
import ./people { invited }
import ./reset
import ./roles { Role }

with scenarios

// Returns the code in their link.
fn invite(lead: TestClient, name: Str, role: Role) -> Text {
  since = checkpoint()
  lead.send(Server.people.invite(name, "{name}@example.com", role))
  mailed_code(name, since)
}

fn lets_in(code: Text) -> Bool {
  _ = anonymous().send(Server.reset.set_password(code, "a-password")) catch e {
    expect e.code == "bad-link"
    return false
  }

  true
}

fn everyone(lead: TestClient) -> List<Text> {
  lead.send(Server.people.list()).map(it => if it.is_invited { "{it.name}?" } else { copy it.name })
}

type Dismissal = disabling | demoting

fn dismiss(lead: TestClient, id: Text, how: Dismissal) {
  match how {
    :disabling => lead.send(Server.people.set_disabled(id, true))
    :demoting => lead.send(Server.people.set_role(id, :agent))
  }
}

test "a lead who's dismissed can't come back by an invitation of their own" {
  how = each(Dismissal.all)
  play(() => {
    (lead, (di, di_id)) = (signed_in("lead"), invited("di", :lead))
    (spare, flo) = (invite(di, "spare", :lead), invite(di, "flo", :agent))
    expect lets_in(invite(di, "gus", :agent))
    hal = invite(lead, "hal", :agent)
    kill()
    start([])

    dismiss(lead, di_id, how)
    expect everyone(lead) == ["Support lead", "di", "gus", "hal?"]
    expect not lets_in(spare) and not lets_in(flo)

    wait(11m)  // Nobody is mailed twice in ten minutes.
    since = checkpoint()
    for name in ["spare", "flo"] {
      anonymous().send(Server.reset.send_link("{name}@example.com"))
    }

    wait(1m)
    expect since.outgoing_calls("MAIL").is_empty()
    expect signed_in("gus").send(Server.account.me()).name == "gus" and lets_in(hal)

    lead.send(Server.people.set_disabled(di_id, false))
    lead.send(Server.people.set_role(di_id, :lead))
    expect everyone(lead) == ["Support lead", "di", "gus", "hal"]
    expect not lets_in(spare) and not lets_in(flo)
    expect lets_in(invite(lead, "flo", :agent))
  })
}

test "an invitation that another lead has sent again outlasts its first sender" {
  play(() => {
    (lead, (di, di_id)) = (signed_in("lead"), invited("di", :lead))
    (older, newer) = (invite(di, "flo", :agent), invite(lead, "flo", :agent))
    dismiss(lead, di_id, :disabling)
    expect everyone(lead) == ["Support lead", "di", "flo?"]
    expect not lets_in(older) and lets_in(newer)
  })
}
