// What becomes of an invitation when the lead who sent it is demoted or disabled.
import tasks
import server/scenarios { TestClient, anonymous, checkpoint, kill, start, wait }
import ./account { mailed_code, signed_in }
import ./main { play }
import ./people { id_of, invited }
import ./reset
import ./roles { Role }

with scenarios

// Returns the code in their link.
fn invite(lead: TestClient, name: Str, role: Role) -> Text {
  since = checkpoint()
  lead.send(Server.people.invite(name, "{name}@example.com", role))
  mailed_code(name, since)
}

fn lets_in(code: Text) -> Bool {
  _ = anonymous().send(Server.reset.set_password(code, "a-password")) catch e {
    expect e.code == "bad-link"
    return false
  }

  true
}

fn everyone(lead: TestClient) -> List<Text> {
  lead.send(Server.people.list()).map(it => if it.is_invited { "{it.name}?" } else { copy it.name })
}

type Dismissal = disabling | demoting

fn dismiss(lead: TestClient, id: Text, how: Dismissal) {
  match how {
    :disabling => lead.send(Server.people.set_disabled(id, true))
    :demoting => lead.send(Server.people.set_role(id, :agent))
  }
}

test "a lead who's dismissed can't come back by an invitation of their own" {
  how = each(Dismissal.all)
  play(() => {
    (lead, (di, di_id)) = (signed_in("lead"), invited("di", :lead))
    (spare, flo) = (invite(di, "spare", :lead), invite(di, "flo", :agent))
    expect lets_in(invite(di, "gus", :agent))
    hal = invite(lead, "hal", :agent)
    kill()
    start([])

    dismiss(lead, di_id, how)
    expect everyone(lead) == ["Support lead", "di", "gus", "hal?"]
    expect not lets_in(spare) and not lets_in(flo)

    wait(11m)  // Nobody is mailed twice in ten minutes.
    since = checkpoint()
    for name in ["spare", "flo"] {
      anonymous().send(Server.reset.send_link("{name}@example.com"))
    }

    wait(1m)
    expect since.outgoing_calls("MAIL").is_empty()
    expect signed_in("gus").send(Server.account.me()).name == "gus" and lets_in(hal)

    lead.send(Server.people.set_disabled(di_id, false))
    lead.send(Server.people.set_role(di_id, :lead))
    expect everyone(lead) == ["Support lead", "di", "gus", "hal"]
    expect not lets_in(spare) and not lets_in(flo)
    expect lets_in(invite(lead, "flo", :agent))
  })
}

test "an invitation that another lead has sent again outlasts its first sender" {
  play(() => {
    (lead, (di, di_id)) = (signed_in("lead"), invited("di", :lead))
    (older, newer) = (invite(di, "flo", :agent), invite(lead, "flo", :agent))
    dismiss(lead, di_id, :disabling)
    expect everyone(lead) == ["Support lead", "di", "flo?"]
    expect not lets_in(older) and lets_in(newer)
  })
}

test "no invitation slips through while its sender is being dismissed" {
  how = each(Dismissal.all)
  play(() => {
    (lead, (di, di_id)) = (signed_in("lead"), invited("di", :lead))
    simulate(only: [], () => {
      _ = tasks.map_index(4, i => {
        if i == 2 {
          dismiss(lead, di_id, how)
        } else {
          _ = di.post_call(Server.people.invite("spare{i}", "spare{i}@example.com", :lead))
        }
      })

      expect everyone(lead) == ["Support lead", "di"]
    })
  })
}

// ## Any history

type Who = di | ed | flo | gus

// The first lead does whatever has no `by`.
type Step =
  | invite(by: Who?, who: Who, role: Role)
  | accept(Who)
  | withdraw(Who)
  | set_role(Who, Role)
  | set_disabled(Who, Bool)
  | restart

data Pending { sender: Who?, code: Text }
data Account { role: Role, is_disabled: Bool = false, pending: Pending? = none }
data Team { accounts: Map<Who, Account> = Map(), dead_codes: List<Text> = [] }

fn Team.may_invite(self, sender: Who?) -> Bool {
  @accounts.get(sender else return true) == Account { role: :lead }
}

fn Team.remove(edit self, who: Who) {
  if @accounts.swap_remove(who)?.pending is some(pending) { @dead_codes.push(pending.code) }
}

// Takes the step on the server and in this model, unless it can't be taken now.
fn Team.play(edit self, lead: TestClient, step: Step) {
  match step {
    :invite(by, who, role) => {
      if not @may_invite(by) { return }
      if @accounts.get(who) is some(it) and (it.pending is none or it.is_disabled) { return }
      @remove(who)
      code = invite(if by is some(sender) { signed_in(sender.name) } else { lead }, who.name, role)
      @accounts[who] = Account { role, pending: Pending { sender: by, code } }
    }
    :accept(who) => if edit @accounts.get(who) is some(it) and not it.is_disabled {
      pending = it.pending else return
      if @dead_codes.has(pending.code) { return }
      expect lets_in(pending.code)
      it.pending = none
    }
    :withdraw(who) => if @accounts.get(who)?.pending is not none {
      lead.send(Server.people.withdraw(id_of(lead, who.name)))
      @remove(who)
    }
    :set_role(who, role) => if edit @accounts.get(who) is some(it) {
      lead.send(Server.people.set_role(id_of(lead, who.name), role))
      it.role = role
    }
    :set_disabled(who, is_disabled) => if edit @accounts.get(who) is some(it) {
      lead.send(Server.people.set_disabled(id_of(lead, who.name), is_disabled))
      it.is_disabled = is_disabled
      if is_disabled and it.pending is some(pending) { @dead_codes.push(pending.code) }
    }
    :restart => {
      kill()
      start([])
    }
  }

  for who in Who.all {
    if @accounts.get(who)?.pending is some(it) and not @may_invite(it.sender) { @remove(who) }
  }
}

test "an invitation lasts just as long as the last to send it stays a lead" (
  earlier: List<Step>,
  later: List<Step>,
) {
  set_time_limit(5m)
  dismissal = each(Step.set_role(:di, :agent), Step.set_disabled(:di, true))
  opening: List<Step> = [
    :invite(none, :di, :lead), :accept(:di), :invite(:di, :ed, :lead), :accept(:ed),
    :invite(:di, :flo, :lead), :invite(:ed, :gus, :agent),
  ]

  play(() => {
    lead = signed_in("lead")
    var team = Team {}
    for step in opening + earlier + [dismissal] + later {
      team.play(lead, step)
      expect everyone(lead)[1..].sorted()
        == team.accounts
          .map((who, it) => if it.pending is none { Text(who.name) } else { "{who.name}?" })
          .sorted()
    }

    for code in team.dead_codes { expect not lets_in(code) }
    for _, account in team.accounts {
      if account.pending is some(it) { expect lets_in(it.code) != team.dead_codes.has(it.code) }
    }
  })
}
