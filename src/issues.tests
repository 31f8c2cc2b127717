import tasks
import server/scenarios { TestClient, anonymous, kill, start, wait }
import ./account { joined, signed_in }
import ./desk { add_lists }
import ./lists { entry_named }
import ./main { play }
import ./people { invited }
import ./samples

with scenarios

fn conditions_named(user: TestClient, values: [Str]) -> Conditions {
  found = user.send(Server.lists.all()).traits.flat_map(listed => {
    listed.values.filter(it => values.has(it.name)).map(it => Condition(listed.id, it.id))
  })

  Conditions.of(found) else panic("those aren't a finding's values")
}

pub fn record_as(
  lead: TestClient,
  name: EntryName,
  complaint: Str,
  values: [Str],
  advice: Advice = "",
) {
  (complaint_id, conditions) = (entry_named(lead, complaint).id, conditions_named(lead, values))
  _ = lead.send(Server.issues.record(complaint_id, conditions, Description { name, advice }))
}

// Loads the sample, records its largest fault, and returns the lead who did.
pub fn record_power_dip() -> TestClient {
  lead = signed_in("lead")
  lead.send(Server.samples.set_up(true))
  record_as(lead, "Power dip", "Restarts", ["4.2", "No C-wire"], advice: "Send a power adapter.")
  lead
}

pub fn issue_named(user: TestClient, name: Str) -> KnownIssue {
  user.send(Server.issues.all()).first_where(it => it.description.name == name)
    else panic("{name} isn't recorded")
}

pub fn mark(lead: TestClient, name: Str, is_fixed: Bool) {
  lead.send(Server.issues.set_fixed(Seen.of(issue_named(lead, name)), is_fixed))
}

pub fn erase(lead: TestClient, name: Str) {
  lead.send(Server.issues.delete(Seen.of(issue_named(lead, name))))
}

fn rename(lead: TestClient, issue: KnownIssue, name: EntryName) {
  change = Edit.of(issue.description, Description { ..issue.description, name })
  _ = lead.send(Server.issues.update(issue.id, change))
}

test "a lead records, renames, marks, reopens and deletes an issue, which survives a restart" {
  play(() => {
    lead = add_lists()
    record_as(lead, " Dip ", "Restarts", ["4.2", "Two wires"], advice: "Ring back")
    rename(lead, issue_named(lead, "Dip"), "DIP")
    mark(lead, "DIP", true)
    fixed = issue_named(lead, "DIP")
    expect fixed.fixed_at is not none and fixed.description.advice == "Ring back"
    wait(1m)
    mark(lead, "DIP", true)
    kill()
    start([])
    expect lead.send(Server.issues.all()) == [fixed]
    mark(lead, "DIP", false)
    expect lead.send(Server.issues.all()) == [KnownIssue { ..fixed, fixed_at: none }]
    erase(lead, "DIP")
    expect lead.send(Server.issues.all()).is_empty()
  })
}

test "a finding or a name that's taken is refused, even by a fixed issue, and so is a blank name" {
  is_fixed = each(false, true)
  play(() => {
    lead = record_power_dip()
    mark(lead, "Power dip", is_fixed)
    record_as(lead, "Unknown", "No heat", ["4.2", "No C-wire"])
    before = lead.send(Server.issues.all())
    expect record_as(lead, "Brownout", "Restarts", ["4.2", "No C-wire"]) fails e
      and e.message == "This finding is already recorded, as “Power dip”."
    expect record_as(lead, "power  DIP", "Wi-Fi drops", ["Mesh"]) fails e
      and e.message == "There's already an issue called “Power dip”."
    expect rename(lead, before[1], "power  DIP") fails e and e.kind is :invalid
    expect record_as(lead, "\u{200e}", "Wi-Fi drops", ["Mesh"]) fails e
      and e.message == "Enter a name."
    expect lead.send(Server.issues.all()) == before
  })
}

test "only a complaint with one or two values, in the order of their traits, can be recorded" {
  (wiring, version) = (Condition(3, 4), Condition(6, 7))
  expect Conditions.of([]) is none and Conditions.of([version, wiring]) is none
  expect Conditions.of([wiring, Condition(3, 5)]) is none
  expect Conditions.of([wiring, version, Condition(9, 10)]) is none
  play(() => {
    (lead, description) = (add_lists(), Description { name: "Dip", advice: "" })
    for (complaint_id, condition) in [
      (3, wiring),
      (99, wiring),
      (1, Condition(3, 7)),
      (1, Condition(99, 4)),
    ] {
      expect lead.send(Server.issues.record(complaint_id, [condition], description)) fails e
        and e.kind is :invalid
    }

    expect lead.send(Server.issues.record(1, [wiring, version], description)) succeeds
  })
}

test "an agent can only read the issues, and a visitor can't do that" {
  play(() => {
    (_, ann) = (record_power_dip(), joined("ann"))
    issue = issue_named(ann, "Power dip")
    expect record_as(ann, "Mesh", "Wi-Fi drops", ["Mesh"]) fails e and e.kind is :forbidden
    expect rename(ann, issue, "Dip") fails e and e.kind is :forbidden
    expect mark(ann, "Power dip", true) fails e and e.kind is :forbidden
    expect erase(ann, "Power dip") fails e and e.kind is :forbidden
    expect ann.send(Server.issues.all()) == [issue]
    expect anonymous().send(Server.issues.all()) fails e and e.kind is :signed_out
  })
}

test "a stale screen can't undo another lead's change, or touch an issue that took its place" {
  play(() => {
    (lead, (lee, _)) = (add_lists(), invited("lee", :lead))
    record_as(lead, "Dip", "Restarts", ["4.2"])
    stale = issue_named(lead, "Dip")
    rename(lee, stale, "Sag")
    expect rename(lead, stale, "Drop") fails _
    expect lead.send(Server.issues.set_fixed(Seen.of(stale), true)) fails _
    expect lead.send(Server.issues.delete(Seen.of(stale))) fails _

    erase(lee, "Sag")
    record_as(lee, "Dip", "Restarts", ["4.2"])
    expect rename(lead, stale, "Drop") fails e and e.kind is :not_found
    lead.send(Server.issues.delete(Seen.of(stale)))
    expect lead.send(Server.issues.all()).map(it => it.description) == [stale.description]
  })
}

test "of two leads who record the same finding or the same name at once, one succeeds" {
  shares_name = each(false, true)
  play(() => {
    leads = [add_lists(), invited("lee", :lead).0]
    conditions = conditions_named(leads[0], ["4.2"])
    simulate(only: [], () => {
      statuses = tasks.map_index(2, i => {
        description = Description {
          name: if shares_name or i == 0 { "Dip" } else { "Sag" },
          advice: "",
        }

        complaint_id = if shares_name { 1 + i } else { 1 }
        leads[i].post_call(Server.issues.record(complaint_id, conditions, description)).status()
      })

      expect statuses.sorted() == [200, 400]
      expect leads[0].send(Server.issues.all()).size == 1
    })
  })
}
