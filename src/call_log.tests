import tasks
import server/scenarios { TestClient, anonymous, kill, start }
import ./account { joined }
import ./desk { add_lists, details, log }
import ./lists { entry_named, retire }
import ./main { play }

fn first_call(user: TestClient) -> Details { user.send(Server.call_log.one(1)).details }

test "only its author can edit or delete a call, and only they and the lead read its note"
    with scenarios {
  play(() => {
    (lead, ann, bo) = (add_lists(), joined("ann"), joined("bo"))
    log(ann, 1, "Restarts", ["4.2"], note: "Mrs. Okafor")
    expect [first_call(ann).note, first_call(lead).note, first_call(bo).note]
      == ["Mrs. Okafor", "Mrs. Okafor", ""]
    expect first_call(anonymous()) fails e and e.kind is :signed_out

    changed = details(ann, "No heat", ["C wire"])
    for other in [lead, bo] {
      seen = first_call(other)
      expect not other.send(Server.call_log.one(1)).may_edit
      expect other.send(Server.call_log.update(1, Edit.of(seen, changed))) fails e
        and e.kind is :forbidden
      expect other.send(Server.call_log.delete(1, Seen.of(seen))) fails e and e.kind is :forbidden
    }

    _ = ann.send(Server.call_log.update(1, Edit.of(first_call(ann), changed)))
    expect first_call(ann) == changed
    ann.send(Server.call_log.delete(1, Seen.of(changed)))
    expect first_call(ann) fails e and e.kind is :not_found
    expect ann.send(Server.call_log.add(changed)) == 2
  })
}

test "an old call keeps what has been retired, but a new one can't have it" with scenarios {
  play(() => {
    (lead, ann, retired) = (add_lists(), joined("ann"), each("Restarts", "Version", "4.2"))
    log(ann, 1, "Restarts", ["4.2"])
    retire(lead, retired)
    expect log(ann, 1, "Restarts", ["4.2"]) fails e
      and e.message.starts_with("“{retired}” has been retired.")

    fuller = details(ann, "Restarts", ["4.2", "C wire"])
    _ = ann.send(Server.call_log.update(1, Edit.of(first_call(ann), fuller)))
    expect first_call(ann) == fuller
  })
}

test "a trait can't be given two values, or another trait's" with scenarios {
  play(() => {
    lead = add_lists()
    var call = details(lead, "Restarts", ["4.1"])
    trait_id = entry_named(lead, each("Version", "Wiring")).id
    call.answers.push(Answer { trait_id, value_id: entry_named(lead, "4.2").id })
    expect lead.send(Server.call_log.add(call)) fails e and e.kind is :invalid
  })
}

test "a screen that's out of date can't overwrite or delete a newer edit" with scenarios {
  play(() => {
    lead = add_lists()
    log(lead, 1, "Restarts", [])
    (seen, newer) = (first_call(lead), details(lead, "No heat", []))
    _ = lead.send(Server.call_log.update(1, Edit.of(seen, newer)))
    late = Edit.of(seen, details(lead, "Restarts", ["4.1"]))
    expect lead.send(Server.call_log.update(1, late)) fails e and e.message.contains("changed")
    expect lead.send(Server.call_log.delete(1, Seen.of(seen))) fails e
      and e.message.contains("changed")
    expect first_call(lead) == newer
  })
}

test "a call is logged once, even if it's sent again after the server is killed" with scenarios {
  play(() => {
    lead = add_lists()
    (call, same_request) =
      (details(lead, "Restarts", []), lead.with_header("idempotency-key", "k1"))
    expect same_request.send(Server.call_log.add(call)) == 1
    kill()
    start([])
    expect same_request.send(Server.call_log.add(call)) == 1
    expect lead.send(Server.call_log.add(call)) == 2
  })
}

test "calls that race each other and a retirement are each saved whole, or refused" with scenarios {
  play(() => {
    (lead, agents) = (add_lists(), [joined("ann"), joined("bo")])
    (call, version) = (details(lead, "Restarts", ["4.2"]), Seen.of(entry_named(lead, "Version")))
    simulate(only: [], () => {
      replies = tasks.map_index(3, i => {
        if i < 2 {
          agents[i].post_call(Server.call_log.add(call))
        } else {
          lead.post_call(Server.lists.set_retired(version, true))
        }
      })

      saved_count = replies[..2].count(reply => not reply.contains("has been retired"))
      for number in 1..=saved_count {
        expect lead.send(Server.call_log.one(number)).details == call
      }

      expect lead.send(Server.call_log.one(saved_count + 1)) fails e and e.kind is :not_found
      expect entry_named(lead, "Version").is_retired
    })
  })
}
