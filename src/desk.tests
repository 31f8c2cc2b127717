// A small support desk, for scenes to start from.
import server/scenarios { TestClient }
import ./account { signed_in }
import ./call_log { Answer, Details, NoteText }
import ./lists { entry_named }

// Lists two complaints and two traits, and returns the lead who did.
pub fn add_lists() -> TestClient {
  lead = signed_in("lead")
  for name in ["Restarts", "No heat"] { _ = lead.send(Server.lists.add(:complaints, name)) }
  for (name, values) in [("Wiring", ["C wire", "Two wires"]), ("Version", ["4.1", "4.2"])] {
    id = lead.send(Server.lists.add(:traits, name))
    for value in values { _ = lead.send(Server.lists.add(:values_of(id), value)) }
  }

  lead
}

// Describes a call by the names of its complaint and its values.
pub fn details(user: TestClient, complaint: Str, values: [Str], note: NoteText = "") -> Details {
  answers = user.send(Server.lists.all()).traits.map(listed => Answer {
    trait_id: listed.id,
    value_id: listed.values.first_where(value => values.has(value.name))?.id,
  })

  Details { complaint_id: entry_named(user, complaint).id, answers, note }
}

pub fn log(agent: TestClient, count: Int, complaint: Str, values: [Str], note: NoteText = "") {
  call = details(agent, complaint, values, note)
  for _ in 0..count { _ = agent.send(Server.call_log.add(call)) }
}
