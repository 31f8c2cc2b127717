// These tests break each rule in `State.rules` on purpose. The mutations never do, so nothing else
// would notice if a rule were weakened or removed.

// Returns whether the rules let `user_id` make this edit, starting from a State in which Ann has
// logged call 1, with a note. Call 0 is a sample, and call 2 has been deleted. The entries from 20
// up are retired, or belong to a retired trait. There's one issue, "a".
fn is_allowed(user_id: Str, role: Int = 0, make_edit: fn(edit State)) -> Bool {
  var before = State {}
  before.entries.insert(1, Entry { list: :complaints, name: "Restarts" })
  before.entries.insert(10, Entry { list: :traits, name: "Wiring" })
  before.entries.insert(11, Entry { list: :values_of(10), name: "C wire" })
  before.entries.insert(20, Entry { list: :complaints, name: "Hums", is_retired: true })
  before.entries.insert(21, Entry { list: :values_of(10), name: "Battery", is_retired: true })
  before.entries.insert(22, Entry { list: :traits, name: "Color", is_retired: true })
  before.entries.insert(23, Entry { list: :values_of(22), name: "White" })
  before.calls.insert(0, call_by(none))
  before.calls.insert(1, call_by("ann"))
  before.last_call_number = 2
  before.notes.insert(1, Private("ann", "Ring back"))
  before.issues.insert("a", power_dip())
  var after = copy before, tx = saved_state.fake_tx(user_id, Moment.epoch(), role)
  make_edit(edit after)
  saved_state.run_rules(before, after, edit tx)
  tx.broken_rule is none  // It's an Error, whose text() is the rule's message, or else its name.
}

pub fn empty() -> State { State {} }

fn call_by(agent_id: Text?) -> Call {
  Call { agent_id, logged_at: Moment.epoch(), complaint_id: 1, setup: Setup() }
}

fn power_dip() -> Issue {
  Issue { complaint_id: 1, conditions: [Condition(10, 11)], name: "Power dip", advice: "" }
}

fn add(edit db: State, call: Call) { _ = db.add_call(call) }

test "only a lead can set someone else's name" {
  expect is_allowed("ann", current => current.names.put("ann", "Ann"))
  expect not is_allowed("bo", current => current.names.put("ann", "Ann"))
  expect is_allowed("bo", Role.lead.rank(), current => current.names.put("ann", "Ann"))
}

test "nobody is given a name that reads as someone else's, or as the sample's, or as nothing" {
  rank = Role.lead.rank()
  name: UserName = each("Ann Lee", "ANN  LEE ", "Ann\u{a0}Lee\u{200b}", "sample", "\u{ad}")
  for other in [name, "Ann Leek"] {
    is_accepted = is_allowed("lee", rank, db => {
      db.names.put("ann", "Ann Lee")
      db.names.put("bo", other)
    })

    expect is_accepted == (other == "Ann Leek")
  }
}

test "no person, entry or issue is given a name that could be drawn as another" {
  rank = Role.lead.rank()
  name: EntryName = each("Hum", "Hum\u{2800}", "\u{202e}muH", "H\num")
  expect is_allowed("lee", rank, db => db.names.put("bo", name)) == (name == "Hum")
  expect is_allowed("lee", rank, db => db.entries.put(each(1, 2), Entry {
    list: :complaints,
    name,
  })) == (name == "Hum")

  expect may_save("a", Issue { ..power_dip(), name }) == (name == "Hum")
}

test "an invitation waits only while its sender is a lead who isn't disabled" {
  expect not is_allowed("lee", Role.lead.rank(), db => db.inviters.put("flo", "nobody"))

  var db = State {}
  db.inviters.put("flo", "di")
  (role, disabled, invited) = (each(Role.agent, Role.lead), each(false, true), each(false, true))
  team = [
    members.Member { id: "di", name: "", role: role.rank(), disabled },
    members.Member { id: "flo", name: "", role: 0, invited },
  ]

  expect rules.has_only_invitations_of_leads(db, id => team.first_where(it => it.id == id))
    == (role is :lead and not disabled and invited)
}

test "an entry is never erased, or moved to another list" {
  rank = Role.lead.rank()
  expect is_allowed("lee", rank, db => db.entries.put(1, Entry {
    list: :complaints,
    name: "Reboots",
  }))

  expect not is_allowed("lee", rank, db => db.entries.remove(1))
  expect not is_allowed("lee", rank, db => db.entries.put(1, Entry {
    list: :traits,
    name: "Restarts",
  }))
}

test "only a lead can add, rename or retire an entry" {
  id = each(1, 2)
  entry = Entry { list: :complaints, name: "Reboots", is_retired: each(false, true) }
  expect is_allowed("lee", Role.lead.rank(), db => db.entries.put(id, entry))
  expect not is_allowed("ann", db => db.entries.put(id, entry))
}

test "no value is added as Unknown or renamed to it, though a complaint or a trait may be" {
  (rank, id) = (Role.lead.rank(), each(11, 12))
  name: EntryName = each("Unknown", "UNKNOWN", " unknown ")
  expect not is_allowed("lee", rank, db => db.entries.put(id, Entry { list: :values_of(10), name }))
  expect is_allowed("lee", rank, db => {
    db.entries.put(id, Entry { list: :values_of(10), name: "Unknown brand" })
    db.entries.put(2, Entry { list: :complaints, name })
    db.entries.put(3, Entry { list: :traits, name })
  })
}

test "the table itself refuses a name that's already on a list, whatever its capitals" {
  var db = State {}
  db.entries.insert(1, Entry {
    list: :values_of(10),
    name: "Électric",
    is_retired: each(false, true),
  })

  name: EntryName = each("Électric", "éLECTRIC")
  expect db.entries.has_conflict(2, Entry { list: :values_of(10), name })
  expect not db.entries.has_conflict(2, Entry { list: each(:values_of(20), :traits), name })
}

test "people log, edit and delete only their own calls, even if they're leads" {
  expect is_allowed("ann", db => add(edit db, call_by("ann")))
  expect is_allowed("ann", db => {
    db.calls.remove(1)
    db.notes.remove(1)
  })

  rank = each(0, Role.lead.rank())
  expect not is_allowed("bo", rank, db => add(edit db, call_by("ann")))
  expect not is_allowed("bo", rank, db => db.calls.put(1, call_by("bo")))
  expect not is_allowed("bo", rank, db => {
    _ = db.calls.update(1, call => { call.setup[10] = 11 })
  })

  expect not is_allowed("bo", rank, db => {
    db.calls.remove(1)
    db.notes.remove(1)
  })

  expect not is_allowed("ann", rank, db => db.calls.put(1, call_by("bo")))
}

test "a call keeps the time when it was logged" {
  expect not is_allowed("ann", db => db.calls.put(1, Call {
    ..call_by("ann"),
    logged_at: Moment.epoch() + 1h,
  }))
}

fn may_log_at(agent_id: Text?, logged_at: Moment) -> Bool {
  is_allowed("lee", Role.lead.rank(), db => add(edit db, Call { ..call_by(agent_id), logged_at }))
}

test "a call is dated when it's logged, and only a sample call may be older" {
  now = Moment.epoch()
  expect may_log_at("lee", now) and not may_log_at("lee", each(now - 1ms, now + 1ms))
  expect may_log_at(none, each(now - 24h, now)) and not may_log_at(none, now + 1ms)
}

test "a deleted call's number is never used again" {
  expect is_allowed("ann", db => add(edit db, call_by("ann")))
  expect not is_allowed("ann", db => db.calls.put(2, call_by("ann")))

  // Either of these would let a later change use a number twice.
  expect not is_allowed("ann", db => db.calls.put(3, call_by("ann")))
  expect not is_allowed("ann", db => { db.last_call_number = 1 })
}

test "only a lead adds a sample call, and nobody passes their own off as one" {
  expect is_allowed("lee", Role.lead.rank(), db => add(edit db, call_by(none)))
  expect not is_allowed("ann", db => add(edit db, call_by(none)))
  expect not is_allowed("ann", Role.lead.rank(), db => db.calls.put(1, call_by(none)))
}

test "only a lead removes a sample call, and no agent edits one" {
  expect is_allowed("lee", Role.lead.rank(), db => db.calls.remove(0))
  expect not is_allowed("ann", db => db.calls.remove(0))
  expect not is_allowed("ann", db => {
    _ = db.calls.update(0, call => { call.setup[10] = 11 })
  })
}

fn may_answer(trait_id: Int, value_id: Int) -> Bool {
  is_allowed("ann", db => {
    _ = db.calls.update(1, call => { call.setup[trait_id] = value_id })
  })
}

test "what's newly put on a call is on its list, and isn't retired" {
  expect may_answer(10, 11)
  expect not may_answer(10, each(1, 21, 23, 99)) and not may_answer(22, 23)
  wrong = Call { ..call_by("ann"), complaint_id: each(10, 20, 99) }
  expect not is_allowed("ann", db => db.calls.put(1, wrong))
  expect not is_allowed("ann", db => add(edit db, wrong))
}

test "only a call's author can change its note, which is deleted with the call" {
  expect is_allowed("ann", db => db.notes.put(1, Private("ann", "Done")))
  expect not is_allowed("bo", db => db.notes.put(1, Private(each("ann", "bo"), "Done")))
  expect not is_allowed("bo", db => db.notes.remove(1))
  expect not is_allowed("ann", db => db.notes.put(2, Private("ann", "Done")))
  expect not is_allowed("ann", db => db.calls.remove(1))
}

test "only a lead can record, change or delete an issue" {
  rank = each(0, Role.lead.rank())
  (other, fix) = (
    Issue { ..power_dip(), complaint_id: 20, name: "Hum" },
    Fix { at: Moment.epoch(), last_call: 2 },
  )
  expect is_allowed("lee", rank, db => db.issues.put("b", other)) == (rank > 0)
  expect is_allowed("lee", rank, db => db.issues.put("a", Issue { ..power_dip(), fix }))
    == (rank > 0)
  expect is_allowed("lee", rank, db => db.issues.remove("a")) == (rank > 0)
}

test "no change touches both an issue and a call, even the lead's own" {
  (touches_issue, touches_note) = (each(false, true), each(false, true))
  is_accepted = is_allowed("ann", Role.lead.rank(), db => {
    if touches_note { db.notes.remove(1) } else { db.calls.remove(0) }
    if touches_issue { db.issues.remove("a") }
  })

  expect is_accepted == not touches_issue
}

fn may_save(id: Text, issue: Issue) -> Bool {
  is_allowed("lee", Role.lead.rank(), db => db.issues.put(id, issue))
}

test "an issue keeps its complaint and its values" {
  expect may_save("a", Issue { ..power_dip(), name: "POWER DIP", advice: "Ring back" })
  expect not may_save("a", Issue { ..power_dip(), complaint_id: 20 })
  expect not may_save("a", Issue { ..power_dip(), conditions: [Condition(10, 21)] })
}

test "no two issues have the same finding, or the same name" {
  other = Issue { ..power_dip(), conditions: [Condition(10, 11), Condition(22, 23)], name: "Hum" }
  expect may_save("b", other)
  expect not may_save("b", Issue { ..power_dip(), name: "Hum" })
  expect not may_save("b", Issue { ..other, name: "power  DIP" })
}

// Returns whether the invariants are true of a backup that has Ann's call 1, and then this damage.
fn is_sound(damage: fn(edit State)) -> Bool {
  var db = State {}
  db.entries.insert(1, Entry { list: :complaints, name: "Restarts", is_retired: true })
  db.entries.insert(10, Entry { list: :traits, name: "Wiring", is_retired: true })
  db.entries.insert(11, Entry { list: :values_of(10), name: "C wire", is_retired: true })
  add(edit db, Call { ..call_by("ann"), setup: Map.of([10], id => (id, 11)) })
  db.notes.insert(1, Private("ann", "Ring back"))
  db.issues.insert("a", power_dip())
  damage(edit db)
  rules.uses_only_listed_entries(State {}, db)
    and rules.gives_notes_to_authors(State {}, db)
    and rules.numbers_calls_up_to_last(State {}, db)
    and rules.records_only_listed_entries(State {}, db)
}

test "the invariants refuse rows that no change could have saved" {
  expect is_sound(_ => {})
  expect not is_sound(db => db.entries.remove(each(1, 10, 11)))
  expect not is_sound(db => db.entries.put(11, Entry { list: :values_of(1), name: "C wire" }))
  expect not is_sound(db => db.notes.put(1, Private("bo", "Ring back")))
  expect not is_sound(db => db.notes.put(2, Private("ann", "Ring back")))
  expect not is_sound(db => { db.last_call_number = 0 })
  expect not is_sound(db => db.issues.put("a", Issue { ..power_dip(), complaint_id: 10 }))
  expect not is_sound(db => db.issues.put("a", Issue {
    ..power_dip(),
    conditions: [Condition(10, 1)],
  }))
}
