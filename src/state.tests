// These tests break each rule in `State.rules` on purpose. The mutations never do, so nothing else
// would notice if a rule were weakened or removed. The same works for a rule that you add.

// Returns whether the rules let `user_id` make this edit, starting from a State that has one
// complaint.
fn is_allowed(user_id: Str, role: Int = 0, make_edit: fn(edit State)) -> Bool {
  var before = State {}
  before.entries.insert(1, Entry { list: :complaints, name: "Restarts" })
  var after = copy before, tx = saved_state.fake_tx(user_id, Moment.epoch(), role)
  make_edit(edit after)
  saved_state.run_rules(before, after, edit tx)
  tx.broken_rule is none  // It's an Error, whose text() is the rule's message, or else its name.
}

test "only a lead can set someone else's name" {
  expect is_allowed("ann", current => current.names.put("ann", "Ann"))
  expect not is_allowed("bo", current => current.names.put("ann", "Ann"))
  expect is_allowed("bo", Role.lead.rank(), current => current.names.put("ann", "Ann"))
}

test "an entry is never erased, or moved to another list" {
  rank = Role.lead.rank()
  expect is_allowed("lee", rank, db => db.entries.put(1, Entry {
    list: :complaints,
    name: "Reboots",
  }))

  expect not is_allowed("lee", rank, db => db.entries.remove(1))
  expect not is_allowed("lee", rank, db => db.entries.put(1, Entry {
    list: :traits,
    name: "Restarts",
  }))
}

test "only a lead can add, rename or retire an entry" {
  id = each(1, 2)
  entry = Entry { list: :complaints, name: "Reboots", is_retired: each(false, true) }
  expect is_allowed("lee", Role.lead.rank(), db => db.entries.put(id, entry))
  expect not is_allowed("ann", db => db.entries.put(id, entry))
}
