// Logging a call, and reading, correcting or deleting one.
import calls { Edit, Seen }
import server/backend { Tx, User }
import server/private_rows { Private }
import ./access
import ./account
import ./state { Call, ListId, Setup, State }

pub type NoteText = state.NoteText

// `value_id` is none if the agent didn't learn the trait.
pub data Answer { key trait_id: Int, value_id: Int? }

// All that an agent enters about a call.
pub data Details { complaint_id: Int, answers: List<Answer>, note: NoteText }

pub data LoggedCall {
  number: Int,
  details: Details,
  agent: Text,
  logged_at: Moment,
  may_edit: Bool,
}

export query one(user: User, db: State, number: Int) -> LoggedCall {
  call = access.call(db, user, number)
  LoggedCall {
    number,
    details: details_of(db, user, number, call),
    agent: account.author_of(db, call),
    logged_at: call.logged_at,
    may_edit: access.may_edit(user, call),
  }
}

// There's an answer for every trait, so that a form can fill in the ones that were unknown.
fn details_of(db: State, user: User, number: Int, call: Call) -> Details {
  trait_ids = db.entries.all_with_key(it => it.list, ListId.traits.index_key()).keys()
  Details {
    complaint_id: call.complaint_id,
    answers: trait_ids.map(trait_id => Answer { trait_id, value_id: call.setup.get(trait_id) }),
    note: access.note(db, user, number) else "",
  }
}

// Returns the call's number.
export mutation add(user: User, edit db: State, edit tx: Tx, details: Details) -> Int {
  claim if succeeds {
    old db.calls.row(result) is none and changes_only(old db, db, result)
  }

  claim if succeeds { is_saved_as(db, result, details, user) }

  check_offered(db, :complaints, details.complaint_id)
  number = db.add_call(Call {
    agent_id: user.id,
    logged_at: tx.now,
    complaint_id: details.complaint_id,
    setup: setup_from(db, details.answers, Setup()),
  })

  save_note(edit db, user, number, details.note)
  number
}

export mutation update(user: User, edit db: State, number: Int, change: Edit<Details>) -> Details {
  claim changes_only(old db, db, number)
  claim if succeeds {
    typed = change.over(details_of(old db, user, number, access.own_call(old db, user, number)))
    is_saved_as(db, number, typed, user)
  }

  var call = access.own_call(db, user, number)
  details = change.over(details_of(db, user, number, call))
  if details.complaint_id != call.complaint_id {
    check_offered(db, :complaints, details.complaint_id)
  }

  call.complaint_id = details.complaint_id
  call.setup = setup_from(db, details.answers, call.setup)
  db.calls.put(number, call)
  save_note(edit db, user, number, details.note)
  details_of(db, user, number, call)
}

export mutation delete(user: User, edit db: State, number: Int, seen: Seen<Details>) {
  claim changes_only(old db, db, number)
  claim if succeeds { db.calls.row(number) is none }

  if not db.calls.has(number) { return }
  seen.check_unchanged(details_of(db, user, number, access.own_call(db, user, number)))
  db.calls.remove(number)
  db.notes.remove(number)
}

spec fn changes_only(before: State, after: State, number: Int) -> Bool {
  after.calls.differs_only_at(before.calls, number)
    and after.notes.differs_only_at(before.notes, number)
}

spec fn is_saved_as(db: State, number: Int, details: Details, author: User) -> Bool {
  db.calls.row(number) is some(call)
    and call.agent_id == author.id
    and call.complaint_id == details.complaint_id
    and has_just(call.setup, details.answers)
    and identical(
      db.notes.row(number),
      if details.note.is_blank() { none } else { some(Private(author.id, details.note)) },
    )
}

// It has each value that was given, and no other. So a trait that wasn't learned stays unknown.
spec fn has_just(setup: Setup, answers: [Answer]) -> Bool {
  (every answer in answers {
    answer.value_id is none or setup.get(answer.trait_id) == answer.value_id
  }) and every trait_id, value_id in setup { answers.has(Answer { trait_id, value_id }) }
}

fn save_note(edit db: State, user: User, number: Int, note: NoteText) {
  if note.is_blank() {
    db.notes.remove(number)
  } else {
    db.notes.put(number, Private(user.id, note))
  }
}

// A call may keep a value that it has `saved`, even if that has been retired since.
pub fn setup_from(db: State, answers: [Answer], saved: Setup) -> Setup {
  claim if succeeds { has_just(result, answers) }
  claim if succeeds {
    every trait_id, value_id in result {
      saved.get(trait_id) == value_id or db.offers_value(trait_id, value_id)
    }
  }

  var setup = Setup()
  for answer in answers {
    value_id = answer.value_id else continue
    if setup.has(answer.trait_id) { fail calls.invalid("A trait can only have one value.") }
    if saved.get(answer.trait_id) != value_id {
      check_offered(db, :traits, answer.trait_id)
      check_offered(db, :values_of(answer.trait_id), value_id)
    }

    setup[answer.trait_id] = value_id
  }

  setup
}

pub fn check_offered(db: State, list: ListId, id: Int) {
  if db.offers(list, id) { return }
  if db.entries.get(id) is some(entry) and entry.list == list {
    fail calls.invalid("“{entry.name}” has been retired. Change that answer, and save again.")
  }

  fail calls.invalid("That isn't one of the choices.")
}
