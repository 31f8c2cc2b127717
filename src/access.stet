// Who may see and do what. Queries and mutations get calls and notes from these functions, and
// don't test the user themselves.
import calls
import server/backend { Staff, User }
import server/private_rows
import ../share/period { Period }
import ./roles
import ./state { Call, Entry, Issue, NoteText, State }

// Only a lead is given a `Staff`, so nobody else can get an entry to change.
pub fn entry_to_change(db: State, _lead: Staff, id: Int) -> Entry {
  db.entries.get(id) else fail calls.not_found("That isn't on any list.")
}

pub fn issue_to_change(db: State, _lead: Staff, id: Text) -> Issue {
  db.issues.get(id) else fail calls.not_found("There's no such issue. It may have been deleted.")
}

// The whole team may see every issue. Returns each with its id, oldest first.
pub fn issues(db: State, _user: User) -> List<(Text, Issue)> { db.issues.all().to_list() }

// The whole team may see every call.
pub fn call(db: State, _user: User, number: Int) -> Call {
  db.calls.get(number) else fail calls.not_found("There's no such call. It may have been deleted.")
}

pub fn call_numbers(db: State, _user: User) -> List<Int> {
  claim identical(result, db.calls.entries().map(((number, _)) => number))

  db.calls.all().keys()
}

// Returns each call with its number, in the order of those.
pub fn calls_in(db: State, _user: User, period: Period, now: Moment) -> List<(Int, Call)> {
  claim identical(result, logged_in(db, period, now))

  // Only the period's calls are kept, since all of them may not fit in a request's memory.
  var found = List<(Int, Call)>()
  numbers = db.calls.all().keys()
  prove identical(numbers, db.calls.entries().map(((number, _)) => number))
  for number in numbers {
    saved = db.calls.get(number) else panic("it has just been listed")
    if period.includes(saved.logged_at, now) { found.push((number, saved)) }
  }

  found
}

pub spec fn logged_in(db: State, period: Period, now: Moment) -> [(Int, Call)] {
  db.calls.entries().filter(((_, saved)) => is_within(saved.logged_at, period, now))
}

// This doesn't use the Period's own length, so that a slip there can't go unnoticed.
spec fn is_within(at: Moment, period: Period, now: Moment) -> Bool {
  (age, day) = (now.micros() - at.micros(), 24 * 3600 * 1_000_000)
  match period {
    :week => age <= 7 * day
    :month => age <= 30 * day
    :quarter => age <= 90 * day
    :ever => true
  }
}

pub fn own_latest_calls(db: State, user: User, count: Size) -> List<(Int, Call)> {
  db.calls.all_with_key(it => it.agent, user.id).reversed().limit(count).to_list()
}

pub fn may_edit(user: User, saved: Call) -> Bool { saved.agent_id == user.id }

pub fn own_call(db: State, user: User, number: Int) -> Call {
  saved = call(db, user, number)
  if not may_edit(user, saved) {
    fail calls.forbidden("Only the person who logged a call can change it.")
  }

  saved
}

// A note that the user may not read is none, just as if the call had no note.
pub fn note(db: State, user: User, number: Int) -> NoteText? {
  claim (result is not none)
    == (db.notes.row(number) is some(saved)
      and (roles.is_lead(user.role) or saved.owner == user.id))

  stored = try db.notes.get(number)
  reader = private_rows.read_as(if roles.is_lead(user.role) { stored.owner } else { user.id })
  text = try stored.read(reader)
  text
}
