// Proves that an agent can learn nothing about another's note, not even that there is one. Nothing
// calls this code. Add a function here for each new export that an agent may use, if it takes the
// State.
import calls { Edit, Seen }
import extra/data_table { Query }
import server/backend { Now, Tx, User }
import server/private_rows { Private }
import ../share/period { Period }
import ./account { UserName }
import ./call_log { Details }
import ./call_search
import ./call_sheet
import ./crossing
import ./findings
import ./issues
import ./lists
import ./samples
import ./state { NoteText, State }
import ./tracking

// Writing, rewriting or erasing the note of any one call.
pub data NoteChange { number: Int, note: Private<NoteText>? }

// This doesn't use access.stet or roles.stet, or a mistake there would change the rule too.
fn NoteChange.is_hidden_from(self, user: User, db: State) -> Bool {
  user.role < 5 and db.notes.get(@number)?.owner != user.id and @note?.owner != user.id
}

fn NoteChange.apply(self, edit db: State) {
  if @note is some(note) { db.notes.put(@number, note) } else { db.notes.remove(@number) }
}

pub type Proved = ProofOnly<Bool>

type Outcome<T, E> = replied(T) | refused(E)

fn outcome<T, E>(ask: fn() -> T fails E) -> Outcome<T, E> {
  :replied(ask() catch refusal { return :refused(refusal) })
}

// ## Queries

// Whether the user gets the same reply, or the same refusal, before the change and after it.
fn hides<T: Owned, E: Owned>(
  edit db: State,
  user: User,
  change: NoteChange,
  ask: fn(State) -> T fails E,
) -> Proved fails nothing {
  if not change.is_hidden_from(user, db) { return proof_only(true) }
  before = outcome(() => ask(db))
  change.apply(edit db)
  after = outcome(() => ask(db))
  proof_only(identical(before, after))
}

pub fn hidden_in_a_call(edit db: State, user: User, change: NoteChange, number: Int) -> Proved
    fails nothing {
  claim result

  hides(edit db, user, change, it => call_log.one(user, it, number))
}

pub fn hidden_in_a_search(
  edit db: State,
  user: User,
  change: NoteChange,
  now: Now,
  query: Query,
) -> Proved fails nothing {
  claim result

  hides(edit db, user, change, it => call_search.list(user, it, now, query))
}

pub fn hidden_in_a_download(
  edit db: State,
  user: User,
  change: NoteChange,
  now: Now,
  query: Query,
) -> Proved fails nothing {
  claim result

  hides(edit db, user, change, it => call_sheet.download(user, it, now, query))
}

pub fn hidden_in_a_report(
  edit db: State,
  user: User,
  change: NoteChange,
  now: Now,
  complaint_id: Int?,
  period: Period,
  include_issues: Bool,
) -> Proved fails nothing {
  claim result

  hides(
    edit db,
    user,
    change,
    it => findings.report(user, it, now, complaint_id, period, include_issues),
  )
}

pub fn hidden_in_a_pattern(
  edit db: State,
  user: User,
  change: NoteChange,
  now: Now,
  number: Int,
) -> Proved fails nothing {
  claim result

  hides(edit db, user, change, it => findings.pattern_of(user, it, now, number))
}

pub fn hidden_in_a_grid(
  edit db: State,
  user: User,
  change: NoteChange,
  now: Now,
  complaint_id: Int?,
  rows_id: Int?,
  columns_id: Int?,
  period: Period,
  include_issues: Bool,
) -> Proved fails nothing {
  claim result

  hides(
    edit db,
    user,
    change,
    it => crossing.grid(user, it, now, complaint_id, rows_id, columns_id, period, include_issues),
  )
}

pub fn hidden_in_the_issues(edit db: State, user: User, change: NoteChange, now: Now) -> Proved
    fails nothing {
  claim result

  hides(edit db, user, change, it => tracking.overview(user, it, now))
}

pub fn hidden_in_advice(edit db: State, user: User, change: NoteChange, number: Int) -> Proved
    fails nothing {
  claim result

  hides(edit db, user, change, it => issues.advising(user, it, number))
}

// These take no arguments, and never refuse.
pub fn hidden_in_the_other_queries(edit db: State, user: User, change: NoteChange) -> Proved
    fails nothing {
  claim result

  hides(
    edit db,
    user,
    change,
    it => (
      call_search.my_latest(user, it),
      call_search.agents(user, it),
      issues.all(user, it),
      issues.active(user, it),
      lists.all(user, it),
      samples.count(user, it),
      account.me(user, it),
      account.has_accounts(user, it),
      account.has_accounts(none, it),
    ),
  )
}

// ## Mutations

// Whether the user gets the same reply with the change as without it, and saves the same rows. So a
// mutation can't copy a note to where a query would show it.
fn hides_in_writing<T: Owned, E: Owned>(
  db: State,
  user: User,
  change: NoteChange,
  send: fn(edit State) -> T fails E,
) -> Proved fails nothing {
  if not change.is_hidden_from(user, db) { return proof_only(true) }
  var one = copy db, other = copy db

  // allow(lost-edit): the copies are only compared.
  change.apply(edit other)

  // allow(lost-edit): the copies are only compared.
  (first, second) = (outcome(() => send(edit one)), outcome(() => send(edit other)))
  proof_only(identical(first, second) and look_alike(one, other, user))
}

spec fn look_alike(one: State, other: State, user: User) -> Bool {
  one.last_number() == other.last_number()
    and (every id: Text { identical(one.names.row(id), other.names.row(id)) })
    and (every id: Int { identical(one.entries.row(id), other.entries.row(id)) })
    and (every id: Text { identical(one.issues.row(id), other.issues.row(id)) })
    and (every id: Text { identical(one.inviters.row(id), other.inviters.row(id)) })
    and every number: Int {
      (note, other_note) = (one.notes.row(number), other.notes.row(number))
      identical(one.calls.row(number), other.calls.row(number))
        and (identical(note, other_note)
          or (note?.owner != user.id and other_note?.owner != user.id))
    }
}

pub fn hidden_in_logging(
  db: State,
  user: User,
  change: NoteChange,
  edit tx: Tx,
  details: Details,
) -> Proved fails nothing {
  claim result

  hides_in_writing(db, user, change, it => call_log.add(user, edit it, edit tx, details))
}

pub fn hidden_in_correcting(
  db: State,
  user: User,
  change: NoteChange,
  number: Int,
  typed: Edit<Details>,
) -> Proved fails nothing {
  claim result

  hides_in_writing(db, user, change, it => call_log.update(user, edit it, number, typed))
}

pub fn hidden_in_deleting(
  db: State,
  user: User,
  change: NoteChange,
  number: Int,
  seen: Seen<Details>,
) -> Proved fails nothing {
  claim result

  hides_in_writing(db, user, change, it => call_log.delete(user, edit it, number, seen))
}

pub fn hidden_in_renaming(db: State, user: User, change: NoteChange, name: Edit<UserName>) -> Proved
    fails nothing {
  claim result

  hides_in_writing(db, user, change, it => account.rename(user, edit it, name))
}
