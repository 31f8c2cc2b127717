// Findings that a lead has recorded as known issues.
import calls { Edit, Seen }
import server/backend { Staff, Tx, User }
import ../share/catalog { EntryName }
import ../share/contrast { Condition }
import ./access
import ./lists
import ./naming
import ./setting_aside
import ./state { Call, Conditions, Fix, Issue, State }

pub type Advice = state.Advice

// All that a lead types about an issue.
pub data Description { name: EntryName, advice: Advice }

pub data KnownIssue {
  key id: Text,
  description: Description,
  complaint_id: Int,
  conditions: List<Condition>,
  fixed_at: Moment?,
}

// The oldest comes first.
export query all(user: User, db: State) -> List<KnownIssue> {
  access.issues(db, user).map(((id, issue)) => shown(id, issue))
}

// Returns the issues that are open and aren't paused, oldest first.
export query active(user: User, db: State) -> List<KnownIssue> {
  claim succeeds
    and identical(
      result,
      db.issues.entries()
        .filter(
          ((_, issue)) => issue.fix is none and not setting_aside.has_retired_trait(db, issue)
        )
        .map(((id, issue)) => shown(id, issue)),
    )

  access.issues(db, user)
    .filter(((_, issue)) => is_active(db, issue))
    .map(((id, issue)) => shown(id, issue))
}

fn is_active(db: State, issue: Issue) -> Bool {
  issue.fix is none and not setting_aside.is_paused(db, issue)
}

// Returns the issues whose advice is due on a call, oldest first.
export query advising(user: User, db: State, number: Int) -> List<KnownIssue> {
  claim succeeds == (db.calls.row(number) is not none)
  claim if succeeds and db.calls.row(number) is some(saved) {
    identical(
      result,
      db.issues.entries()
        .filter(((_, issue)) => advises(db, issue, saved))
        .map(((id, issue)) => shown(id, issue)),
    )
  }

  call = access.call(db, user, number)
  access.issues(db, user)
    .filter(((_, issue)) => is_due(db, issue, call))
    .map(((id, issue)) => shown(id, issue))
}

fn is_due(db: State, issue: Issue, call: Call) -> Bool {
  claim result == advises(db, issue, call)

  is_active(db, issue)
    and call.complaint_id == issue.complaint_id
    and issue.conditions.all(it => call.setup.get(it.trait_id) == it.value_id)
}

spec fn advises(db: State, issue: Issue, call: Call) -> Bool {
  issue.fix is none
    and not setting_aside.has_retired_trait(db, issue)
    and call.complaint_id == issue.complaint_id
    and every condition in issue.conditions {
      call.setup.get(condition.trait_id) == condition.value_id
    }
}

pub fn shown(id: Text, issue: Issue) -> KnownIssue {
  KnownIssue {
    id,
    description: description_of(issue),
    complaint_id: issue.complaint_id,
    conditions: issue.conditions,
    fixed_at: issue.fix?.at,
  }
}

fn description_of(issue: Issue) -> Description {
  Description { name: issue.name, advice: issue.advice }
}

// `conditions` are as the finding has them. Returns the issue's id.
export mutation record(
  _lead: Staff,
  edit db: State,
  edit tx: Tx,
  complaint_id: Int,
  conditions: Conditions,
  description: Description,
) -> Text {
  claim if succeeds {
    old db.issues.row(result) is none
      and db.issues.differs_only_at(old db.issues, result)
      and db.issues.row(result) is some(saved)
      and saved.complaint_id == complaint_id
      and saved.conditions == conditions
      and saved.name == lists.trimmed_name(description.name)
      and saved.advice == description.advice
      and saved.fix is none
  }

  claim if succeeds and db.issues.row(result) is some(saved) {
    every (id, other) in db.issues.entries() {
      id == result
        or (naming.key(other.name) != naming.key(saved.name)
          and (other.complaint_id != complaint_id or other.conditions != conditions))
    }
  }

  if not db.lists_all(complaint_id, conditions) { fail calls.invalid("That isn't a finding.") }
  if db.issues.all()
        .to_list()
        .first_where(((_, it)) => it.complaint_id == complaint_id and it.conditions == conditions)
      is some((_, other)) {
    fail calls.invalid("This finding is already recorded, as “{other.name}”.")
  }

  id = tx.new_id()
  name = free_name(db, id, description.name)
  db.issues.insert(id, Issue { complaint_id, conditions, name, advice: description.advice })
  id
}

export mutation update(
  lead: Staff,
  edit db: State,
  id: Text,
  change: Edit<Description>,
) -> Description {
  claim db.issues.differs_only_at(old db.issues, id)
  claim if succeeds {
    old db.issues.row(id) is some(earlier)
      and db.issues.row(id) == Issue { ..earlier, name: result.name, advice: result.advice }
      and result.name == lists.trimmed_name(change.over(description_of(earlier)).name)
      and result.advice == change.over(description_of(earlier)).advice
  }

  issue = access.issue_to_change(db, lead, id)
  typed = change.over(description_of(issue))
  changed = Issue { ..issue, name: free_name(db, id, typed.name), advice: typed.advice }
  db.issues.put(id, changed)
  description_of(changed)
}

// Marks an issue fixed, or reopens it. One that's already fixed keeps its mark.
export mutation set_fixed(
  lead: Staff,
  edit db: State,
  edit tx: Tx,
  seen: Seen<KnownIssue>,
  is_fixed: Bool,
) {
  claim db.issues.differs_only_at(old db.issues, seen.value.id)
  claim if succeeds {
    old db.issues.row(seen.value.id) is some(earlier)
      and db.issues.row(seen.value.id) is some(saved)
      and saved == Issue { ..earlier, fix: saved.fix }
      and if is_fixed {
        saved.fix == (earlier.fix else Fix { at: tx.now, last_call: db.last_number() })
      } else {
        saved.fix is none
      }
  }

  id = seen.value.id
  issue = access.issue_to_change(db, lead, id)
  seen.check_unchanged(shown(id, issue))
  fix = issue.fix else Fix { at: tx.now, last_call: db.last_number() }
  db.issues.put(id, Issue { ..issue, fix: if is_fixed { fix } else { none } })
}

export mutation delete(lead: Staff, edit db: State, seen: Seen<KnownIssue>) {
  claim db.issues.differs_only_at(old db.issues, seen.value.id)
  claim if succeeds { db.issues.row(seen.value.id) is none }

  id = seen.value.id
  if not db.issues.has(id) { return }
  seen.check_unchanged(shown(id, access.issue_to_change(db, lead, id)))
  db.issues.remove(id)
}

// Returns the name as it's to be saved, unless the issue `id` can't have it.
fn free_name(db: State, id: Str, typed: Str) -> EntryName {
  name = lists.trimmed_name(typed)
  naming.check(name, db.issues.get(id)?.name)
  key = naming.key(name)
  if db.issues.all()
        .to_list()
        .first_where(((other_id, it)) => other_id != id and naming.key(it.name) == key)
      is some((_, other)) {
    fail calls.invalid("There's already an issue called “{other.name}”.")
  }

  name
}
