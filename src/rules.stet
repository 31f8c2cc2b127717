// What each rule in `State.rules` and `State.invariants` tests, given the State before a change and
// after it.
import server/members { Member }
import ./naming
import ./roles
import ./state { Call, State }

pub fn changes_only_own_name(before: State, after: State, user_id: Str) -> Bool {
  after.names.all_changes(before.names, (id, _, _) => id == user_id)
}

pub fn gives_only_own_names(before: State, after: State) -> Bool {
  after.names.all_changes(before.names, (id, _, new_name) => {
    name = new_name else return true
    after.is_own_name(id, name)
  })
}

// A name that's already saved may stay as it is.
pub fn gives_only_flawless_names(before: State, after: State) -> Bool {
  after.names.all_new_values(before.names, name => name, name => naming.flaw(name) is none)
    and after.entries.all_new_values(
      before.entries,
      it => it.name,
      name => naming.flaw(name) is none,
    )
    and after.issues.all_new_values(before.issues, it => it.name, name => naming.flaw(name) is none)
}

// This looks at every row, since dismissing a lead needn't change any.
pub fn has_only_invitations_of_leads(db: State, member: fn(Str) -> Member?) -> Bool {
  db.inviters.all().to_list().all(((id, inviter_id)) => {
    inviter = member(inviter_id) else return false
    member(id)?.invited == true and roles.is_lead(inviter.role) and not inviter.disabled
  })
}

pub fn leaves_lists_alone(before: State, after: State) -> Bool {
  after.entries.all_changes(before.entries, (_, _, _) => false)
}

pub fn keeps_entries_listed(before: State, after: State) -> Bool {
  after.entries.all_changes(before.entries, (_, old_entry, new_entry) => {
    old_entry is none or new_entry?.list == old_entry?.list
  })
}

pub fn names_no_value_unknown(before: State, after: State) -> Bool {
  after.entries.all_new_values(
    before.entries,
    entry => (entry.list, entry.name),
    ((list, name)) => list is not :values_of(_) or naming.key(name) != "unknown",
  )
}

pub fn changes_only_own_calls(before: State, after: State, user_id: Str, is_lead: Bool) -> Bool {
  after.calls.all_old_rows(before.calls, call => answers_for(call.agent_id, user_id, is_lead))
    and after.calls.all_new_values(
      before.calls,
      call => call.agent_id,
      id => answers_for(id, user_id, is_lead),
    )
}

// A sample call has no agent, and is left to the leads.
fn answers_for(agent_id: Text?, user_id: Str, is_lead: Bool) -> Bool {
  if agent_id is some(id) { id == user_id } else { is_lead }
}

pub fn keeps_authors_and_times(before: State, after: State) -> Bool {
  after.calls.all_changes(before.calls, (_, old_call, new_call) => {
    earlier = old_call else return true
    later = new_call else return true
    later.agent_id == earlier.agent_id and later.logged_at == earlier.logged_at
  })
}

// The sample is spread over the past, so that each period has some of it.
pub fn dates_new_calls(before: State, after: State, now: Moment) -> Bool {
  after.calls.all_changes(before.calls, (_, old_call, new_call) => {
    if old_call is not none { return true }
    call = new_call else return true
    if call.agent_id is none { call.logged_at <= now } else { call.logged_at == now }
  })
}

// The last number never falls, and each new call's is among those that this change has added.
pub fn gives_fresh_numbers(before: State, after: State) -> Bool {
  before.last_number() <= after.last_number()
    and after.calls.all_changes(before.calls, (number, old_call, _) => {
      old_call is not none or before.last_number() < number <= after.last_number()
    })
}

pub fn uses_only_offered_entries(before: State, after: State) -> Bool {
  after.calls.all_changes(before.calls, (_, old_call, new_call) => {
    call = new_call else return true
    adds_only_offered(after, old_call, call)
  })
}

fn adds_only_offered(db: State, old_call: Call?, call: Call) -> Bool {
  (old_call?.complaint_id == call.complaint_id or db.offers(:complaints, call.complaint_id))
    and call.setup.all((trait_id, value_id) => {
      (old_call is some(earlier) and earlier.setup.get(trait_id) == value_id)
        or db.offers_value(trait_id, value_id)
    })
}

pub fn changes_only_own_notes(before: State, after: State, user_id: Str) -> Bool {
  after.notes.all_changes(before.notes, (number, _, new_note) => {
    call = after.calls.get(number) else before.calls.get(number) else return false
    call.agent_id == user_id and (new_note is none or new_note?.owner == user_id)
  })
}

pub fn deletes_notes_with_calls(before: State, after: State) -> Bool {
  after.calls.all_changes(before.calls, (number, _, new_call) => {
    new_call is not none or not after.notes.has(number)
  })
}

pub fn uses_only_listed_entries(before: State, after: State) -> Bool {
  after.calls.all_changes(before.calls, (_, _, new_call) => {
    call = new_call else return true
    after.entries.get(call.complaint_id)?.list == :complaints
      and call.setup.all((trait_id, value_id) => {
        after.entries.get(trait_id)?.list == :traits
          and after.entries.get(value_id)?.list == :values_of(trait_id)
      })
  })
}

pub fn gives_notes_to_authors(before: State, after: State) -> Bool {
  after.notes.all_changes(before.notes, (number, _, new_note) => {
    note = new_note else return true
    after.calls.get(number)?.agent_id == note.owner
  })
}

pub fn numbers_calls_up_to_last(before: State, after: State) -> Bool {
  after.calls.all_changes(before.calls, (number, _, _) => number <= after.last_number())
}

pub fn leaves_issues_alone(before: State, after: State) -> Bool {
  after.issues.all_changes(before.issues, (_, _, _) => false)
}

pub fn leaves_calls_alone(before: State, after: State) -> Bool {
  after.calls.all_changes(before.calls, (_, _, _) => false)
    and after.notes.all_changes(before.notes, (_, _, _) => false)
}

pub fn keeps_findings_of_issues(before: State, after: State) -> Bool {
  after.issues.all_changes(before.issues, (_, old_issue, new_issue) => {
    earlier = old_issue else return true
    later = new_issue else return true
    later.complaint_id == earlier.complaint_id and later.conditions == earlier.conditions
  })
}

pub fn records_only_new_findings(before: State, after: State) -> Bool {
  after.issues.all_changes(before.issues, (id, old_issue, new_issue) => {
    if old_issue is not none { return true }
    issue = new_issue else return true
    after.issues.all().to_list().all(((other_id, other)) => {
      other_id == id
        or other.complaint_id != issue.complaint_id
        or other.conditions != issue.conditions
    })
  })
}

pub fn gives_issues_own_names(before: State, after: State) -> Bool {
  after.issues.all_changes(before.issues, (id, old_issue, new_issue) => {
    issue = new_issue else return true
    old_issue?.name == issue.name or after.issues.all().to_list().all(((other_id, other)) => {
      other_id == id or naming.key(other.name) != naming.key(issue.name)
    })
  })
}

pub fn records_only_listed_entries(before: State, after: State) -> Bool {
  after.issues.all_changes(before.issues, (_, _, new_issue) => {
    issue = new_issue else return true
    after.lists_all(issue.complaint_id, issue.conditions)
  })
}
