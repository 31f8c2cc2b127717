// What the server saves. Rows are held in memory, and each change is synced to a log on disk before
// the reply is sent.
import unicode
import server/members
import server/private_rows { Private }
import server/saved_state
import server/store
import ../share/catalog { EntryName }
import ../share/contrast { Condition }
import ./naming
import ./roles { Role }
import ./rules

// A form shows the message that follows each `where`.
pub type UserName = Text
  where not it.is_blank() and it.char_count() <= 100, "Enter a name of up to 100 characters."

pub type ListId = complaints | traits | values_of(trait_id: Int)

pub fn ListId.index_key(self) -> Text {
  match self {
    :complaints => "complaints"
    :traits => "traits"
    :values_of(trait_id) => "values of {trait_id}"
  }
}

// A complaint, a trait, or one of a trait's values. Calls refer to it by its id, so it can be
// renamed or retired without touching them.
pub data Entry { list: ListId, name: EntryName, is_retired: Bool = false }

// `name` only allows for capitals. Saved names may differ in just their spacing, so it can't use
// naming.key.
pub data EntryIndexes { list: store.Index<Text>, name: store.Index<(Text, Text)> }

pub EntryIndexes is store.Indexes<Int, Entry> {
  fn add_keys(edit self, _id: Int, entry: Entry) {
    @list.add(entry.list.index_key())
    @name.add_unique((entry.list.index_key(), unicode.name_key(entry.name)))
  }
}

// The id of each trait that's known, and the id of its value.
pub type Setup = Map<Int, Int>

// A sample call has no agent.
pub data Call { agent_id: Text?, logged_at: Moment, complaint_id: Int, setup: Setup }

// `sample` has the sample calls, all under the key 0.
pub data CallIndexes { agent: store.Index<Text>, sample: store.Index<Int> }

pub CallIndexes is store.Indexes<Int, Call> {
  fn add_keys(edit self, _number: Int, call: Call) {
    if call.agent_id is some(id) { @agent.add(id) } else { @sample.add(0) }
  }
}

pub type NoteText = Text where it.char_count() <= 1_000, "Keep the note to 1,000 characters."

pub type Advice = Text where it.char_count() <= 1_000, "Keep the advice to 1,000 characters."

// One value, or a pair in the order of its traits, so that a finding can only be written one way.
pub type Conditions = List<Condition>
  where it.size == 1 or (it.size == 2 and it[0].trait_id < it[1].trait_id)

// When an issue was marked fixed. `last_call` is the newest call's number then. Unlike the time, it
// tells the calls before from those since even if the clock is set back.
pub data Fix { at: Moment, last_call: Int }

// A finding that a lead has recorded. It's open while it has no `fix`.
pub data Issue {
  complaint_id: Int,
  conditions: Conditions,
  name: EntryName,
  advice: Advice,
  fix: Fix? = none,
}

pub type State {
  // By user id. Show these to others, and not email addresses.
  pub names: store.Table<Text, UserName> = store.Table(),
  pub entries: store.Table<Int, Entry, store.InMemory, EntryIndexes> = store.Table(),
  pub calls: store.Table<Int, Call, store.InMemory, CallIndexes> = store.Table(),  // by number
  pub notes: store.Table<Int, Private<NoteText>> = store.Table(),  // by their call's number
  pub issues: store.Table<Text, Issue> = store.Table(),  // by id, and so oldest first
  // The last lead to send each unaccepted invitation, by the invited person's id. One that an
  // earlier release sent has no row.
  pub inviters: store.Table<Text, Text> = store.Table(),
  last_call_number: Int = 0,
}

pub State is store.Tables

// The number of the newest call, even if that has been deleted.
pub fn State.last_number(self) -> Int { @last_call_number }

// People quote a call's number, so a deleted one's is never used again.
pub fn State.add_call(edit self, call: Call) -> Int {
  @last_call_number += 1
  @calls.insert(@last_call_number, call)
  @last_call_number
}

// Whether the entry is on that list, and hasn't been retired.
pub fn State.offers(self, list: ListId, id: Int) -> Bool {
  @entries.get(id) is some(entry) and entry.list == list and not entry.is_retired
}

pub fn State.offers_value(self, trait_id: Int, value_id: Int) -> Bool {
  @offers(:traits, trait_id) and @offers(:values_of(trait_id), value_id)
}

// Whether the complaint and the values are on their lists, even if they've been retired.
pub fn State.lists_all(self, complaint_id: Int, conditions: [Condition]) -> Bool {
  @entries.get(complaint_id)?.list == :complaints and conditions.all(it => {
    @entries.get(it.trait_id)?.list == :traits
      and @entries.get(it.value_id)?.list == :values_of(it.trait_id)
  })
}

// What a sample call shows in place of an agent's name.
pub const sample_author = "Sample"

// Whether the name would tell this person's calls from everyone else's, and from the sample.
pub fn State.is_own_name(self, user_id: Str, name: Str) -> Bool {
  key = naming.key(name)
  not key.is_empty()
    and key != naming.key(sample_author)
    and @names.all().to_list().all(((id, theirs)) => id == user_id or naming.key(theirs) != key)
}

pub const database = saved_state.Database<State>.new()

// Users sign in with an email address that they've shown is theirs. Their session is in a cookie.
pub const store_options: saved_state.Options = saved_state.Options {
  members: members.Options {
    token_transport: :cookie,
    names: :confirmed_emails,
    top_role: Role.lead.rank(),  // A lead who leaves can then be disabled by another.
  },
}

pub State is saved_state.Stored {
  keeps_members = true
  keeps_jobs = true
  staff_role = Role.lead.rank()  // The lowest rank for an export that takes `Staff`.

  // This runs after every change, whichever mutation, job or sign-up made it. If a rule is broken,
  // nothing is saved. A rule with a `proved require` is also proved of every mutation.
  fn rules(before: State, after: State, edit tx: saved_state.Tx) {
    // A new table won't compile until it's listed here.
    State {
      names: _,
      entries: _,
      calls: _,
      notes: _,
      issues: _,
      inviters: _,
      last_call_number: _,
    } = after

    (user_id, is_lead) = (copy tx.user_id, roles.is_lead(tx.role))

    kept_lists = tx.keeps_rule(
      "only a lead can add, rename or retire an entry",
      is_lead or rules.leaves_lists_alone(before, after),
    )
    proved require kept_lists

    kept_entries = tx.keeps_rule(
      "an entry is never erased, or moved to another list",
      rules.keeps_entries_listed(before, after),
    )
    proved require kept_entries

    kept_unknown =
      tx.keeps_rule("no value is called Unknown", rules.names_no_value_unknown(before, after))
    proved require kept_unknown

    kept_calls = tx.keeps_rule(
      "people log, edit and delete only their own calls, and a lead the samples",
      rules.changes_only_own_calls(before, after, user_id, is_lead),
    )
    proved require kept_calls

    kept_times = tx.keeps_rule(
      "a call keeps its author and its time",
      rules.keeps_authors_and_times(before, after),
    )
    proved require kept_times

    kept_dates = tx.keeps_rule(
      "a call is dated when it's logged, and a sample call no later",
      rules.dates_new_calls(before, after, tx.now),
    )
    proved require kept_dates

    kept_numbers =
      tx.keeps_rule("a call's number is never used again", rules.gives_fresh_numbers(before, after))
    proved require kept_numbers

    kept_notes = tx.keeps_rule(
      "only a call's author can change its note",
      rules.changes_only_own_notes(before, after, user_id),
    )
    proved require kept_notes

    kept_together = tx.keeps_rule(
      "a note is deleted with its call",
      rules.deletes_notes_with_calls(before, after),
    )
    proved require kept_together

    kept_choices = tx.keeps_rule(
      "what's newly put on a call is on its list, and isn't retired",
      rules.uses_only_offered_entries(before, after),
    )
    proved require kept_choices

    kept_names = tx.keeps_rule(
      "only a lead can set someone else's name",
      is_lead or rules.changes_only_own_name(before, after, user_id),
    )
    proved require kept_names

    kept_apart = tx.keeps_rule(
      "nobody is given a name that's someone else's",
      rules.gives_only_own_names(before, after),
    )
    proved require kept_apart

    kept_issues = tx.keeps_rule(
      "only a lead can record, change or delete an issue",
      is_lead or rules.leaves_issues_alone(before, after),
    )
    proved require kept_issues

    kept_separate = tx.keeps_rule(
      "no change touches both an issue and a call",
      rules.leaves_issues_alone(before, after) or rules.leaves_calls_alone(before, after),
    )
    proved require kept_separate

    kept_findings = tx.keeps_rule(
      "an issue keeps its complaint and its values",
      rules.keeps_findings_of_issues(before, after),
    )
    proved require kept_findings

    kept_single =
      tx.keeps_rule("no finding is recorded twice", rules.records_only_new_findings(before, after))
    proved require kept_single

    kept_distinct = tx.keeps_rule(
      "no issue is given a name that's another's",
      rules.gives_issues_own_names(before, after),
    )
    proved require kept_distinct

    kept_flawless = tx.keeps_rule(
      "no new name has a control character, a change of direction or a blank symbol",
      rules.gives_only_flawless_names(before, after),
    )
    proved require kept_flawless

    // The prover knows nothing of the accounts, so this is only checked.
    tx.guard_rule(
      "an invitation waits only while its sender is a lead",
      rules.has_only_invitations_of_leads(after, id => tx.members.get(id)),
    )
  }

  // A start also checks these of rows that another build saved, as in a backup.
  fn invariants(before: State, after: State, edit checks: saved_state.Checks) {
    checks.guard_rule(
      "what's on a call is on its list",
      rules.uses_only_listed_entries(before, after),
    )
    checks.guard_rule(
      "a note belongs to its call's author",
      rules.gives_notes_to_authors(before, after),
    )
    checks.guard_rule(
      "no call is numbered past the last",
      rules.numbers_calls_up_to_last(before, after),
    )
    checks.guard_rule(
      "an issue's complaint and values are on their lists",
      rules.records_only_listed_entries(before, after),
    )
  }
}
