// What the server saves, and the rules that it follows. Rows are held in memory, and each change is
// synced to a log on disk before the reply is sent.
import unicode
import server/members
import server/saved_state
import server/store
import ../share/catalog { EntryName }
import ./roles { Role }

// A form shows the message that follows each `where`.
pub type UserName = Text
  where not it.is_blank() and it.char_count() <= 100, "Enter a name of up to 100 characters."

pub type ListId = complaints | traits | values_of(trait_id: Int)

pub fn ListId.index_key(self) -> Text {
  match self {
    :complaints => "complaints"
    :traits => "traits"
    :values_of(trait_id) => "values of {trait_id}"
  }
}

// A complaint, a trait, or one of a trait's values. Calls refer to it by its id, so it can be
// renamed or retired without touching them.
pub data Entry { list: ListId, name: EntryName, is_retired: Bool = false }

pub data EntryIndexes { list: store.Index<Text>, name: store.Index<(Text, Text)> }

pub EntryIndexes is store.Indexes<Int, Entry> {
  fn add_keys(edit self, _id: Int, entry: Entry) {
    @list.add(entry.list.index_key())
    @name.add_unique((entry.list.index_key(), unicode.name_key(entry.name)))
  }
}

pub type State {
  // By user id. Show these to others, and not email addresses.
  pub names: store.Table<Text, UserName> = store.Table(),
  pub entries: store.Table<Int, Entry, store.InMemory, EntryIndexes> = store.Table(),
}

pub State is store.Tables

pub const database = saved_state.Database<State>.new()

// Users sign in with an email address that they've shown is theirs. Their session is in a cookie.
pub const store_options: saved_state.Options = saved_state.Options {
  members: members.Options {
    token_transport: :cookie,
    names: :confirmed_emails,
    top_role: Role.lead.rank(),  // A lead who leaves can then be disabled by another.
  },
}

pub State is saved_state.Stored {
  keeps_members = true
  keeps_jobs = true
  staff_role = Role.lead.rank()  // The lowest rank for an export that takes `Staff`.

  // This runs after every change, whichever mutation, job or sign-up made it. If a rule is broken,
  // nothing is saved. state.tests breaks each one on purpose.
  fn rules(before: State, after: State, edit tx: saved_state.Tx) {
    // A new table won't compile until it's listed here. Give it a rule, or write `name: _`.
    State { names, entries } = after
    is_lead = roles.is_lead(tx.role)

    only_own_name = names.all_changes(before.names, (member_id, _, _) => member_id == tx.user_id)
    tx.guard_rule("only a lead can set someone else's name", only_own_name or is_lead)

    are_lists_unchanged = entries.all_changes(before.entries, (_, _, _) => false)
    kept_lists = tx.keeps_rule(
      "only a lead can add, rename or retire an entry",
      is_lead or are_lists_unchanged,
    )
    proved require kept_lists

    stays_listed = entries.all_changes(before.entries, (_, old_entry, new_entry) => {
      old_entry is none or new_entry?.list == old_entry?.list
    })

    kept_entries = tx.keeps_rule("an entry is never erased, or moved to another list", stays_listed)
    proved require kept_entries
  }
}
