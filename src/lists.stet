// The lists of complaints, of traits, and of each trait's values.
import calls { Edit, Seen }
import unicode
import server/backend { Staff, User }
import ../share/catalog { Catalog, Choice, EntryName, Trait }
import ./access
import ./naming
import ./state { Entry, State }

pub type ListId = state.ListId

export query all(_user: User, db: State) -> Catalog { catalog_of(db) }

pub fn name_of(db: State, id: Int) -> Text {
  db.entries.get(id)?.name else panic("no entry is ever erased")
}

pub fn catalog_of(db: State) -> Catalog {
  Catalog {
    complaints: choices(db, :complaints),
    traits: choices(db, :traits).map(it => with_values(db, it)),
  }
}

// The traits that are compared, in the order that they were added.
pub fn active_traits(db: State) -> List<Trait> {
  claim identical(result.map(it => it.id), active_trait_ids(db))
  claim every j in 0..result.size {
    every i in 0..j { result[i].id < result[j].id }
  }

  traits = choices(db, :traits).filter(it => not it.is_retired).map(it => with_values(db, it))
  proof same_members_sorted(traits.map(it => it.id), active_trait_ids(db), (a, b) => a < b)
  traits
}

pub spec fn active_trait_ids(db: State) -> [Int] {
  db.entries.entries()
    .filter(((_, entry)) => entry.list is :traits and not entry.is_retired)
    .map(((id, _)) => id)
}

fn with_values(db: State, choice: Choice) -> Trait {
  claim result.id == choice.id

  Trait {
    id: choice.id,
    name: choice.name,
    is_retired: choice.is_retired,
    values: choices(db, :values_of(choice.id)),
  }
}

// Returns the list's entries, in the order that they were added.
pub fn choices(db: State, list: ListId) -> List<Choice> {
  claim every choice in result { is_on(db, list, choice) }
  claim every id: Int {
    if db.entries.row(id)?.list == list {
      any choice in result { choice.id == id }
    }
  }

  claim every j in 0..result.size {
    every i in 0..j { result[i].id < result[j].id }
  }

  db.entries
    .all_with_key(it => it.list, list.index_key())
    .to_list()
    .map(((id, entry)) => shown(id, entry))
}

pub spec fn is_on(db: State, list: ListId, choice: Choice) -> Bool {
  db.entries.row(choice.id) == Entry { list, name: choice.name, is_retired: choice.is_retired }
}

fn shown(id: Int, entry: Entry) -> Choice {
  Choice { id, name: entry.name, is_retired: entry.is_retired }
}

export mutation add(_lead: Staff, edit db: State, list: ListId, name: EntryName) -> Int {
  if list is :values_of(trait_id) and db.entries.get(trait_id)?.list != :traits {
    fail calls.not_found("That trait isn't listed.")
  }

  add_entry(edit db, list, name)
}

pub fn add_entry(edit db: State, list: ListId, name: Str) -> Int {
  id = db.entries.size() + 1  // No entry is ever erased, so this is free.
  db.entries.insert(id, Entry { list, name: free_name(db, list, id, name) })
  id
}

export mutation rename(lead: Staff, edit db: State, id: Int, name: Edit<EntryName>) -> EntryName {
  var entry = access.entry_to_change(db, lead, id)
  entry.name = free_name(db, entry.list, id, name.over(entry.name))
  db.entries.put(id, entry)
  entry.name
}

export mutation set_retired(lead: Staff, edit db: State, seen: Seen<Choice>, is_retired: Bool) {
  claim identical(db.calls, old db.calls)
  claim db.entries.differs_only_at(old db.entries, seen.value.id)
  claim if succeeds {
    old db.entries.row(seen.value.id) is some(earlier)
      and db.entries.row(seen.value.id) == Entry { ..earlier, is_retired }
  }

  id = seen.value.id
  entry = access.entry_to_change(db, lead, id)
  seen.check_unchanged(shown(id, entry))
  db.entries.put(id, Entry { ..entry, is_retired })
}

// Returns the name as it's to be saved, unless the entry `id` can't have it.
fn free_name(db: State, list: ListId, id: Int, typed: Str) -> EntryName {
  claim if succeeds and list is :values_of(_) { naming.key(result) != "unknown" }

  name = trimmed_name(typed)
  naming.check(name, db.entries.get(id)?.name)
  key = naming.key(name)

  // Such a value would be compared like any other, and so bring back the calls that are left out.
  if list is :values_of(_) and key == "unknown" {
    fail calls.invalid("Every trait can already be left unknown.")
  }

  if choices(db, list).first_where(it => it.id != id and naming.key(it.name) == key)
      is some(other) {
    if other.is_retired {
      fail calls.invalid("“{other.name}” is retired. You can restore it.")
    }

    fail calls.invalid("“{other.name}” is already on this list.")
  }

  name
}

// Refuses a name that would be drawn as nothing.
pub fn trimmed_name(typed: Str) -> EntryName {
  name = EntryName.of(Text(unicode.trim(typed))) else fail calls.invalid("Enter a name.")
  if naming.key(name).is_empty() { fail calls.invalid("Enter a name.") }
  name
}
