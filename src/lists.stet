// The lists of complaints, of traits, and of each trait's values.
import server/backend { User }
import ../share/catalog { Catalog, Choice, Trait }
import ./state { ListId, State }

export query all(_user: User, db: State) -> Catalog { catalog_of(db) }

pub fn catalog_of(db: State) -> Catalog {
  traits = choices(db, :traits).map(it => Trait {
    id: it.id,
    name: it.name,
    is_retired: it.is_retired,
    values: choices(db, :values_of(it.id)),
  })

  Catalog { complaints: choices(db, :complaints), traits }
}

fn choices(db: State, list: ListId) -> List<Choice> {
  db.entries.all_with_key(it => it.list, list.index_key()).map(row => {
    entry = row.value()
    Choice { id: row.key(), name: entry.name, is_retired: entry.is_retired }
  })
}
