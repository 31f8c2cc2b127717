// Who may see and do what. Queries and mutations get their rows from these functions, and don't
// test the user themselves.
import calls
import server/backend { Staff }
import ./state { Entry, State }

// Only a lead is given a `Staff`, so nobody else can get an entry to change.
pub fn entry_to_change(db: State, _lead: Staff, id: Int) -> Entry {
  db.entries.get(id) else fail calls.not_found("That isn't on any list.")
}
