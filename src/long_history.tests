// A request may hold 256 MB, so what a query needs for each call decides how many a desk can have.
import tasks
import extra/data_table { Query }
import server/backend { Now, fake_user }
import ../share/period { Period }
import ./call_search
import ./crossing
import ./findings
import ./lists
import ./state { Call, State }

const now: Now = Moment.epoch() + 24h * 365
const call_count = 10_000

// Each call has ten traits, and was logged 100 days ago.
fn old_desk() -> State {
  var db = state.empty()
  complaint_id = lists.add_entry(edit db, :complaints, "Restarts")
  setup = Map.of(List.filled_by(10, i => i), i => {
    trait_id = lists.add_entry(edit db, :traits, "Trait {i}")
    (trait_id, lists.add_entry(edit db, :values_of(trait_id), "Value"))
  })

  for _ in 0..call_count {
    _ = db.add_call(Call { agent_id: "ann", logged_at: now - 24h * 100, complaint_id, setup })
  }

  db
}

test "a week's findings need no memory for the calls before it" {
  db = old_desk()
  limits = tasks.Limits { memory: 20 * call_count }
  expect tasks.isolated(
    limits: limits,
    () => findings.report(fake_user("ann"), db, now, none, :week),
  ) succeeds
}
