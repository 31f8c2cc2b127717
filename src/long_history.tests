// A request may hold 256 MB, so what a query needs for each call decides how many a desk can have.
import calls
import tasks
import extra/data_table { Query }
import server/backend { Now, fake_user }
import ../share/contrast { Condition }
import ../share/period { Period }
import ./call_search
import ./call_sheet
import ./crossing
import ./findings
import ./lists
import ./state { Call, Fix, Issue, State }
import ./tracking

const now: Now = Moment.epoch() + 24h * 365
const call_count = 10_000

// Each call has ten traits, and was logged 100 days ago.
fn old_desk() -> State {
  var db = state.empty()
  complaint_id = lists.add_entry(edit db, :complaints, "Restarts")
  setup = Map.of(List.filled_by(10, i => i), i => {
    trait_id = lists.add_entry(edit db, :traits, "Trait {i}")
    (trait_id, lists.add_entry(edit db, :values_of(trait_id), "Value"))
  })

  for _ in 0..call_count {
    _ = db.add_call(Call { agent_id: "ann", logged_at: now - 24h * 100, complaint_id, setup })
  }

  db
}

// Every call fits it.
fn dip() -> Issue {
  Issue { complaint_id: 1, conditions: [Condition(2, 3)], name: "Dip", advice: "" }
}

test "a week's findings need no memory for the calls before it" {
  db = old_desk()
  limits = tasks.Limits { memory: 20 * call_count }
  expect tasks.isolated(
    limits: limits,
    () => findings.report(fake_user("ann"), db, now, none, :week),
  ) succeeds
}

test "an issue's figures need no memory for the calls, however many there are" {
  var db = old_desk()
  db.issues.insert("a", dip())
  limits = tasks.Limits { memory: 20 * call_count }
  expect tasks.isolated(limits: limits, () => tracking.overview(fake_user("ann"), db, now)) succeeds
}

type Question = report | grid | pattern | search | sort_by_agent | sort_by_complaint | sort_by_time

fn ask(question: Question, db: State, period: Period) {
  (user, query) = (fake_user("ann"), Query { filter: "period:{period.name},set_aside:hide" })
  match question {
    :report => _ = findings.report(user, db, now, none, period)
    :grid => _ = crossing.grid(user, db, now, none, none, none, period)
    :pattern => if period is :ever { _ = findings.pattern_of(user, db, now, 1) }
    :search => _ = call_search.list(user, db, now, query.with_search("value"))
    :sort_by_agent => _ = call_search.list(user, db, now, query.with_sort("agent"))
    :sort_by_complaint => _ = call_search.list(user, db, now, query.with_sort("complaint"))
    :sort_by_time => _ = call_search.list(user, db, now, query.with_sort("logged_at"))
  }
}

test "each query holds a call of its period once, and holds no others" {
  var db = old_desk()

  // There's no issue, or one that sets aside a single call, or one that sets aside all of them.
  if each(none, some(1), some(call_count)) is some(last_call) {
    db.issues.insert("a", Issue { ..dip(), fix: Fix { at: now, last_call } })
  }

  for question in Question.all {
    for (period, bytes_per_call) in [(Period.quarter, 20), (Period.ever, 1000)] {
      limits = tasks.Limits { memory: bytes_per_call * call_count }
      expect tasks.isolated(limits: limits, () => ask(question, db, period)) succeeds
    }
  }
}

test "a download has all of 10,000 calls, and one more is refused" {
  var db = old_desk()
  user = fake_user("ann")
  expect call_sheet.download(user, db, now, Query {}).lines().size == 1 + 10_000

  _ = db.add_call(Call { agent_id: "ann", logged_at: now, complaint_id: 1, setup: Map() })
  expect call_sheet.download(user, db, now, Query {}) fails calls.CallError(e)
    and e.kind is :invalid
  expect call_sheet.download(user, db, now, Query { filter: "period:week" }).lines().size == 1 + 1
}
