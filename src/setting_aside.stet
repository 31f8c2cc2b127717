// Which calls the known issues keep out of the figures.
import server/backend { User }
import ../share/period { Period }
import ./access
import ./state { Call, Issue, Setup, State }

// How many of a period's calls are set aside. `hits` of them are about the chosen complaint, and
// `hits_left` of its calls aren't set aside. With `is_included`, the figures count them anyway.
pub data SetAside { calls: Int, hits: Int, hits_left: Int, is_included: Bool }

// Returns the period's calls that the figures are to count, each with its number.
pub fn counted_calls(
  db: State,
  user: User,
  period: Period,
  now: Moment,
  complaint_id: Int,
  include_issues: Bool,
) -> (List<(Int, Call)>, SetAside) {
  claim identical(result.0, counted_in(db, period, now, include_issues))
  claim tells_of(result.1, db, access.logged_in(db, period, now), complaint_id, include_issues)

  issues = in_force(db, user)
  logged = access.calls_in(db, user, period, now)
  prove every (number, call) in logged {
    any_sets_aside(issues, number, call) == is_set_aside(db, number, call)
  }

  calls = logged.count(((number, call)) => any_sets_aside(issues, number, call))
  hits = logged.count(
    ((number, call)) => call.complaint_id == complaint_id and any_sets_aside(issues, number, call)
  )
  all_hits = logged.count(((_, call)) => call.complaint_id == complaint_id)
  set_aside = SetAside { calls, hits, hits_left: all_hits - hits, is_included: include_issues }
  (if include_issues { logged } else { without_set_aside(logged, issues) }, set_aside)
}

// This works in place, so that the issues don't add to what a request holds.
pub fn without_set_aside(take logged: List<(Int, Call)>, issues: [Issue]) -> List<(Int, Call)> {
  logged.retain(((number, call)) => not any_sets_aside(issues, number, call))
  logged
}

// The issues that aren't paused, whether they're open or fixed.
pub fn in_force(db: State, user: User) -> List<Issue> {
  claim every number: Int {
    every call: Call {
      any_sets_aside(result, number, call) == is_set_aside(db, number, call)
    }
  }

  access.issues(db, user).map(((_, issue)) => copy issue).filter(it => not is_paused(db, it))
}

pub fn is_paused(db: State, issue: Issue) -> Bool {
  claim result == has_retired_trait(db, issue)

  issue.conditions.any(it => db.entries.get(it.trait_id)?.is_retired == true)
}

fn any_sets_aside(issues: [Issue], number: Int, call: Call) -> Bool {
  issues.any(it => sets_aside(it, number, call))
}

// An unknown trait leaves a call in doubt, and the fault would leak back through such calls.
pub fn sets_aside(issue: Issue, number: Int, call: Call) -> Bool {
  claim result == covers(issue, number, call)

  not is_since_fix(issue, number)
    and issue.conditions.all(it => (call.setup.get(it.trait_id) else it.value_id) == it.value_id)
}

pub fn is_since_fix(issue: Issue, number: Int) -> Bool {
  issue.fix is some(fix) and number > fix.last_call
}

// ## The rules, as NOTES.md words them. None of this runs.

spec fn is_clear_of(call: Call, issue: Issue) -> Bool {
  any condition in issue.conditions {
    call.setup.get(condition.trait_id) is some(known) and known != condition.value_id
  }
}

pub spec fn has_retired_trait(db: State, issue: Issue) -> Bool {
  any condition in issue.conditions {
    db.entries.row(condition.trait_id) is some(entry) and entry.is_retired
  }
}

// Whether the issue sets the call aside while it isn't paused.
pub spec fn covers(issue: Issue, number: Int, call: Call) -> Bool {
  not is_clear_of(call, issue) and if issue.fix is some(fix) { number <= fix.last_call }
}

pub spec fn is_set_aside_by(db: State, issue: Issue, number: Int, call: Call) -> Bool {
  not has_retired_trait(db, issue) and covers(issue, number, call)
}

pub spec fn is_set_aside(db: State, number: Int, call: Call) -> Bool {
  any (_, issue) in db.issues.entries() { is_set_aside_by(db, issue, number, call) }
}

pub spec fn counted_in(
  db: State,
  period: Period,
  now: Moment,
  include_issues: Bool,
) -> [(Int, Call)] {
  logged = access.logged_in(db, period, now)
  if include_issues { return logged }
  logged.filter(((number, call)) => not is_set_aside(db, number, call))
}

pub spec fn tells_of(
  found: SetAside,
  db: State,
  logged: [(Int, Call)],
  complaint_id: Int,
  include_issues: Bool,
) -> Bool {
  found.is_included == include_issues
    and found.calls == logged.count(((number, call)) => is_set_aside(db, number, call))
    and found.hits == logged.count(
      ((number, call)) => call.complaint_id == complaint_id and is_set_aside(db, number, call)
    )
    and found.hits + found.hits_left
      == logged.count(((_, call)) => call.complaint_id == complaint_id)
}

// ## What must never happen

// A known fault never leaks back. However little the agent learned about a home that has an open
// issue's values, and whatever it called about, its call doesn't count.
pub proof fn a_faulty_home_never_counts(
  db: State,
  user: User,
  id: Text,
  issue: Issue,
  home: Setup,
  period: Period,
  now: Moment,
  complaint_id: Int,
) {
  require db.issues.entries().has((id, issue))
    and issue.fix is none
    and not has_retired_trait(db, issue)
    and every condition in issue.conditions { home.get(condition.trait_id) == condition.value_id }
  claim every (_, call) in counted_calls(db, user, period, now, complaint_id, false).0 {
    any trait_id, value_id in call.setup { home.get(trait_id) != value_id }
  }

  prove every (number, call) in counted_in(db, period, now, false) {
    not is_set_aside_by(db, issue, number, call)
  }
}

// A fix that didn't work is never hidden. Once every issue is marked fixed, each later call counts.
pub proof fn a_call_since_the_fixes_counts(
  db: State,
  user: User,
  number: Int,
  now: Moment,
  complaint_id: Int,
) {
  require db.calls.row(number) is not none
  require every (_, issue) in db.issues.entries() {
    issue.fix is some(fix) and fix.last_call < number
  }

  claim any (counted, _) in counted_calls(db, user, :ever, now, complaint_id, false).0 {
    counted == number
  }
}

// A desk that has no issues loses no call.
pub proof fn no_issues_change_nothing(
  db: State,
  user: User,
  period: Period,
  now: Moment,
  complaint_id: Int,
) {
  require db.issues.entries().is_empty()
  claim identical(
    counted_calls(db, user, period, now, complaint_id, false).0,
    access.logged_in(db, period, now),
  )
}
