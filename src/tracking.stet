// Each issue's own figures, which show whether a fix has worked.
import server/backend { Now, User }
import ../share/contrast { Contrast, Tally }
import ./access
import ./issues { KnownIssue }
import ./setting_aside
import ./state { Call, Issue, State }

const week_count = 8

// These are over all calls, whatever other issues set aside. While the issue is open, `before` has
// them all. `weeks` counts the calls that fit it, and has the oldest week first.
pub data Figures { set_aside: Int, before: Contrast, since: Contrast, weeks: List<Int> }

pub data Tracked { issue: KnownIssue, is_paused: Bool, figures: Figures }

// Lists the open issues and then the fixed ones, each newest first.
export query overview(user: User, db: State, now: Now) -> List<Tracked> {
  claim succeeds and result.size == db.issues.entries().size
  claim succeeds and every (id, issue) in db.issues.entries() {
    any tracked in result { tracks(tracked, db, id, issue, now) }
  }

  recorded = access.issues(db, user)
  figures = count_calls(db, user, recorded, now)
  var found = List<Tracked>()
  for at, (id, issue) in recorded {
    invariant found.size == at
    invariant every i in 0..at { tracks(found[i], db, recorded[i].0, recorded[i].1, now) }

    is_paused = setting_aside.is_paused(db, issue)
    found.push(Tracked {
      issue: issues.shown(id, issue),
      is_paused,
      figures: if is_paused { Figures { ..figures[at], set_aside: 0 } } else { figures[at] },
    })
  }

  found.reverse()
  found.sort_by(it => it.issue.fixed_at is not none)
  found
}

// This holds one call at a time, so that a lead can reach the issues on a desk of any size.
fn count_calls(db: State, user: User, recorded: [(Text, Issue)], now: Moment) -> List<Figures> {
  claim succeeds and result.size == recorded.size
  claim succeeds
    and every i in 0..recorded.size { counts(result[i], recorded[i].1, db.calls.entries(), now) }

  empty = Contrast { inside: Tally {}, outside: Tally {} }
  var figures = List.filled(recorded.size, Figures {
    set_aside: 0,
    before: empty,
    since: empty,
    weeks: List.filled(week_count, 0),
  })

  spec rows = db.calls.entries()
  for done, number in access.call_numbers(db, user) {
    invariant figures.size == recorded.size
    invariant every i in 0..recorded.size { counts(figures[i], recorded[i].1, rows[..done], now) }

    call = access.call(db, user, number)
    for at, (_, issue) in recorded {
      invariant figures.size == recorded.size
      invariant every i in 0..at { counts(figures[i], recorded[i].1, rows[..done + 1], now) }
      invariant every i in at..recorded.size {
        counts(figures[i], recorded[i].1, rows[..done], now)
      }

      figures[at].add(issue, number, call, now)
    }
  }

  figures
}

fn Figures.add(edit self, issue: Issue, number: Int, call: Call, now: Moment) {
  proved require @weeks.size == week_count
  claim is_added(old self, self, issue, number, call, now)

  if setting_aside.sets_aside(issue, number, call) { @set_aside += 1 }
  if not issue.conditions.all(it => call.setup.has(it.trait_id)) { return }

  is_inside = issue.conditions.all(it => call.setup.get(it.trait_id) == it.value_id)
  is_hit = call.complaint_id == issue.complaint_id
  edit contrast = if setting_aside.is_since_fix(issue, number) { @since } else { @before }
  if is_inside { contrast.inside.add(is_hit) } else { contrast.outside.add(is_hit) }
  if is_inside and is_hit and week_of(call.logged_at, now) is some(week) { @weeks[week] += 1 }
}

// The last week is the period "Last 7 days". So a call on an edge is in the later week, and one
// from before the clock was set back isn't lost.
fn week_of(at: Moment, now: Moment) -> Int? {
  claim every week in 0..8 { (result == week) == is_in_week(at, week, now) }

  for age in 1..=week_count {
    if now - at <= 168h * age { return week_count - age }
  }

  none
}

// ## What the figures have to be. None of this runs.

spec fn tracks(tracked: Tracked, db: State, id: Text, issue: Issue, now: Moment) -> Bool {
  rows = db.calls.entries()
  tracked.issue == issues.shown(id, issue)
    and tracked.is_paused == setting_aside.has_retired_trait(db, issue)
    and tracked.figures.set_aside
      == rows.count(((number, call)) => setting_aside.is_set_aside_by(db, issue, number, call))
    and draws(tracked.figures, issue, rows, now)
}

spec fn counts(figures: Figures, issue: Issue, rows: [(Int, Call)], now: Moment) -> Bool {
  figures.set_aside == rows.count(((number, call)) => setting_aside.covers(issue, number, call))
    and draws(figures, issue, rows, now)
}

spec fn draws(figures: Figures, issue: Issue, rows: [(Int, Call)], now: Moment) -> Bool {
  compares(figures.before, issue, rows, false)
    and compares(figures.since, issue, rows, true)
    and figures.weeks.size == 8
    and every week in 0..8 {
      figures.weeks[week] == rows.count(
        ((_, call)) => call.complaint_id == issue.complaint_id
          and has_values(call, issue)
          and is_in_week(call.logged_at, week, now)
      )
    }
}

spec fn compares(contrast: Contrast, issue: Issue, rows: [(Int, Call)], is_since: Bool) -> Bool {
  tallies(contrast.inside, issue, rows, is_since, true)
    and tallies(contrast.outside, issue, rows, is_since, false)
}

spec fn tallies(
  tally: Tally,
  issue: Issue,
  rows: [(Int, Call)],
  is_since: Bool,
  is_inside: Bool,
) -> Bool {
  tally.calls
      == rows.count(((number, call)) => is_on_side(issue, number, call, is_since, is_inside))
    and tally.hits == rows.count(
      ((number, call)) => is_on_side(issue, number, call, is_since, is_inside)
        and call.complaint_id == issue.complaint_id
    )
}

// A call with an unknown trait is on neither side.
spec fn is_on_side(issue: Issue, number: Int, call: Call, is_since: Bool, is_inside: Bool) -> Bool {
  (every condition in issue.conditions { call.setup.has(condition.trait_id) })
    and has_values(call, issue) == is_inside
    and (issue.fix is some(fix) and fix.last_call < number) == is_since
}

spec fn has_values(call: Call, issue: Issue) -> Bool {
  every condition in issue.conditions { call.setup.get(condition.trait_id) == condition.value_id }
}

// Week 0 is the oldest.
spec fn is_in_week(at: Moment, week: Int, now: Moment) -> Bool {
  (age, length) = (now.micros() - at.micros(), 7 * 24 * 3600 * 1_000_000)
  age <= (8 - week) * length and (week == 7 or age > (7 - week) * length)
}

spec fn is_added(
  was: Figures,
  figures: Figures,
  issue: Issue,
  number: Int,
  call: Call,
  now: Moment,
) -> Bool {
  is_hit = call.complaint_id == issue.complaint_id
  figures.set_aside == was.set_aside + one_if(setting_aside.covers(issue, number, call))
    and is_tallied(
      was.before.inside,
      figures.before.inside,
      is_on_side(issue, number, call, false, true),
      is_hit,
    )
    and is_tallied(
      was.before.outside,
      figures.before.outside,
      is_on_side(issue, number, call, false, false),
      is_hit,
    )
    and is_tallied(
      was.since.inside,
      figures.since.inside,
      is_on_side(issue, number, call, true, true),
      is_hit,
    )
    and is_tallied(
      was.since.outside,
      figures.since.outside,
      is_on_side(issue, number, call, true, false),
      is_hit,
    )
    and figures.weeks.size == 8
    and every week in 0..8 {
      figures.weeks[week]
        == was.weeks[week]
          + one_if(is_hit and has_values(call, issue) and is_in_week(call.logged_at, week, now))
    }
}

spec fn one_if(holds: Bool) -> Int {
  if holds { 1 } else { 0 }
}

spec fn is_tallied(was: Tally, tally: Tally, is_counted: Bool, is_hit: Bool) -> Bool {
  tally.calls == was.calls + one_if(is_counted)
    and tally.hits == was.hits + one_if(is_counted and is_hit)
}
