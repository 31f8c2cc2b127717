// Each issue's own figures, which show whether a fix has worked.
import server/backend { Now, User }
import ../share/contrast { Contrast, Tally }
import ./access
import ./issues { KnownIssue }
import ./setting_aside
import ./state { Call, Issue, State }

const week_count = 8

// These are over all calls, whatever other issues set aside. While the issue is open, `before` has
// them all. `weeks` counts the calls that fit it, and has the oldest week first.
pub data Figures { set_aside: Int, before: Contrast, since: Contrast, weeks: List<Int> }

pub data Tracked { issue: KnownIssue, is_paused: Bool, figures: Figures }

// Lists the open issues and then the fixed ones, each newest first.
export query overview(user: User, db: State, now: Now) -> List<Tracked> {
  recorded = access.issues(db, user)
  figures = count_calls(db, user, recorded, now)
  var found = List<Tracked>()
  for at, (id, issue) in recorded {
    is_paused = setting_aside.is_paused(db, issue)
    found.push(Tracked {
      issue: issues.shown(id, issue),
      is_paused,
      figures: if is_paused { Figures { ..figures[at], set_aside: 0 } } else { figures[at] },
    })
  }

  found.reverse()
  found.sort_by(it => it.issue.fixed_at is not none)
  found
}

// This holds one call at a time, so that a lead can reach the issues on a desk of any size.
fn count_calls(db: State, user: User, recorded: [(Text, Issue)], now: Moment) -> List<Figures> {
  empty = Contrast { inside: Tally {}, outside: Tally {} }
  var figures = List.filled(recorded.size, Figures {
    set_aside: 0,
    before: empty,
    since: empty,
    weeks: List.filled(week_count, 0),
  })

  for number in access.call_numbers(db, user) {
    call = access.call(db, user, number)
    for at, (_, issue) in recorded { figures[at].add(issue, number, call, now) }
  }

  figures
}

fn Figures.add(edit self, issue: Issue, number: Int, call: Call, now: Moment) {
  if setting_aside.sets_aside(issue, number, call) { @set_aside += 1 }
  if not issue.conditions.all(it => call.setup.has(it.trait_id)) { return }

  is_inside = issue.conditions.all(it => call.setup.get(it.trait_id) == it.value_id)
  is_hit = call.complaint_id == issue.complaint_id
  edit contrast = if setting_aside.is_since_fix(issue, number) { @since } else { @before }
  if is_inside { contrast.inside.add(is_hit) } else { contrast.outside.add(is_hit) }
  if is_inside and is_hit and week_of(call.logged_at, now) is some(week) { @weeks[week] += 1 }
}

// The last week is the period "Last 7 days". So a call on an edge is in the later week, and one
// from before the clock was set back isn't lost.
fn week_of(at: Moment, now: Moment) -> Int? {
  for age in 1..=week_count {
    if now - at <= 168h * age { return week_count - age }
  }

  none
}
