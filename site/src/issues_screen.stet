// The known issues, each with the figures that show whether it's still happening.
import calls
import icons { Icon }
import locale
import widgets/dialog
import widgets/menus
import ../../share/catalog { Catalog }
import ../../src/account
import ../../src/issues { KnownIssue }
import ../../src/lists
import ../../src/tracking { Figures, Tracked }
import ./bars { Conditions, PairedBars, ScaleNote, scale_for }
import ./issue_dialogs { EditDialog }
import ./layout { Shell }

view IssuesScreen() at "/issues" in Shell {
  live me = await Server.account.me()
  live catalog = await Server.lists.all()
  live overview = await Server.tracking.overview()

  <title>"Known issues"</title>
  <main class="flow">
    <header>
      <hgroup>
        <h1>"Known issues"</h1>
        <p>
          "The findings set aside every call that could be from one of these, so that other faults can show."
        </p>
      </hgroup>
    </header>
    if @overview.is_empty() {
      <p class="empty">"There are no known issues. A lead can record one from a finding's card."</p>
    }
    for tracked in @overview key tracked.issue.id {
      <IssueCard catalog={@catalog} tracked={tracked} may_change={@me.is_lead}/>
    }
  </main>
}

view IssueCard(catalog: Catalog, tracked: Tracked, may_change: Bool) {
  (issue, figures) = (tracked.issue, tracked.figures)

  <article class="card stack issue">
    <div class="row">
      <h2>{issue.description.name}</h2>
      if issue.fixed_at is some(at) {
        <span class="badge success">"Marked fixed on {locale.moment_date(at)}"</span>
      } else {
        <span class="badge primary">"Open"</span>
      }
      if may_change { <IssueMenu issue={issue}/> }
    </div>
    if tracked.is_paused {
      <p class="alert warning">
        "Paused, since one of its traits is retired. It sets nothing aside, and agents aren't shown its advice."
      </p>
    }
    <div class="issue-body">
      <div class="stack">
        <div class="row subject">
          <h3><small>"Complaint "</small>{catalog.name_of(issue.complaint_id)}</h3>
          <Conditions catalog={catalog} conditions={issue.conditions}/>
        </div>
        if not issue.description.advice.is_blank() {
          <p class="advice">{issue.description.advice}</p>
        }
        <IssueBars issue={issue} figures={figures}/>
        <p class="muted set-aside">"Sets aside {figures.set_aside.with_noun("call", "calls")}."</p>
      </div>
      <WeekChart weeks={figures.weeks}/>
    </div>
  </article>
}

view IssueMenu(issue: KnownIssue) {
  live decision = calls.deciding_on(issue)
  var is_editing = false

  action delete() {
    skip if running

    detail = "It will no longer set calls aside, and its advice will be lost. No call is changed."
    if await dialog.confirm(
      "Delete “{issue.description.name}”?",
      detail: detail,
      accept: "Delete it",
      is_destructive: true,
    ) {
      await Server.issues.delete(@decision.seen)
    }
  }

  <menus.Menu aria-label="Manage {issue.description.name}" class="ghost icon end">
    view label() { <Icon name={icons.ellipsis}/> }
    <menus.MenuItem on.click={@is_editing = true}>"Edit"</menus.MenuItem>
    if issue.fixed_at is none {
      <menus.MenuItem on.click={Server.issues.set_fixed(@decision.seen, true)}>
        "Mark fixed"
      </menus.MenuItem>
    } else {
      <menus.MenuItem on.click={Server.issues.set_fixed(@decision.seen, false)}>
        "Reopen"
      </menus.MenuItem>
    }
    <menus.MenuItem on.click={delete()}>"Delete"</menus.MenuItem>
  </menus.Menu>
  if @is_editing {
    <EditDialog issue={issue} on.close={@is_editing = false}/>
  }
}

view IssueBars(issue: KnownIssue, figures: Figures) {
  label = if issue.conditions.size == 1 { "With it" } else { "With both" }
  scale = scale_for([figures.before, figures.since])

  if issue.fixed_at is not none { <h4>"Before it was marked fixed"</h4> }
  <PairedBars contrast={figures.before} scale={scale} inside_label={label} says_if_empty={true}/>
  if issue.fixed_at is not none {
    <h4>"Since"</h4>
    <PairedBars contrast={figures.since} scale={scale} inside_label={label} says_if_empty={true}/>
  }
  <ScaleNote scale={scale}/>
}

// The oldest week comes first.
view WeekChart(weeks: [Int]) {
  tallest = max(1, weeks.max() else 0)

  <div class="stack chart">
    <h4>"Calls that fit it, week by week"</h4>
    <ol class="weeks">
      for at, count in weeks key at {
        days = 7 * (weeks.size - at)
        <li title="{days - 7} to {days} days ago">
          <b>{count.with_commas()}</b>
          <div class="column" style.--height="{F64(count) / F64(tallest)}"></div>
        </li>
      }
    </ol>
    <div class="row muted">
      <small>"{weeks.size} weeks ago"</small><small class="end">"Now"</small>
    </div>
  </div>
}
