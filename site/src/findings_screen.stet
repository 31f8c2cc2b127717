// The first screen, which shows what sets one complaint apart.
import ../../share/catalog { Catalog }
import ../../share/contrast { Condition, least_calls }
import ../../share/period { Period }
import ../../src/account
import ../../src/findings { Finding, Report }
import ../../src/issues { KnownIssue }
import ../../src/lists
import ./finding_card { EvidenceBadge, FindingCard }
import ./getting_started { SampleNotice, Welcome }
import ./issue_dialogs { RecordDialog }
import ./layout { PeriodSelect, Shell }
import ./set_aside_bar { AllSetAside, SetAsideBar, hides_complaint }
import ./wording

view FindingsScreen(
  complaint: Int? = none,
  edit period: Period = :ever,
  edit include_issues: Bool = false,
) at "/" in Shell {
  live me = await Server.account.me()
  live catalog = await Server.lists.all()
  live found = await Server.findings.report(complaint, @period, @include_issues)
  live known_issues = await Server.issues.all()
  live active_issues = await Server.issues.active()

  // The dialog is the screen's, since a new call can move a card out of sight while a lead types.
  var recording: (Int, List<Condition>)? = none

  <title>"Findings"</title>
  <main class="flow">
    if @found is some(report) {
      <header>
        <hgroup>
          <h1>"What sets “{report.chosen.name}” apart?"</h1>
          <SampleNotice count={report.sample_count}/>
        </hgroup>
        <PeriodSelect period={@period} on.change={@period = value}/>
      </header>
      <SetAsideBar set_aside={report.set_aside} include_issues={edit @include_issues}/>
      <ComplaintLinks report={report} period={@period} include_issues={@include_issues}/>
      if hides_complaint(report.set_aside) {
        <AllSetAside complaint={report.chosen.name} count={report.set_aside.hits}/>
      } else if report.overall.hits == 0 {
        <p class="empty">"No calls about this have been logged in this period."</p>
      } else {
        <Headline catalog={@catalog} report={report} active_issues={@active_issues}/>
        <div class="findings" key={report.chosen.id}>
          <FindingList
            id="pairs"
            catalog={@catalog}
            report={report}
            findings={report.pairs}
            period={@period}
            issues={@known_issues}
            may_record={@me.is_lead}
            on.record={@recording = (report.chosen.id, value.conditions)}
            empty="No pair beats its traits alone."
          >
            <h2>"Pairs of traits"</h2>
            <p>"Listed only if they beat each trait alone."</p>
          </FindingList>
          <FindingList
            id="singles"
            catalog={@catalog}
            report={report}
            findings={report.singles}
            period={@period}
            issues={@known_issues}
            may_record={@me.is_lead}
            on.record={@recording = (report.chosen.id, value.conditions)}
            empty="No single trait stands out."
          >
            <h2>"Single traits"</h2>
            <p>"Each value against the trait's other values."</p>
          </FindingList>
        </div>
        <ReadingGuide comparison_count={report.comparison_count}/>
      }
    } else {
      <Welcome
        is_lead={@me.is_lead}
        is_untouched={@catalog.complaints.is_empty() and @catalog.traits.is_empty()}
      />
    }
  </main>
  if @recording is some((complaint_id, conditions)) {
    <RecordDialog
      catalog={@catalog}
      complaint_id={complaint_id}
      conditions={conditions}
      on.close={@recording = none}
    />
  }
}

view ComplaintLinks(report: Report, period: Period, include_issues: Bool) {
  <nav class="complaints" aria-label="Complaints">
    for counted in report.complaints key counted.complaint.id {
      complaint = counted.complaint
      <a
        href="/?complaint={complaint.id}&period={period.name}&include_issues={include_issues}"
        aria-current={if complaint.id == report.chosen.id { "page" }}
      >
        <span>
          {complaint.name} if complaint.is_retired { " (retired)" }
        </span>
        <small>" {counted.calls.with_noun("call", "calls")}"</small>
      </a>
    }
  </nav>
}

view Headline(catalog: Catalog, report: Report, active_issues: [KnownIssue]) {
  live causes = active_issues.filter(it => it.complaint_id == report.chosen.id)

  <div class="headline" class.found={report.headline is not none}>
    if report.headline is some(finding) {
      (inside, outside) = wording.both_shares(finding.contrast)
      <h2>
        if finding.halves.is_empty() {
          "These calls cluster under "
        } else {
          "These calls cluster where "
        }
        for i, condition in finding.conditions key i {
          if i > 0 { " meets " }
          <em>{wording.describe(catalog, condition)}</em>
        }
      </h2>
      <p>
        "“{report.chosen.name}” is {inside} of the calls from those homes, and {outside} of the rest."
      </p>
    } else {
      <h2>"Nothing sets these calls apart yet"</h2>
      <p>"Any differences so far could be chance, or rest on too few calls."</p>
      if not report.set_aside.is_included and not @causes.is_empty() {
        <p class="known-causes">
          "This complaint already has "
          if @causes.size == 1 { "a known issue: " } else { "known issues: " }
          for i, issue in @causes {
            if i > 0 { ", " }
            <a href="/issues">{issue.description.name}</a>
          }
        </p>
      }
    }
    <small>
      "In all, it's {wording.hits_of_calls(report.overall)} calls ({wording.share(report.overall)})."
    </small>
  </div>
}

const first_shown = 3

view FindingList(
  catalog: Catalog,
  report: Report,
  findings: [Finding],
  period: Period,
  issues: [KnownIssue],
  may_record: Bool,
  on.record: Finding,
  empty: Str,
  children: view(),
  ...div,
) {
  var limit = first_shown

  <div class="stack" ...>
    <hgroup>children()</hgroup>
    if findings.is_empty() { <p class="empty">{empty}</p> }
    for finding in findings[..min(@limit, findings.size)] key finding.conditions {
      <FindingCard
        catalog={catalog}
        report={report}
        finding={finding}
        period={period}
        issues={issues}
        may_record={may_record}
        on.record={on.record(finding)}
      />
    }
    if findings.size > @limit {
      <button class="ghost" on.click={@limit += 10}>
        "Show more ({findings.size - @limit} left)"
      </button>
    }
  </div>
}

view ReadingGuide(comparison_count: Int) {
  <details>
    <summary>"How to read this"</summary>
    <div class="stack guide">
      <p>
        "Each bar is this complaint's share of the calls in one group. It isn't a failure rate, since homes with no trouble don't call, and a share also rises where another complaint is rare."
      </p>
      <p>
        "A call whose trait is unknown is left out of both bars. Each bar needs at least {least_calls} calls. The surest findings come first, and then the widest gaps."
      </p>
      <p>
        <EvidenceBadge evidence={:strong}/>
        " Luck would seldom give this, even once in all {comparison_count.with_commas()} comparisons. A pair also has to lead each of its traits that clearly."
      </p>
      <p>
        <EvidenceBadge evidence={:possible}/>
        " Luck would give this in at most one comparison out of 100. More calls will settle it."
      </p>
      <p>
        <EvidenceBadge evidence={:weak}/>
        " Luck often gives this. For a pair, one of its traits may be doing all the work."
      </p>
    </div>
  </details>
}
