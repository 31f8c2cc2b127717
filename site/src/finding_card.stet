// One listed value or pair.
import ../../share/catalog { Catalog }
import ../../share/period { Period }
import ../../src/findings { Evidence, Finding, Report }
import ../../src/issues { KnownIssue }
import ./bars { Conditions, PairedBars, ScaleNote, scale_for }
import ./wording

pub view FindingCard(
  catalog: Catalog,
  report: Report,
  finding: Finding,
  period: Period,
  issues: [KnownIssue],
  may_record: Bool,
  on.record,
) {
  live recorded = issues.first_where(
    it => it.complaint_id == report.chosen.id and it.conditions == finding.conditions
  )
  live contrast = finding.contrast
  live scale = scale_for([@contrast])
  live include_issues = report.set_aside.is_included
  live left_out = report.overall.calls - @contrast.inside.calls - @contrast.outside.calls

  <article class="card stack finding" class.weak={finding.evidence is :weak}>
    <div class="row">
      <Conditions catalog={catalog} conditions={finding.conditions}/>
      <div class="row end">
        <EvidenceBadge evidence={finding.evidence}/>
        <strong class="gap">{wording.gap_in_points(@contrast)}</strong>
      </div>
    </div>
    if @recorded is some(issue) {
      <p class="recorded">
        "Known issue: " <a href="/issues">{issue.description.name}</a>
        if issue.fixed_at is not none { ", marked fixed" }
      </p>
    }
    <PairedBars
      contrast={@contrast}
      scale={@scale}
      inside_label={if finding.halves.is_empty() { "With it" } else { "With both" }}
    />
    <ScaleNote scale={@scale}/>
    if not finding.halves.is_empty() {
      <ul class="halves">
        for i, half in finding.halves key i {
          <li>
            "{wording.describe(catalog, half.condition)} alone has {wording.both_shares(half.alone).0}, {wording.gap_in_points(half.alone)}"
          </li>
        }
      </ul>
    }
    <div class="row links">
      <a href={wording.calls_link(report.chosen.id, finding.conditions, period, @include_issues)}>
        "See the {@contrast.inside.hits.with_noun("call", "calls")}"
      </a>
      if finding.conditions is [first, second] {
        <a href={wording.grid_link(report.chosen.id, first, second, period, @include_issues)}>
          "Compare these traits"
        </a>
      }
      if may_record and @recorded is none {
        <button class="link" on.click={on.record()}>"Record as a known issue"</button>
      }
      if @left_out > 0 {
        <span class="muted end left-out">"{@left_out.with_commas()} left out as unknown"</span>
      }
    </div>
  </article>
}

pub view EvidenceBadge(evidence: Evidence) {
  match evidence {
    :strong => <span class="badge primary">"Strong evidence"</span>
    :possible => <span class="badge warning">"Worth watching"</span>
    :weak => <span class="badge">"Could be chance"</span>
  }
}
