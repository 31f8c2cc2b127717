// Tells an agent when a call fits something that the team has already found.
import ../../share/catalog { Catalog }
import ../../src/findings { Pattern }
import ../../src/issues { KnownIssue }
import ../../src/samples
import ./getting_started { SampleNotice }
import ./wording

pub view PatternNote(catalog: Catalog, number: Int) {
  var advising = List<KnownIssue>()
  var found: Pattern? = none
  live sample_count = Server.samples.count()
  live known_issues = Server.issues.all()
  live active_trait_ids = catalog.active_traits().map(it => it.id)

  // This asks once, and again if the sample is removed, or an issue is changed or may have been
  // paused. A live value would have the server compare every call again, for every agent, whenever
  // anyone saved. The note is only a hint, so a failure shouldn't alarm anyone.
  task look {
    run while @sample_count is not none and @known_issues is not none
    restart on @sample_count, @known_issues, @active_trait_ids

    @advising = await Server.issues.advising(number) catch _ { [] }
    @found = none
    if @advising.is_empty() {
      @found = await Server.findings.pattern_of(number) catch _ { none }
    }
  }

  for issue in @advising {
    <div class="card stack fitted-issue">
      <small class="muted">"It fits a known issue"</small>
      <h2>{issue.description.name}</h2>
      if not issue.description.advice.is_blank() {
        <p class="advice">{issue.description.advice}</p>
      }
    </div>
  }

  if @found is some(pattern) {
    finding = pattern.finding
    (inside, outside) = wording.both_shares(finding.contrast)
    <div class="card stack pattern">
      <h2>"It fits a known pattern"</h2>
      <p>
        "With {wording.describe_all(catalog, finding.conditions)}, “{catalog.name_of(pattern.complaint_id)}” is {inside} of calls, against {outside} elsewhere."
      </p>
      <SampleNotice count={pattern.sample_count}/>
      <a href="/?complaint={pattern.complaint_id}">"See the findings"</a>
    </div>
  }
}
